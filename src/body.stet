// The vaulter's body. All of its mass is in two rigid parts, the trunk and the legs, which meet at
// the hip. Weightless arms hold the pole.
//
// Lengths are in meters. x runs from the back of the box toward the pit, and y up from the runway.
import vectors { Vec2, vec2 }

pub type Point = Vec2<F64>

// `reach` is the distance from the hip to the part's own center of mass, and `gyration` is its
// radius of gyration about that center.
pub data Part { mass_share: F64, reach: F64, gyration: F64 }

pub const trunk = Part { mass_share: 0.65, reach: 0.36, gyration: 0.25 }
pub const legs = Part { mass_share: 0.35, reach: 0.38, gyration: 0.27 }

pub const hip_to_shoulder = 0.55
const hip_to_head = 0.72
const hip_to_foot = 0.92
const arm_bone = 0.31

// Angles are in radians. They're 0 for a vaulter who is upright, and grow as the feet swing forward
// and up. `arm` runs from the shoulder to the hand, with x out of the chest and y toward the head.
pub data Posture { center: Point, trunk_angle: F64, leg_angle: F64, arm: Point }

pub data Joints { foot: Point, hip: Point, shoulder: Point, head: Point, hand: Point }

// Returns the direction of a part, from its feet end to its head end.
pub fn axis(angle: F64) -> Point { vec2(-angle.sin(), angle.cos()) }

// Turns a vector from the trunk's own directions into the world's.
pub fn from_trunk(vector: Point, trunk_axis: Point) -> Point {
  vector.rotate(-trunk_axis.perpendicular())
}

pub fn Posture.joints(self) -> Joints {
  trunk_axis = axis(@trunk_angle)
  leg_axis = axis(@leg_angle)
  hip = @center
    - trunk_axis * (trunk.mass_share * trunk.reach)
    + leg_axis * (legs.mass_share * legs.reach)
  shoulder = hip + trunk_axis * hip_to_shoulder
  Joints {
    foot: hip - leg_axis * hip_to_foot,
    hip,
    shoulder,
    head: hip + trunk_axis * hip_to_head,
    hand: shoulder + from_trunk(@arm, trunk_axis),
  }
}

pub fn Joints.elbow(self) -> Point {
  half = (@hand - @shoulder) / 2.0
  offset = (arm_bone * arm_bone - half.length_squared()).sqrt()
  @shoulder + half - half.perpendicular() * (offset / half.length())
}

// Returns a vaulter on tiptoe, whose hip is above `x`.
pub fn upright(x: F64, arm: Point) -> Posture {
  hip_height = hip_to_foot + leg_radius
  center_height = hip_height + trunk.mass_share * trunk.reach - legs.mass_share * legs.reach
  Posture { center: vec2(x, center_height), trunk_angle: 0.0, leg_angle: 0.0, arm }
}

// A limb is every point within `radius` of the line between its ends.
pub data Limb { from: Point, to: Point, radius: F64 }

pub const leg_radius = 0.08
pub const trunk_radius = 0.11
pub const arm_radius = 0.045

// Returns the whole body. The head is at the end of the trunk.
pub fn Joints.limbs(self) -> [Limb; 4] {
  elbow = @elbow()
  [
    Limb { from: @foot, to: @hip, radius: leg_radius },
    Limb { from: @hip, to: @head, radius: trunk_radius },
    Limb { from: @shoulder, to: elbow, radius: arm_radius },
    Limb { from: elbow, to: @hand, radius: arm_radius },
  ]
}

// Returns the distance from the limb's surface to a point, which is negative inside it.
pub fn Limb.gap_to(self, point: Point) -> F64 {
  span = @to - @from
  along = ((point - @from).dot(span) / span.length_squared()).clamp(0.0, 1.0)
  (point - @from - span * along).length() - @radius
}
