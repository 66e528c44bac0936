// The shapes that the vaulter tries to make, and when. Every attempt uses the same shapes, and only
// their timing differs. They were tuned for height on vaulters who run at 6.5 to 9.5 m/s.
import vectors { vec2 }
import ./body { Point }

// Both times are in milliseconds after the take-off.
pub data Timing { swing_ms: Int, release_ms: Int } where 0 <= swing_ms < release_ms <= 10_000

pub fn Timing.swing_seconds(self) -> F64 { F64(@swing_ms) / 1000.0 }

pub fn Timing.release_seconds(self) -> F64 { F64(@release_ms) / 1000.0 }

pub type TimeDecimals = Int where 1 <= it <= 2

// Returns how many decimals it takes to write all of these times in seconds.
pub fn decimals_for(timings: [Timing]) -> TimeDecimals {
  if timings.all(timing => timing.swing_ms % 100 == 0 and timing.release_ms % 100 == 0) {
    1
  } else {
    2
  }
}

// `hip_bend` is the legs' angle less the trunk's. The trunk can only be steered against the pole,
// so its angle counts for nothing before the swing or after the release.
pub data Shape { trunk_angle: F64, hip_bend: F64, arm: Point }
Shape is vector

pub const plant = Shape { trunk_angle: 0.0, hip_bend: 0.0, arm: vec2(0.10, 0.58) }
const long_swing = Shape { trunk_angle: 1.66, hip_bend: 0.29, arm: vec2(0.10, 0.58) }
const rock_back = Shape { trunk_angle: 2.26, hip_bend: 1.79, arm: vec2(0.45, 0.0) }
const upside_down = Shape { trunk_angle: 3.20, hip_bend: 0.0, arm: vec2(0.24, -0.40) }
const push_off = Shape { trunk_angle: 1.70, hip_bend: -0.91, arm: vec2(0.0, 0.53) }
const pike = Shape { trunk_angle: 0.0, hip_bend: -0.74, arm: vec2(0.0, 0.35) }
const fly_away = Shape { trunk_angle: 0.0, hip_bend: 0.48, arm: vec2(0.0, 0.50) }

// Returns the shape that the vaulter is aiming for, `time` seconds after the take-off.
pub fn Timing.aim(self, time: F64) -> Shape {
  swing = @swing_seconds()
  release = @release_seconds()
  var previous = (0.0, plant)
  for (due, shape) in [
    (swing, long_swing),
    (swing + 0.25 * (release - swing), rock_back),
    (swing + 0.60 * (release - swing), upside_down),
    (release, push_off),
    (release + 0.16, pike),
    (release + 0.37, fly_away),
  ] {
    (since, earlier) = previous
    if time < due {
      return earlier + (shape - earlier) * ((time - since) / (due - since))
    }

    previous = (due, shape)
  }

  fly_away
}
