// Judges a vault against the bar. It works in whole millimeters, so that it's exact.
import ./body { Joints }

// The bar is 30 mm thick, and its height is that of its top.
const half_thickness = 15

// A small square of the body. Its top doesn't matter, since passing under the bar is a miss too.
pub data Patch { left: i32, right: i32, bottom: i32 }

// Each limb has enough patches that the gaps between their corners don't reach into it.
const patches_per_limb = [15, 9, 10, 10]
const patch_count = 44

// Patches that cover the whole body at one instant. Each stays on the same spot of the body.
pub type Outline = [Patch; patch_count]

fn millimeters(whole: F64) -> i32 {
  i32(whole.to_int(-1_000_000, 1_000_000) else panic("a vaulter stays within a kilometer"))
}

pub fn outline(joints: Joints) -> Outline {
  var patches = [Patch { left: 0, right: 0, bottom: 0 }; patch_count], next = 0
  for index, limb in joints.limbs() {
    count = patches_per_limb[index]
    for step in 0..count {
      center = limb.from.mix(limb.to, F64(step) / F64(count - 1)) * 1000.0
      radius = limb.radius * 1000.0
      patches[next] = Patch {
        left: millimeters((center.x - radius).floor()),
        right: millimeters((center.x + radius).ceil()),
        bottom: millimeters((center.y - radius).floor()),
      }

      next += 1
    }
  }

  patches
}

// The rule for a clearance, over a bar at `x` that's `height` high. All of the body starts before
// the bar and ends beyond it. Any patch that isn't wholly on one side for the whole of a step is
// above the bar at both ends of that step.
pub spec fn passes_over(path: [Outline], x: Int, height: Int) -> Bool {
  path.size > 0
    and (every patch in path[0] { patch.right < x - 15 })
    and (every patch in path[path.size - 1] { patch.left > x + 15 })
    and every step in 1..path.size { stays_clear(path[step - 1], path[step], x, height) }
}

spec fn stays_clear(from: Outline, to: Outline, x: Int, height: Int) -> Bool {
  every i in 0..patch_count { patch_stays_clear(from[i], to[i], x, height) }
}

spec fn patch_stays_clear(from: Patch, to: Patch, x: Int, height: Int) -> Bool {
  (from.right < x - 15 and to.right < x - 15)
    or (from.left > x + 15 and to.left > x + 15)
    or (from.bottom > height and to.bottom > height)
}

// Returns the height of the highest bar at `x` that the body passes over, or none if some of the
// body doesn't get from one side to the other.
pub fn highest_bar(path: [Outline], x: i16) -> Int? {
  claim every height: Int {
    passes_over(path, x, height) == (result is some(highest) and height <= highest)
  }

  // Nothing ever touches a bar that counts as cleared, or goes under it.
  claim if result is some(highest) {
    every instant in path {
      every patch in instant {
        if patch.left <= x <= patch.right { patch.bottom > highest }
      }
    }
  }

  if not (try path.first()).all(patch => patch.right < Int(x) - half_thickness) { return none }
  if not (try path.last()).all(patch => patch.left > Int(x) + half_thickness) { return none }

  var highest = unobstructed
  for step in 1..path.size {
    invariant every height: Int {
      (height <= highest)
        == every done in 1..step { stays_clear(path[done - 1], path[done], x, height) }
    }

    highest = min(highest, highest_during_step(path[step - 1], path[step], x))
  }

  highest
}

const unobstructed = Int.max_value()

fn highest_during_step(from: Outline, to: Outline, x: i16) -> Int {
  claim every height: Int { (height <= result) == stays_clear(from, to, x, height) }

  var highest = unobstructed
  for i in 0..patch_count {
    reaches_bar = max(from[i].right, to[i].right) >= Int(x) - half_thickness
      and min(from[i].left, to[i].left) <= Int(x) + half_thickness
    if reaches_bar {
      highest = min(highest, Int(min(from[i].bottom, to[i].bottom)) - 1)
    }
  }

  highest
}
