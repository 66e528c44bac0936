// Judges a vault against the bar. It works in whole millimeters, so that it's exact.
import ./body { Joints }

// The bar is 30 mm thick, and its height is that of its top.
const half_thickness = 15

// A small square of the body.
pub data Patch { left: i32, right: i32, bottom: i32, top: i32 } where left <= right

// Each limb has enough patches that the gaps between their corners don't reach into it.
const patches_per_limb = [15, 9, 10, 10]
const patch_count = 44

// Patches that cover the whole body at one instant. Each stays on the same spot of the body.
pub type Outline = [Patch; patch_count]

fn millimeters(whole: F64) -> i32 {
  i32(whole.to_int(-1_000_000, 1_000_000) else panic("a vaulter stays within a kilometer"))
}

pub fn outline(joints: Joints) -> Outline {
  var patches = [Patch { left: 0, right: 0, bottom: 0, top: 0 }; patch_count], next = 0
  for index, limb in joints.limbs() {
    count = patches_per_limb[index]
    for step in 0..count {
      center = limb.from.mix(limb.to, F64(step) / F64(count - 1)) * 1000.0
      radius = limb.radius * 1000.0
      patches[next] = Patch {
        left: millimeters((center.x - radius).floor()),
        right: millimeters((center.x + radius).ceil()),
        bottom: millimeters((center.y - radius).floor()),
        top: millimeters((center.y + radius).ceil()),
      }

      next += 1
    }
  }

  patches
}

// The rule for a clearance, over a bar at `x` that's `height` high. All of the body starts before
// the bar, goes over it, and ends beyond it.
pub spec fn passes_over(path: [Outline], x: Int, height: Int) -> Bool {
  path.size > 0
    and (every patch in path[0] { patch.right < x - 15 })
    and (every patch in path[path.size - 1] { patch.left > x + 15 })
    and every i in 0..patch_count { goes_over(path, i, x, height) }
}

// The patch never touches the bar, and crosses above it once more forward than back. It's free to
// swing under the bar on the way up or down.
spec fn goes_over(path: [Outline], i: Int, x: Int, height: Int) -> Bool {
  0 <= i < patch_count
    and (every step in 1..path.size { stays_clear(path[step - 1][i], path[step][i], x, height) })
    and times_over(path, path.size, i, x, height) == 1
}

// The patch is on one side of the bar for the whole of a step.
spec fn stays_clear(from: Patch, to: Patch, x: Int, height: Int) -> Bool {
  (from.right < x - 15 and to.right < x - 15)
    or (from.left > x + 15 and to.left > x + 15)
    or (from.bottom > height and to.bottom > height)
    or (from.top < height - 30 and to.top < height - 30)
}

// Counts the patch's crossings above the bar in the path's first `size` instants, less its returns.
spec fn times_over(path: [Outline], size: Int, i: Int, x: Int, height: Int) -> Int {
  if not (2 <= size <= path.size and 0 <= i < patch_count) { return 0 }

  (from, to) = (path[size - 2][i], path[size - 1][i])
  earlier = times_over(path, size - 1, i, x, height)
  if from.bottom <= height or to.bottom <= height { return earlier }
  earlier + (if to.left > x + 15 { 1 } else { 0 }) - (if from.left > x + 15 { 1 } else { 0 })
}

// Returns the height of the highest bar at `x` that the body passes over, or none if some of the
// body doesn't get from one side to the other.
pub fn highest_bar(path: [Outline], x: i16) -> Int? {
  claim every height: Int {
    passes_over(path, x, height) == (result is some(highest) and height <= highest)
  }

  // Nothing ever touches a bar that counts as cleared, or goes under it.
  claim if result is some(highest) {
    every instant in path {
      every patch in instant {
        if patch.left <= x <= patch.right { patch.bottom > highest }
      }
    }
  }

  if not (try path.first()).all(patch => patch.right < Int(x) - half_thickness) { return none }
  if not (try path.last()).all(patch => patch.left > Int(x) + half_thickness) { return none }

  var highest = unobstructed
  for step in 1..path.size {
    highest = min(highest, highest_during_step(path[step - 1], path[step], x))
  }

  highest
}

const unobstructed = Int.max_value()

fn highest_during_step(from: Outline, to: Outline, x: i16) -> Int {
  var highest = unobstructed
  for i in 0..patch_count {
    reaches_bar = max(from[i].right, to[i].right) >= Int(x) - half_thickness
      and min(from[i].left, to[i].left) <= Int(x) + half_thickness
    if reaches_bar {
      highest = min(highest, Int(min(from[i].bottom, to[i].bottom)) - 1)
    }
  }

  highest
}
