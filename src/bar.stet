// Judges a vault against the bar. It works in whole millimeters, so that it's exact.
import ./body { Joints }

// The bar is 30 mm thick, and its height is that of its top.
const half_thickness = 15

// A small square of the body.
pub data Patch { left: i32, right: i32, bottom: i32, top: i32 } where left <= right

// Each limb has enough patches that the gaps between their corners don't reach into it.
const patches_per_limb = [15, 9, 10, 10]
const patch_count = 44

// Patches that cover the whole body at one instant. Each stays on the same spot of the body.
pub type Outline = [Patch; patch_count]

fn millimeters(whole: F64) -> i32 {
  i32(whole.to_int(-1_000_000, 1_000_000) else panic("a vaulter stays within a kilometer"))
}

pub fn outline(joints: Joints) -> Outline {
  var patches = [Patch { left: 0, right: 0, bottom: 0, top: 0 }; patch_count], next = 0
  for index, limb in joints.limbs() {
    count = patches_per_limb[index]
    for step in 0..count {
      center = limb.from.mix(limb.to, F64(step) / F64(count - 1)) * 1000.0
      radius = limb.radius * 1000.0
      patches[next] = Patch {
        left: millimeters((center.x - radius).floor()),
        right: millimeters((center.x + radius).ceil()),
        bottom: millimeters((center.y - radius).floor()),
        top: millimeters((center.y + radius).ceil()),
      }

      next += 1
    }
  }

  patches
}

// The rule for a clearance, over a bar at `x` that's `height` high. All of the body starts before
// the bar, and goes over it. Where it ends doesn't matter.
pub spec fn passes_over(path: [Outline], x: Int, height: Int) -> Bool {
  path.size > 0
    and (every patch in path[0] { patch.right < x - 15 })
    and every i in 0..patch_count { goes_over(path, i, x, height) }
}

// The patch never touches the bar, and crosses above it once more forward than back. It's free to
// swing under the bar on the way up or down, and to stay there.
spec fn goes_over(path: [Outline], i: Int, x: Int, height: Int) -> Bool {
  0 <= i < patch_count
    and (every step in 1..path.size { stays_clear(path[step - 1][i], path[step][i], x, height) })
    and times_over(path, path.size, i, x, height) == 1
}

// The patch is on one side of the bar for the whole of a step.
spec fn stays_clear(from: Patch, to: Patch, x: Int, height: Int) -> Bool {
  (from.right < x - 15 and to.right < x - 15)
    or (from.left > x + 15 and to.left > x + 15)
    or (from.bottom > height and to.bottom > height)
    or (from.top < height - 30 and to.top < height - 30)
}

// Some patch fails that test, by which a clearance is judged.
pub spec fn is_touched(path: [Outline], x: Int, height: Int) -> Bool {
  any step in 1..path.size {
    any i in 0..patch_count { not stays_clear(path[step - 1][i], path[step][i], x, height) }
  }
}

// Counts the patch's crossings above the bar in the path's first `size` instants, less its returns.
spec fn times_over(path: [Outline], size: Int, i: Int, x: Int, height: Int) -> Int {
  if not (2 <= size <= path.size and 0 <= i < patch_count) { return 0 }

  (from, to) = (path[size - 2][i], path[size - 1][i])
  earlier = times_over(path, size - 1, i, x, height)
  if from.bottom <= height or to.bottom <= height { return earlier }
  earlier + (if to.left > x + 15 { 1 } else { 0 }) - (if from.left > x + 15 { 1 } else { 0 })
}

pub fn clears(path: [Outline], x: i16, height: Int) -> Bool {
  claim result == passes_over(path, x, height)

  // Nothing ever touches a bar that counts as cleared.
  claim if result {
    every instant in path {
      every patch in instant {
        if patch.left <= x <= patch.right { patch.bottom > height or patch.top < height - 30 }
      }
    }
  }

  // Every part of the body is higher than the bar at some time on its far side.
  claim if result {
    every i in 0..patch_count {
      any instant in path { instant[i].left > x and instant[i].bottom > height }
    }
  }

  starts_before(path, x) and ceiling(path, x, height) == height
}

pub fn touches(path: [Outline], x: i16, height: Int) -> Bool {
  claim result == is_touched(path, x, height)

  for step in 1..path.size {
    for i in 0..patch_count {
      (from, to) = (path[step - 1][i], path[step][i])
      if max(from.right, to.right) >= Int(x) - half_thickness
          and min(from.left, to.left) <= Int(x) + half_thickness
          and min(from.bottom, to.bottom) <= height
          and Int(max(from.top, to.top)) + 2 * half_thickness >= height {
        return true
      }
    }
  }

  false
}

// Returns the height in centimeters of the highest bar at `x` that the body passes over, if there's
// any. A lower bar can still be hit, by a limb that swings under this one.
pub fn highest_bar_cm(path: [Outline], x: i16) -> Int? {
  claim if result is some(highest) { passes_over(path, x, highest * 10) }
  claim every centimeters: i32 {
    if passes_over(path, x, centimeters * 10) { result is some(highest) and centimeters <= highest }
  }

  if not starts_before(path, x) { return none }

  // The bar starts out of reach, and is lowered past each obstacle in turn.
  var highest = Int(i32.max_value())
  loop {
    invariant every centimeters: i32 {
      if passes_over(path, x, centimeters * 10) { centimeters <= highest }
    }

    limit = try ceiling(path, x, highest * 10)
    if limit == highest * 10 { return highest }
    highest = limit.floor_div(10)
  }
}

fn starts_before(path: [Outline], x: i16) -> Bool {
  path.size > 0 and path[0].all(patch => patch.right < Int(x) - half_thickness)
}

// Returns `height` if every patch goes over a bar that high. Otherwise it returns the next height
// down that's worth trying, if there is one.
fn ceiling(path: [Outline], x: i16, height: Int) -> Int? {
  claim (result == height) == every i in 0..patch_count { goes_over(path, i, x, height) }
  claim every lower: Int {
    if lower <= height and (every i in 0..patch_count { goes_over(path, i, x, lower) }) {
      result is some(limit) and lower <= limit
    }
  }

  var limit = height
  for i in 0..patch_count { limit = min(limit, try patch_ceiling(path, i, x, height)) }

  limit
}

type PatchIndex = Int where 0 <= it < patch_count

// The same, for one patch.
fn patch_ceiling(path: [Outline], i: PatchIndex, x: i16, height: Int) -> Int? {
  claim (result == height) == goes_over(path, i, x, height)
  claim if result is some(limit) { limit <= height }
  claim every lower: Int {
    if lower <= height and goes_over(path, i, x, lower) { result is some(limit) and lower <= limit }
  }

  (near, far) = (Int(x) - half_thickness, Int(x) + half_thickness)
  var crossings = 0, lowest_touch: Int? = none, highest_beneath: Int? = none
  for step in 1..path.size {
    invariant (lowest_touch is none)
      == every done in 1..step { stays_clear(path[done - 1][i], path[done][i], x, height) }
    invariant if highest_beneath is some(bottom) { bottom <= height }

    // Lowering the bar changes no crossing, until it gets to a place where the patch went under.
    invariant every lower: Int {
      if lowest_touch is none
          and lower <= height
          and (if highest_beneath is some(bottom) { bottom <= lower }) {
        times_over(path, step, i, x, lower) == crossings
      }
    }

    (from, to) = (path[step - 1][i], path[step][i])
    if max(from.right, to.right) < near or min(from.left, to.left) > far { continue }

    bottom = Int(min(from.bottom, to.bottom))
    if bottom > height {
      if to.left > far { crossings += 1 }
      if from.left > far { crossings -= 1 }
    } else if Int(max(from.top, to.top)) + 2 * half_thickness >= height {
      lowest_touch = min(lowest_touch else bottom, bottom)
    } else {
      highest_beneath = max(highest_beneath else bottom, bottom)
    }
  }

  if lowest_touch is some(bottom) { return bottom - 1 }
  if crossings == 1 { height } else { (try highest_beneath) - 1 }
}
