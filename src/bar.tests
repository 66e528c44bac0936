import vectors { vec2 }
import ./body { Posture }

// A body that's a single square, 100 mm wide.
fn block(left: i32, bottom: i32) -> Outline {
  [Patch { left, right: left + 100, bottom, top: bottom + 100 }; patch_count]
}

fn arch() -> List<Outline> {
  [block(0, 1000), block(400, 4000), block(550, 4200), block(700, 4100), block(1500, 700)]
}

// Checks the highest bar to the millimeter, and as it's reported.
fn expect_highest(path: [Outline], millimeters: Int) {
  expect clears(path, 600, millimeters) and not clears(path, 600, millimeters + 1)
  expect highest_bar_cm(path, 600) == millimeters / 10
}

test "the highest bar is just under the lowest crossing" { expect_highest(arch(), 3999) }

test "any one patch that trails brings the bar down" {
  var path = arch()
  path[2][each(0..patch_count)].bottom = 3000
  expect_highest(path, 2999)
}

test "any one patch that stays behind spoils the vault" {
  var path = arch()
  behind = each(0..patch_count)
  for edit instant in path { instant[behind].left = min(instant[behind].left, 615) }
  expect highest_bar_cm(path, 600) is none
}

test "any one patch that ends back over the top spoils the vault" {
  var path = arch()
  path[4] = path[3]
  expect_highest(path, 3999)
  path[4][each(0..patch_count)] = block(each(615, 0), 4100)[0]
  expect highest_bar_cm(path, 600) is none
}

test "a body can't slip under the bar between two instants" {
  expect_highest([block(0, 500), block(2000, 5000)], 499)
}

test "a body that swings back under the bar only hits a bar at that height" {
  path = arch() + [block(700, 2000), block(400, 2000), block(700, 2000)]
  expect_highest(path, 3999)
  expect clears(path, 600, 2131) and clears(path, 600, 1999)
  expect not clears(path, 600, each(2000, 2130))
}

test "a bar is touched from the body's bottom to 30 mm above its top, even between two instants" {
  path = [block(0, 2000), block(2000, 2000)]
  expect touches(path, 600, each(2000, 2130)) and not touches(path, 600, each(1999, 2131))
  expect touches([block(0, 2000), block(485, 2000)], 600, 2050)
  expect not touches([block(0, 2000), block(484, 2000)], 600, 2050)
}

test "a body that comes back over the bar, and then goes under it, hasn't passed over" {
  path = arch() + [block(700, 3000), block(400, 3000), block(400, 2000), block(700, 2000)]
  expect clears(path, 600, 3500) and not clears(path, 600, 2500)
}

test "a body that has gone over may end under the bar, or before it" {
  expect_highest(arch() + [block(each(550, 0), 700)], 3999)
}

test "a body that never crosses clears nothing" {
  expect highest_bar_cm([], 600) is none
  expect highest_bar_cm([block(0, 5000), block(300, 5000)], 600) is none
  expect highest_bar_cm([block(700, 5000), block(900, 5000)], 600) is none
}

test "the patches cover the edge of every limb" (trunk_turn: i8, leg_turn: i8, arm_turn: i8) {
  joints = Posture {
    center: vec2(0.3, 3.0),
    trunk_angle: F64(trunk_turn) / 20.0,
    leg_angle: F64(leg_turn) / 20.0,
    arm: body.axis(F64(arm_turn) / 20.0) * 0.5,
  }.joints()

  patches = outline(joints)
  for limb in joints.limbs() {
    for along in 0..=40 {
      for around in 0..24 {
        edge = limb.from.mix(limb.to, F64(along) / 40.0)
          + body.axis(F64(around * 15).to_radians()) * (limb.radius * 0.9999)
        point = edge * 1000.0
        expect patches.any(
          patch => F64(patch.left) <= point.x <= F64(patch.right)
            and F64(patch.bottom) <= point.y <= F64(patch.top)
        )
      }
    }
  }
}
