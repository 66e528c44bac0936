import random
import ./helpers/draws { AnyJump, school_jump }
import ./helpers/jumps { Jump, student_jump }
import ./rack { Kilograms, Rating }

fn student_verdict(rating: Rating, bar_height: BarHeight) -> Verdict {
  student_jump(rating).trial(bar_height).verdict
}

test "the same vault overbends a soft pole, clears on a matched one and stalls on a stiff one" {
  expect student_verdict(45, 4.00).outcome == :overbent
  expect student_verdict(65, 4.00).outcome == :cleared
  expect student_verdict(90, 4.00).outcome == :stalled
}

test "a student who runs at 8 m/s vaults about as high as real ones do" {
  expect student_verdict(65, 4.00).height is some(h) and 4.10 <= h <= 4.50
}

test "a bar is cleared up to the reported height, and missed a centimeter above it" {
  height = student_verdict(65, 4.00).height else panic("it gets across")
  expect student_verdict(65, height).outcome == :cleared
  expect student_verdict(65, height + 0.01).outcome == :missed
}

test "getting the center of mass over the bar isn't enough" {
  flight = student_jump(65).flight()
  crossing = flight.frames.first_where(frame => frame.posture.center.x >= bar_x) else panic("no")
  expect crossing.posture.center.y > 4.55
  expect judge(flight, 4.50).outcome == :missed
}

test "a pole that's let go while it's bent keeps its energy" {
  frames = student_jump(65, release_ms: 900).flight().frames
  expect frames[449].energy.bend > 250.0 and frames[450].energy.bend == 0.0
  expect frames[450].energy.lost - frames[449].energy.lost > 250.0
}

test "any vault ends, and never has more energy than the run-up and the muscles gave it" (
  drawn: AnyJump,
) {
  jump = drawn.jump()
  supply = 0.5 * jump.vaulter.mass * jump.vaulter.speed * jump.vaulter.speed + F64(drawn.work)
  for frame in jump.flight().frames { expect frame.energy.mechanical() <= supply * 1.001 }
}

test "a vaulter who rides the pole into the bar misses, though the body passes over" {
  flight = jumps.listed(52.0, 6.3, "3.35/45", 3.20, (100, 1000)).flight()
  expect bar.clears(flight.path(), bar_x_mm, 1500)
  expect judge(flight, 1.50) == Verdict { outcome: :missed, height: none }
}

test "a pole that overbends in the last step before the release is overbent" {
  jump = jumps.listed(40.6, 4.8, "3.30/25", 3.20, (300, 800)).with_work(0.0)
  chords = jump.flight().frames.map(frame => jumps.chord(frame.posture).length())
  expect chords[400] < 0.65 * 3.20 < chords[399]

  trial = jump.trial(2)
  expect trial.verdict.outcome == :overbent and trial.deepest_bend > 0.35
}

// Whether the round limbs go right over a round bar, and always stay more than `margin` from it. A
// limb that doesn't touch the bar can only go the way that its ends do.
fn body_goes_over(flight: Flight, height: F64, margin: F64) -> Bool {
  var times_over = [0; 8], was_beyond = [false; 8]
  for frame in flight.frames {
    if jumps.gap_to_bar(frame.posture, height) <= margin { return false }
    for i, limb in frame.posture.joints().limbs() {
      for side, end in [limb.from, limb.to] {
        at = 2 * i + side
        is_beyond = end.x - limb.radius > 0.615 + margin
        if is_beyond != was_beyond[at] and end.y > height - 0.015 {
          times_over[at] += if is_beyond { 1 } else { -1 }
        }

        was_beyond[at] = is_beyond
      }
    }
  }

  times_over.all(times => times == 1)
}

// How an attempt ended, whatever the bar's height.
type Ending = overbent | rode_the_pole | got_across | fell_short | straddled

// Works out from the postures alone how an attempt ended, and checks its verdict against that.
fn expect_fair_verdict(jump: Jump) -> Ending {
  flight = jump.flight()
  postures = flight.frames.map(frame => frame.posture)
  trial = jump.trial(1)
  grip = F64(jump.attempt.grip.units) / 100.0
  release_step = jump.attempt.timing.release_ms / 2
  chords = postures.map(posture => jumps.chord(posture))

  peak = postures.map(posture => posture.center.y).max() else panic("there's a take-off")
  expect F64(trial.peak_mm).is_near(peak * 1000.0, 1.0)

  held = chords.first_items(release_step + 1)
  if held.find_where(chord => chord.length() < 0.65 * grip) is some(step) {
    expect step == postures.size - 1
    expect trial.verdict == Verdict { outcome: :overbent, height: none }
      and trial.deepest_bend > 0.35
    return :overbent
  }

  shortest = chords.first_items(release_step).map(chord => chord.length()).min()
    else panic("there's a take-off")
  expect trial.deepest_bend.is_near(1.0 - shortest / grip, 1e-9)
  if held.any(chord => chord.length() < grip and chord.x >= 0.6) {
    expect trial.verdict == Verdict { outcome: :missed, height: none }
    return :rode_the_pole
  }

  if trial.verdict.height is some(height) {
    reach = jump.drawn_reach()
    expect rack.to_float(height) > reach
    expect_outcome_is_fair(flight, reach, 1, trial.verdict)
    expect_height_is_fair(flight, rack.to_float(height))
    return :got_across
  }

  if postures.any(posture => posture.joints().hip.x > 0.6) {
    expect_no_bar_is_cleared(flight, above: max(0.70, jump.drawn_reach()), peak)
  }

  is_short = postures.all(posture => posture.center.x < 0.6)
  expect trial.verdict.outcome == if is_short { Outcome.stalled } else { :missed }
  if is_short { :fell_short } else { :straddled }
}

fn expect_no_bar_is_cleared(flight: Flight, above: F64, peak: F64) {
  var height = above + 0.01
  while height < peak {
    expect not body_goes_over(flight, height, margin: 0.08)
    height += 0.1
  }
}

// For a flight that gets to the bar, and neither overbends the pole nor rides it into the bar.
fn expect_outcome_is_fair(flight: Flight, reach: F64, bar_height: BarHeight, verdict: Verdict) {
  top = rack.to_float(bar_height)
  if verdict.outcome == :cleared {
    expect verdict.height is some(height) and height >= bar_height
    expect top > reach and body_goes_over(flight, top, margin: 0.0)
  } else {
    // A patch's corner, and its travel in a step, reach up to 8 cm beyond the round limb.
    expect verdict.outcome == :missed
    expect top <= reach or not body_goes_over(flight, top, margin: 0.08)
  }
}

// Checks the round limbs, and not the patches, against a round bar whose top is at `height`.
fn expect_height_is_fair(flight: Flight, height: F64) {
  limbs = flight.frames[0].posture.joints().limbs()
  expect limbs.all(limb => max(limb.from.x, limb.to.x) + limb.radius < 0.585)

  expect height > 0.70

  // Nothing touches the bar, and yet the height isn't understated by much.
  expect body_goes_over(flight, height, margin: 0.0)
  expect not body_goes_over(flight, height, margin: 0.10)
}

test "any attempt's verdict agrees with where the body and the pole were" (drawn: AnyJump) {
  _ = expect_fair_verdict(drawn.jump())
}

test "a school attempt's verdict agrees with where the body and the pole were" (seed: u64) {
  _ = expect_fair_verdict(school_jump(seed))
}

test "verdicts are fair for many attempts with each way of ending" {
  set_time_limit(120s)
  endings = List.filled_by(600, seed => expect_fair_verdict(school_jump(u64(seed))))
  for ending in Ending.all { expect endings.count(each_one => each_one == ending) >= 10 }
}

fn lands_beyond(flight: Flight) -> Bool {
  landed = (flight.frames.last() else panic("there's a take-off")).posture.joints().limbs()
  landed.all(limb => min(limb.from.x, limb.to.x) - limb.radius > 0.617)
}

// Returns a fast vault with a high grip, on about the stiffest pole that still gets it across. The
// body then rises and falls close to the bar, which is when limbs swing under it.
fn narrow_jump(seed: u64) -> Jump? {
  var rng = random.new(seed)
  mass = F64(40 + rng.below(46))
  vaulter = jumps.vaulter(mass, 7.5 + 2.0 * rng.float())
  grip = Meters.units(350 + 10 * rng.below(8))
  timing = Timing { swing_ms: 100 * rng.below(4), release_ms: 800 + 100 * rng.below(4) }
  var soft = 200, stiff = 2760, found: Jump? = none
  while stiff - soft > 10 {
    middle = (soft + stiff) / 2
    pole = Pole { length: grip, rating: Kilograms.units(middle) }
    jump = Jump { vaulter, attempt: Attempt { pole, grip, timing } }
    flight = jump.flight()
    if flight.is_overbent or flight.rides_pole_into_bar() {
      soft = middle
    } else if lands_beyond(flight) {
      soft = middle
      found = jump
    } else {
      stiff = middle
    }
  }

  found
}

// Checks bars at all heights. Returns whether the body missed one below one that was cleared.
fn expect_each_bar_is_fair(jump: Jump) -> Bool {
  (flight, reach) = (jump.flight(), jump.drawn_reach())
  var has_missed = false, has_gap = false
  for centimeters in 100..=550 by 25 {
    bar_height: BarHeight = Meters.units(centimeters)
    verdict = judge(flight, bar_height)
    expect_outcome_is_fair(flight, reach, bar_height, verdict)
    if verdict.outcome == :cleared {
      has_gap = has_missed
    } else if rack.to_float(bar_height) > reach {
      has_missed = true
    }
  }

  has_gap
}

test "a bar at any height is cleared if the body goes over it, and not otherwise" (seed: u64) {
  set_time_limit(120s)
  if narrow_jump(seed) is some(jump) { _ = expect_each_bar_is_fair(jump) }
}

test "bars are judged fairly in many narrow vaults, some with a limb that hits a lower bar" {
  set_time_limit(120s)
  narrow = List.filled_by(60, seed => narrow_jump(u64(seed))).filter_map(jump => jump)
  expect narrow.count(jump => expect_each_bar_is_fair(jump)) >= 3
}

// Returns a narrow vault on a pole that's a little too stiff for all of the body to land beyond the
// bar.
fn short_jump(seed: u64) -> Jump? {
  var jump = try narrow_jump(seed)
  for _ in 0..10 {
    jump.attempt.pole.rating += 0.1
    flight = jump.flight()
    if flight.is_overbent or flight.rides_pole_into_bar() { return none }
    if not lands_beyond(flight) { return jump }
  }

  none
}

test "a bar is cleared if the body goes over it, wherever that lands" (seed: u64) {
  set_time_limit(120s)
  if short_jump(seed) is some(jump) { _ = expect_each_bar_is_fair(jump) }
}

test "bars are judged fairly in many vaults that go over, and land partly before the bar" {
  set_time_limit(120s)
  short = List.filled_by(60, seed => short_jump(u64(seed))).filter_map(jump => jump)
  for jump in short { _ = expect_each_bar_is_fair(jump) }
  expect short.count(jump => judge(jump.flight(), 1).height is not none) >= 10
}

test "a foot that swings back under the bar on the way down doesn't spoil the vault" {
  flight = jumps.listed(52.0, 8.6, "4.40/58", 4.00, (100, 800)).flight()
  expect body_goes_over(flight, 4.50, margin: 0.05)
  expect judge(flight, 4.50) == Verdict { outcome: :cleared, height: 4.77 }
}

test "a foot that swings back into a lower bar knocks it off" {
  flight = jumps.listed(76.0, 5.9, "3.50/72", 3.10, (100, 800)).flight()
  expect not body_goes_over(flight, 2.00, margin: 0.0)
  expect judge(flight, 2.00) == Verdict { outcome: :missed, height: 2.74 }
  expect judge(flight, 1.70).outcome == :cleared and judge(flight, 2.74).outcome == :cleared
}

test "a foot that swings under the bar on the way up doesn't spoil the vault" {
  flight = jumps.listed(58.0, 8.8, "4.10/70", 4.10, (0, 800)).flight()
  expect body_goes_over(flight, 4.10, margin: 0.05)
  expect judge(flight, 4.10) == Verdict { outcome: :cleared, height: 4.16 }
}

test "a body that goes over the bar has cleared it, though it lands partly before it" {
  flight = jumps.listed(66.0, 7.1, "3.80/64", 3.80, (100, 1400)).flight()
  expect body_goes_over(flight, 3.72, margin: 0.0) and not lands_beyond(flight)
  expect judge(flight, 3.70) == Verdict { outcome: :cleared, height: 3.72 }
}

test "a hand that only reaches the bar's plane at the release has ridden the pole into it" {
  (jump, bar_height) = each(
    (jumps.listed(48.0, 6.2, "3.20/39", 3.10, (0, 800)), Meters.units(185)),
    (jumps.listed(70.0, 7.2, "3.40/61", 3.40, (300, 800)), Meters.units(150)),
  )

  flight = jump.flight()
  chords = flight.frames.map(frame => jumps.chord(frame.posture))
  expect chords[399].x < 0.6 <= chords[400].x
  expect chords[400].length() < rack.to_float(jump.attempt.grip)
  expect judge(flight, bar_height) == Verdict { outcome: :missed, height: none }
}

test "a bar that the bent pole passes through is missed, though the body goes over it" {
  flight = jumps.listed(44.0, 4.8, "3.20/34", 3.00, (100, 1200)).flight()
  expect body_goes_over(flight, 2.05, margin: 0.0) and not flight.rides_pole_into_bar()
  expect judge(flight, 2.05) == Verdict { outcome: :missed, height: none }
}

test "a bent pole that reaches 1.603 m spoils every bar up to there, and none above" {
  flight = jumps.listed(50.0, 5.8, "3.20/41", 3.00, (0, 800)).flight()
  expect judge(flight, Meters.units(each(100, 159, 160)))
    == Verdict { outcome: :missed, height: 1.94 }
  expect judge(flight, 1.61) == Verdict { outcome: :cleared, height: 1.94 }
}

test "a body that passes through the mat clears no bar there" {
  flight = jumps.listed(35.0, 5.0, "2.60/200", 2.60, (100, 800)).flight()
  expect body_goes_over(flight, 0.66, margin: 0.0)
  expect judge(flight, 1.80) == Verdict { outcome: :missed, height: none }
}

test "the lowest height is a centimeter above the mat" {
  (release_ms, highest, height) = each((1200, 71, some(Meters.units(71))), (1300, 70, none))
  flight = jumps.listed(55.0, 3.4, "2.70/60", 2.60, (100, release_ms)).flight()
  expect bar.highest_bar_cm(flight.path(), bar_x_mm) == highest
  expect judge(flight, 1.80) == Verdict { outcome: :missed, height }
}

// No command line is known to break the budget, so this uses a grip that can't reach the box.
test "a simulation that can't account for its energy gives no result" {
  expect jumps.listed(65.0, 8.0, "4.20/65", 1.00, (100, 1200)).trial(4) fails Unbalanced { .. }
}
