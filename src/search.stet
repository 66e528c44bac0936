// Tries every grip and timing on every pole in the rack, and picks the best attempt.
import parallel
import ./choice { Choice }
import ./motion { Vaulter }
import ./rack { Meters, Pole }
import ./technique { Timing }
import ./vault { Attempt, BarHeight, Trial }

pub const swing_times_ms = [0, 100, 200, 300]
pub const release_times_ms = [800, 900, 1000, 1100, 1200, 1300, 1400]

// The grips and timings that README.md promises: the usual ones, and any that a choice names. This
// is kept apart from the lists that the code uses, so that a slip in those can't pass.
pub spec fn is_combination(attempt: Attempt, choices: [Choice]) -> Bool {
  is_grip(attempt.pole, attempt.grip, choices)
    and is_swing(attempt.timing.swing_ms, choices)
    and is_release(attempt.timing.release_ms, choices)
}

spec fn is_grip(pole: Pole, grip: Meters, choices: [Choice]) -> Bool {
  rack.is_grip_of(pole, grip) or (grip <= pole.length and choices.any(named => named.grip == grip))
}

spec fn is_swing(ms: Int, choices: [Choice]) -> Bool {
  (0 <= ms <= 300 and ms % 100 == 0) or choices.any(named => named.timing?.swing_ms == ms)
}

spec fn is_release(ms: Int, choices: [Choice]) -> Bool {
  (800 <= ms <= 1400 and ms % 100 == 0) or choices.any(named => named.timing?.release_ms == ms)
}

fn combinations(pole: Pole, choices: [Choice]) -> List<Attempt> {
  claim every attempt: Attempt {
    result.has(attempt) == (attempt.pole == pole and is_combination(attempt, choices))
  }

  times = timings(choices)
  prove every attempt: Attempt {
    if is_combination(attempt, choices) { times.has(attempt.timing) }
  }

  grips(pole, choices).flat_map(grip => times.map(timing => Attempt { pole, grip, timing }))
}

fn grips(pole: Pole, choices: [Choice]) -> List<Meters> {
  claim every grip: Meters { result.has(grip) == is_grip(pole, grip, choices) }

  named = choices.filter_map(given => given.grip).filter(grip => grip <= pole.length)
  merged(pole.grips(), named).reversed()
}

fn timings(choices: [Choice]) -> List<Timing> {
  claim every timing: Timing {
    result.has(timing)
      == (is_swing(timing.swing_ms, choices) and is_release(timing.release_ms, choices))
  }

  named = choices.filter_map(given => given.timing)
  swings = merged(swing_times_ms, named.map(timing => timing.swing_ms))
  releases = merged(release_times_ms, named.map(timing => timing.release_ms))
  prove every ms: Int { swings.has(ms) == is_swing(ms, choices) }
  prove every ms: Int { releases.has(ms) == is_release(ms, choices) }
  swings.flat_map(swing_ms => releases.map(release_ms => Timing { swing_ms, release_ms }))
}

// Returns each of the values once, from the least to the greatest.
fn merged<T: Ordered + Equal + Copy>(usual: [T], named: [T]) -> List<T> {
  claim every value: T { result.has(value) == (usual.has(value) or named.has(value)) }

  var values = (usual + named).sorted()
  values.dedup()
  values
}

// Each of the pole's combinations is among the trials.
pub spec fn covers(trials: [Trial], pole: Pole, choices: [Choice]) -> Bool {
  every attempt: Attempt {
    if attempt.pole == pole and is_combination(attempt, choices) {
      trials.any(trial => trial.attempt == attempt)
    }
  }
}

// The record of all that's been tested, in the order that it was asked for.
pub type Search { pub readonly choices: List<Choice>, pub readonly trials: List<Trial> = [] }
  // No combination is listed twice.
  claim @trials.all_distinct(trial => trial.attempt)

  // Nothing is listed but the promised grips and timings.
  claim every trial in @trials { is_combination(trial.attempt, @choices) }

  // A pole is never judged by only some of its grips and timings.
  claim every trial in @trials { covers(@trials, trial.attempt.pole, @choices) }

pub fn Search.new(choices: [Choice]) -> Search { Search { choices } }

// Tests those of the poles' combinations that haven't been tested yet.
pub fn Search.run(edit self, vaulter: Vaulter, poles: [Pole], bar_height: BarHeight) {
  // None is left out, and no earlier trial is lost.
  claim if succeeds {
    every pole in poles { covers(@trials, pole, @choices) }
  }

  claim (old @trials).is_prefix_of(@trials) and @choices == old @choices

  // Only these poles are added, and no trial gets another's verdict.
  claim every i in (old @trials).size..@trials.size {
    poles.has(@trials[i].attempt.pole) and vault.has_own_verdict(@trials[i], vaulter, bar_height)
  }

  attempts = poles.flat_map(pole => combinations(pole, @choices))
  untried = without_repeats(attempts, @trials.map(trial => trial.attempt))
  prove every attempt in attempts {
    poles.has(attempt.pole) and is_combination(attempt, @choices)
  }

  prove every attempt: Attempt {
    if poles.has(attempt.pole) and is_combination(attempt, @choices) { attempts.has(attempt) }
  }

  @trials.append(parallel.map(untried, attempt => vault.try_attempt(vaulter, attempt, bar_height)))
  prove every attempt in attempts { @trials.any(trial => trial.attempt == attempt) }
}

fn without_repeats(attempts: [Attempt], tried: [Attempt]) -> List<Attempt> {
  claim result.all_distinct(attempt => attempt)
  claim every attempt in result { attempts.has(attempt) and not tried.has(attempt) }
  claim every attempt in attempts { tried.has(attempt) or result.has(attempt) }

  var seen = Set.of(tried), untried = List<Attempt>()
  for attempt in attempts {
    invariant every other: Attempt { seen.has(other) == (tried.has(other) or untried.has(other)) }

    if not seen.has(attempt) {
      seen.add(attempt)
      untried.push(attempt)
    }
  }

  untried
}

pub fn search_rack(
  vaulter: Vaulter,
  poles: [Pole],
  bar_height: BarHeight,
  choices: [Choice] = [],
) -> Search {
  claim if succeeds { result.choices == choices }
  claim if succeeds {
    (every pole in poles { covers(result.trials, pole, choices) })
      and every trial in result.trials {
        poles.has(trial.attempt.pole) and vault.has_own_verdict(trial, vaulter, bar_height)
      }
  }

  var search = Search(choices)
  search.run(vaulter, poles, bar_height)
  search
}

// A vault that clears the given bar comes first. Then one that gets across beats one that doesn't,
// and then the higher one wins. If neither gets across, it's better to keep the pole in one piece,
// and then to rise further.
pub fn rank(trial: Trial) -> (Bool, Bool, Int, Bool, Int) {
  (
    trial.verdict.outcome == :cleared,
    trial.verdict.height is not none,
    trial.verdict.height?.units else 0,
    trial.verdict.outcome != :overbent,
    trial.peak_mm,
  )
}

// Clearing some bar is higher than clearing none.
pub fn goes_higher(trial: Trial, other: Trial) -> Bool {
  height = trial.verdict.height else return false
  other_height = other.verdict.height else return true
  height > other_height
}

// The order of attempts that README.md and NOTES.md give. Claims use it in place of `rank`, so as
// to check that.
pub spec fn did_better(trial: Trial, other: Trial) -> Bool {
  if (trial.verdict.outcome == :cleared) != (other.verdict.outcome == :cleared) {
    trial.verdict.outcome == :cleared
  } else if trial.verdict.height != other.verdict.height {
    trial.verdict.height is some(height)
      and (if other.verdict.height is some(other_height) { height > other_height })
  } else if (trial.verdict.outcome == :overbent) != (other.verdict.outcome == :overbent) {
    other.verdict.outcome == :overbent
  } else {
    trial.peak_mm > other.peak_mm
  }
}

// Showing `picked` in place of `other` hides no clearance. It only hides a greater height if that
// attempt missed the bar, and this one cleared it.
pub spec fn is_no_loss(picked: Trial, other: Trial) -> Bool {
  (if other.verdict.outcome == :cleared { picked.verdict.outcome == :cleared })
    and if other.verdict.outcome == :cleared or picked.verdict.outcome != :cleared {
      is_no_higher(other, picked)
    }
}

pub spec fn is_no_higher(trial: Trial, other: Trial) -> Bool {
  if trial.verdict.height is some(height) { other.verdict.height is some(top) and height <= top }
}

pub spec fn is_among(trial: Trial, trials: [Trial]) -> Bool {
  trials.any(other => identical(other, trial))
}

pub fn best(trials: [Trial]) -> Trial? {
  claim (result is none) == trials.is_empty()
  claim if result is some(winner) {
    trials.any(trial => identical(trial, winner))
      and every trial in trials { is_no_loss(winner, trial) }
  }

  // None did better, and a tie goes to the first.
  claim if result is some(winner) {
    (every trial in trials { not did_better(trial, winner) }) and any at in 0..trials.size {
      identical(trials[at], winner)
        and every earlier in trials[..at] { did_better(winner, earlier) }
    }
  }

  trials.max_by(trial => rank(trial))
}
