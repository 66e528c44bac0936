// The best attempt, beside the same grip and timing on a pole that's too soft and one that's too
// stiff. Only the pole differs, so it alone explains what happens.
import ./choice { Choice }
import ./label { Label }
import ./motion { Vaulter }
import ./rack { Kilograms, Pole, Rating }
import ./search { Search, is_no_higher }
import ./technique { TimeDecimals }
import ./vault { Attempt, BarHeight, Trial }

// If the rack has no pole that fails on a side, the best pole's rating is scaled by this percent,
// again and again, until one fails that's a fair example.
pub table Side | title: Str  | comparative: Str | what_if_percent: Int {
  soft         | "Too soft"  | "softer"         | 70
  stiff        | "Too stiff" | "stiffer"        | 150
}

pub type Rack = List<Pole> where it.size > 0

pub data Lesson {
  vaulter: Vaulter,
  bar_height: BarHeight,
  poles: List<Pole>,    // The rack's poles, each once, from the softest to the stiffest.
  trials: List<Trial>,  // All that were tested, including any on poles that aren't in the rack.
  best: Trial,
  too_soft: Trial?,
  too_stiff: Trial?,
  higher: Trial?,            // The best of the imagined poles' attempts that go higher than `best`.
  shown: List<Trial>,        // The attempts that --show asks for, each once, in the order given.
  labels: List<Label> = [],  // These only name poles, so they're added after the search.
}

pub fn prepare(
  vaulter: Vaulter,
  rack_poles: Rack,
  bar_height: BarHeight,
  choices: [Choice] = [],
) -> Lesson {
  claim if succeeds {
    identical(result.vaulter, vaulter) and result.bar_height == bar_height
  }

  // Each trial is a promised grip and timing, is there once, and has its own verdict.
  claim if succeeds { result.trials.all_distinct(trial => trial.attempt) }
  claim if succeeds {
    every trial in result.trials {
      search.is_combination(trial.attempt, choices)
        and vault.has_own_verdict(trial, vaulter, bar_height)
    }
  }

  // Every pole of the rack was searched in full, and so was every named or imagined one.
  claim if succeeds {
    (every pole in rack_poles { search.covers(result.trials, pole, choices) })
      and (every given in choices { search.covers(result.trials, given.pole, choices) })
      and every trial in result.trials { search.covers(result.trials, trial.attempt.pole, choices) }
  }

  // The best is a trial on one of the rack's poles, and no trial on those did better.
  claim if succeeds {
    is_among(result.best, result.trials) and rack_poles.has(result.best.attempt.pole)
  }

  claim if succeeds {
    every trial in result.trials {
      if rack_poles.has(trial.attempt.pole) {
        search.is_no_loss(result.best, trial) and not search.did_better(trial, result.best)
      }
    }
  }

  claim if succeeds and result.too_soft is some(soft) {
    is_fair_contrast(soft, result.best, result.trials, choices)
      and is_softer(soft.attempt.pole, result.best.attempt.pole)
  }

  claim if succeeds and result.too_stiff is some(stiff) {
    is_fair_contrast(stiff, result.best, result.trials, choices)
      and is_softer(result.best.attempt.pole, stiff.attempt.pole)
      and stiff.verdict.outcome != :overbent
  }

  // A side is only left empty if no trial could have been shown there.
  claim if succeeds {
    every trial in result.trials {
      if is_fair_contrast(trial, result.best, result.trials, choices) {
        (if is_softer(trial.attempt.pole, result.best.attempt.pole) { result.too_soft is not none })
          and (if is_softer(result.best.attempt.pole, trial.attempt.pole)
              and trial.verdict.outcome != :overbent {
                result.too_stiff is not none
              })
      }
    }
  }

  // If any imagined trials cleared a higher bar than the best, the best of them is given, and
  // otherwise none is.
  claim if succeeds and result.higher is some(higher) {
    is_among(higher, result.trials)
      and not rack_poles.has(higher.attempt.pole)
      and not is_no_higher(higher, result.best)
  }

  claim if succeeds {
    every trial in result.trials {
      if not rack_poles.has(trial.attempt.pole) and not is_no_higher(trial, result.best) {
        result.higher is some(higher)
          and search.is_no_loss(higher, trial)
          and not search.did_better(trial, higher)
      }
    }
  }

  claim if succeeds { is_shown_for(result.shown, result.trials, choices) }

  // The report and the chart take these for the rack.
  claim if succeeds { is_rack_in_order(result.poles, rack_poles) }

  poles = softest_first(rack_poles)
  var tested = search.search_rack(vaulter, poles, bar_height, choices)
  best = search.best(tested.trials) else panic("every pole has a grip")

  // A named pole that isn't in the rack counts as imagined, so it can't be the best.
  tested.run(vaulter, choices.map(given => given.pole), bar_height)
  for side in Side.all {
    var imagined = best.attempt.pole
    while not has_failure(tested.trials, best, side) {
      imagined = what_if(imagined, side) else break
      tested.run(vaulter, [imagined], bar_height)
    }
  }

  // One of the rack's own trials can go higher than the best too, if it misses the bar.
  higher =
    search.higher_than(tested.trials, best).filter(trial => not poles.has(trial.attempt.pole))
  Lesson {
    vaulter,
    bar_height,
    poles,
    trials: tested.trials,
    best,
    too_soft: contrast(tested.trials, best, :soft),
    too_stiff: contrast(tested.trials, best, :stiff),
    higher: search.best(higher),
    shown: shown_for(tested.trials, choices),
  }
}

fn shown_for(trials: [Trial], choices: [Choice]) -> List<Trial> {
  proved require trials.all_distinct(trial => trial.attempt)
  claim is_shown_for(result, trials, choices)

  var shown = List<Trial>()
  for at, given in choices {
    invariant is_shown_for(shown, trials, choices[..at])

    pick = search.best(trials.filter(trial => given.fits(trial.attempt)))
      else panic("all that a choice names was searched")
    if not shown.any(earlier => earlier.attempt == pick.attempt) { shown.push(pick) }
  }

  shown
}

// Each shown attempt is the best that's listed for one of the choices, every choice has such an
// attempt, and none is shown twice.
spec fn is_shown_for(shown: [Trial], trials: [Trial], choices: [Choice]) -> Bool {
  opaque
  (every pick in shown {
    any given in choices { is_best_for(given, pick, trials) }
  })
    and (every given in choices {
      any pick in shown { is_best_for(given, pick, trials) }
    })
    and shown.all_distinct(pick => pick.attempt)
}

// It's a listed trial that fits the choice, and no listed one that fits it did better.
spec fn is_best_for(given: Choice, pick: Trial, trials: [Trial]) -> Bool {
  is_among(pick, trials) and has_all_named(pick.attempt, given) and every trial in trials {
    if has_all_named(trial.attempt, given) {
      not search.did_better(trial, pick) and search.is_no_loss(pick, trial)
    }
  }
}

spec fn has_all_named(attempt: Attempt, given: Choice) -> Bool {
  attempt.pole == given.pole
    and (if given.grip is some(grip) { attempt.grip == grip })
    and if given.timing is some(timing) { attempt.timing == timing }
}

fn softest_first(rack_poles: [Pole]) -> List<Pole> {
  claim is_rack_in_order(result, rack_poles)

  var poles = rack_poles.sorted_by(pole => (pole.stiffness(), pole.length))
  poles.dedup()
  poles
}

// `poles` has each of the rack's poles once, and no others, from the softest to the stiffest.
spec fn is_rack_in_order(poles: [Pole], rack_poles: [Pole]) -> Bool {
  (every pole: Pole { poles.has(pole) == rack_poles.has(pole) })
    and poles.all_distinct(pole => pole)
    and every i in 1..poles.size { not is_softer(poles[i], poles[i - 1]) }
}

spec fn is_among(trial: Trial, trials: [Trial]) -> Bool {
  trials.any(other => identical(other, trial))
}

// Poles compare by their rating times the square of their length.
spec fn is_softer(pole: Pole, other: Pole) -> Bool {
  pole.rating.units * pole.length.units * pole.length.units
    < other.rating.units * other.length.units * other.length.units
}

// It's a real trial that did worse with the best one's grip and timing, on a pole that's no better.
spec fn is_fair_contrast(other: Trial, best: Trial, trials: [Trial], choices: [Choice]) -> Bool {
  is_among(other, trials)
    and other.attempt.grip == best.attempt.grip
    and other.attempt.timing == best.attempt.timing
    and search.did_better(best, other)
    and never_beats(other.attempt.pole, best, trials, choices)
}

// The pole was tried at every grip and timing. It never cleared a higher bar than the best did, and
// it only cleared the given one if the best did too.
spec fn never_beats(pole: Pole, best: Trial, trials: [Trial], choices: [Choice]) -> Bool {
  search.covers(trials, pole, choices) and every trial in trials {
    if trial.attempt.pole == pole {
      is_no_higher(trial, best)
        and if trial.verdict.outcome == :cleared { best.verdict.outcome == :cleared }
    }
  }
}

fn has_failure(trials: [Trial], best: Trial, side: Side) -> Bool {
  contrast(trials, best, side) is some(found) and found.verdict.outcome != :cleared
}

// Returns none if no pole can have such a rating.
fn what_if(pole: Pole, side: Side) -> Pole? {
  whole_kg = pole.rating.units * side.what_if_percent / 1000
  rating = try Rating.of(Kilograms.units(whole_kg * 10))
  Pole { ..pole, rating }
}

// Returns how much softer or stiffer a trial's pole is than the best one's.
fn Side.distance(self, trial: Trial, best: Trial) -> Int {
  stiffer_by = trial.attempt.pole.stiffness() - best.attempt.pole.stiffness()
  match self {
    :soft => -stiffer_by
    :stiff => stiffer_by
  }
}

// The trial goes higher than the best, or clears a bar that the best misses.
fn outdoes(trial: Trial, best: Trial) -> Bool {
  search.goes_higher(trial, best)
    or (trial.verdict.outcome == :cleared and best.verdict.outcome != :cleared)
}

// Returns the plainest example of a pole that's wrong on one side. A pole overbends by being too
// soft, so that's no example of a stiff one.
fn contrast(trials: [Trial], best: Trial, side: Side) -> Trial? {
  claim if result is some(other) {
    other.attempt.grip == best.attempt.grip
      and other.attempt.timing == best.attempt.timing
      and search.rank(other) < search.rank(best)
      and match side {
        :soft => other.attempt.pole.stiffness() < best.attempt.pole.stiffness()
        :stiff => other.attempt.pole.stiffness() > best.attempt.pole.stiffness()
      }
  }

  // It never went higher than the best one.
  claim if result is some(other) and other.verdict.height is some(height) {
    best.verdict.height is some(top) and height <= top
  }

  stronger = trials.filter(trial => outdoes(trial, best))
  candidates = trials.filter(
    trial => trial.attempt == Attempt { ..best.attempt, pole: trial.attempt.pole }
      and side.distance(trial, best) > 0
      and search.rank(trial) < search.rank(best)
      and (side == :soft or trial.verdict.outcome != :overbent)
      and not stronger.any(better => better.attempt.pole == trial.attempt.pole)
  )
  candidates.max_by(trial => (trial.verdict.outcome != :cleared, side.distance(trial, best)))
}

pub fn Lesson.name(self, pole: Pole) -> Text { label.name(pole, @labels) }

// Any other pole that has trials is an imagined one.
pub fn Lesson.is_in_rack(self, pole: Pole) -> Bool { @poles.has(pole) }

pub fn Lesson.time_decimals(self) -> TimeDecimals {
  technique.decimals_for(@trials.map(trial => trial.attempt.timing))
}

pub fn Lesson.trials_on(self, pole: Pole) -> List<Trial> {
  @trials.filter(trial => trial.attempt.pole == pole)
}

pub fn Lesson.best_on(self, pole: Pole) -> Trial {
  claim is_among(result, @trials) and result.attempt.pole == pole
  claim every trial in @trials {
    if trial.attempt.pole == pole { not search.did_better(trial, result) }
  }

  search.best(@trials_on(pole)) else panic("every pole has a grip")
}

pub fn Lesson.contrast(self, side: Side) -> Trial? {
  claim identical(result, if side == :soft { @too_soft } else { @too_stiff })

  match side {
    :soft => @too_soft
    :stiff => @too_stiff
  }
}

// Returns the best of the attempts that clear a bar which the rack's best misses.
pub fn Lesson.clearing(self) -> Trial? {
  claim (result is not none)
    == (@best.verdict.outcome != :cleared
      and @trials.any(trial => trial.verdict.outcome == :cleared))
  claim if result is some(pick) {
    is_among(pick, @trials)
      and pick.verdict.outcome == :cleared
      and every trial in @trials { not search.did_better(trial, pick) }
  }

  if @best.verdict.outcome == :cleared { return none }
  search.best(@trials.filter(trial => trial.verdict.outcome == :cleared))
}

// Returns whether any trial on that side of the best's pole is good for a greater height.
pub fn Lesson.goes_higher_on(self, side: Side) -> Bool {
  spec best_pole = @best.attempt.pole
  claim result == any trial in @trials {
    not is_no_higher(trial, @best) and match side {
      :soft => is_softer(trial.attempt.pole, best_pole)
      :stiff => is_softer(best_pole, trial.attempt.pole)
    }
  }

  search.higher_than(@trials, @best).any(trial => side.distance(trial, @best) > 0)
}
