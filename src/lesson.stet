// Runs the whole search, and picks every attempt that the report and the picture name: the rack's
// best, a too-soft and a too-stiff one, any on imagined poles that outdo the best, and those that
// --show asks for. An imagined pole is one outside the rack, that --show names or a contrast needs.
import ./choice { Choice }
import ./contrast { Feat, Side }
import ./label { Label }
import ./motion { Vaulter }
import ./rack { Pole, is_softer }
import ./search { Search, is_among, is_no_higher }
import ./technique { TimeDecimals }
import ./vault { Attempt, BarHeight, Trial }

pub type Rack = List<Pole> where it.size > 0

pub data Lesson {
  vaulter: Vaulter,
  bar_height: BarHeight,
  poles: List<Pole>,    // The rack's poles, each once, from the softest to the stiffest.
  trials: List<Trial>,  // All that were tested, including any on poles that aren't in the rack.
  best: Trial,
  too_soft: Trial?,
  too_stiff: Trial?,
  higher: Trial?,            // The best imagined attempt that goes higher than `best`.
  clearing: Trial?,          // The best imagined attempt that clears a bar which `best` misses.
  shown: List<Trial>,        // The attempts that --show asks for, each once, in the order given.
  labels: List<Label> = [],  // These only name poles, so they're added after the search.
}

pub fn prepare(
  vaulter: Vaulter,
  rack_poles: Rack,
  bar_height: BarHeight,
  choices: [Choice] = [],
) -> Lesson {
  claim if succeeds {
    identical(result.vaulter, vaulter) and result.bar_height == bar_height
  }

  // Each trial is a promised grip and timing, is there once, and has its own verdict.
  claim if succeeds { result.trials.all_distinct(trial => trial.attempt) }
  claim if succeeds {
    every trial in result.trials {
      search.is_combination(trial.attempt, choices)
        and vault.has_own_verdict(trial, vaulter, bar_height)
    }
  }

  // Every pole of the rack was searched in full, and so was every named or imagined one.
  claim if succeeds {
    (every pole in rack_poles { search.covers(result.trials, pole, choices) })
      and (every given in choices { search.covers(result.trials, given.pole, choices) })
      and every trial in result.trials { search.covers(result.trials, trial.attempt.pole, choices) }
  }

  // The best is a trial on one of the rack's poles, and no trial on those did better.
  claim if succeeds {
    is_among(result.best, result.trials) and rack_poles.has(result.best.attempt.pole)
  }

  claim if succeeds {
    every trial in result.trials {
      if rack_poles.has(trial.attempt.pole) {
        search.is_no_loss(result.best, trial) and not search.did_better(trial, result.best)
      }
    }
  }

  claim if succeeds and result.too_soft is some(soft) {
    is_fair_contrast(soft, result.best, result.trials, choices)
      and is_softer(soft.attempt.pole, result.best.attempt.pole)
  }

  claim if succeeds and result.too_stiff is some(stiff) {
    is_fair_contrast(stiff, result.best, result.trials, choices)
      and is_softer(result.best.attempt.pole, stiff.attempt.pole)
      and stiff.verdict.outcome != :overbent
  }

  // A side is only left empty if no trial could have been shown there.
  claim if succeeds {
    every trial in result.trials {
      if is_fair_contrast(trial, result.best, result.trials, choices) {
        (if is_softer(trial.attempt.pole, result.best.attempt.pole) { result.too_soft is not none })
          and (if is_softer(result.best.attempt.pole, trial.attempt.pole)
              and trial.verdict.outcome != :overbent {
                result.too_stiff is not none
              })
      }
    }
  }

  // If any imagined trials cleared a higher bar than the best, the best of them is given, and
  // otherwise none is.
  claim if succeeds and result.higher is some(higher) {
    is_among(higher, result.trials)
      and not rack_poles.has(higher.attempt.pole)
      and not is_no_higher(higher, result.best)
  }

  claim if succeeds {
    every trial in result.trials {
      if not rack_poles.has(trial.attempt.pole) and not is_no_higher(trial, result.best) {
        result.higher is some(higher)
          and search.is_no_loss(higher, trial)
          and not search.did_better(trial, higher)
      }
    }
  }

  // If any trials cleared a bar that the best missed, the best of them is given, and otherwise none
  // is.
  claim if succeeds {
    (result.clearing is not none)
      == (result.best.verdict.outcome != :cleared
        and result.trials.any(trial => trial.verdict.outcome == :cleared))
  }

  claim if succeeds and result.clearing is some(clearing) {
    is_among(clearing, result.trials)
      and clearing.verdict.outcome == :cleared
      and every trial in result.trials { not search.did_better(trial, clearing) }
  }

  claim if succeeds { is_shown_for(result.shown, result.trials, choices) }

  // The report and the chart take these for the rack.
  claim if succeeds { is_rack_in_order(result.poles, rack_poles) }

  poles = softest_first(rack_poles)
  var tested = search.search_rack(vaulter, poles, bar_height, choices)
  best = search.best(tested.trials) else panic("every pole has a grip")

  // A named pole that isn't in the rack counts as imagined, so it can't be the best.
  tested.run(vaulter, choices.map(given => given.pole), bar_height)
  for side in Side.all {
    var imagined = best.attempt.pole
    while contrast.wants_another_pole(tested.trials, best, side) {
      imagined = contrast.what_if(imagined, side) else break
      tested.run(vaulter, [imagined], bar_height)
    }
  }

  Lesson {
    vaulter,
    bar_height,
    poles,
    trials: tested.trials,
    best,
    too_soft: contrast.pick(tested.trials, best, :soft),
    too_stiff: contrast.pick(tested.trials, best, :stiff),
    higher: best_imagined(:higher, tested.trials, best, poles),
    clearing: best_imagined(:clearing, tested.trials, best, poles),
    shown: shown_for(tested.trials, choices),
  }
}

// One of the rack's own trials can go higher than the best too, if it misses the bar.
fn best_imagined(feat: Feat, trials: [Trial], best: Trial, poles: [Pole]) -> Trial? {
  // `prepare`'s claims on `higher` and `clearing` rest on these two.
  claim if result is some(pick) {
    is_among(pick, trials) and feat.is_done_by(pick, best) and not poles.has(pick.attempt.pole)
  }

  claim every trial in trials {
    if feat.is_done_by(trial, best) and not poles.has(trial.attempt.pole) {
      result is some(pick) and search.is_no_loss(pick, trial) and not search.did_better(trial, pick)
    }
  }

  search.best(
    trials.filter(trial => feat.is_done_by(trial, best) and not poles.has(trial.attempt.pole))
  )
}

fn shown_for(trials: [Trial], choices: [Choice]) -> List<Trial> {
  proved require trials.all_distinct(trial => trial.attempt)
  claim is_shown_for(result, trials, choices)

  var shown = List<Trial>()
  for at, given in choices {
    invariant is_shown_for(shown, trials, choices[..at])

    pick = search.best(trials.filter(trial => given.fits(trial.attempt)))
      else panic("all that a choice names was searched")
    if not shown.any(earlier => earlier.attempt == pick.attempt) { shown.push(pick) }
  }

  shown
}

// Each shown attempt is the best that's listed for one of the choices, every choice has such an
// attempt, and none is shown twice.
spec fn is_shown_for(shown: [Trial], trials: [Trial], choices: [Choice]) -> Bool {
  opaque
  (every pick in shown {
    any given in choices { is_best_for(given, pick, trials) }
  })
    and (every given in choices {
      any pick in shown { is_best_for(given, pick, trials) }
    })
    and shown.all_distinct(pick => pick.attempt)
}

// It's a listed trial that fits the choice, and no listed one that fits it did better.
spec fn is_best_for(given: Choice, pick: Trial, trials: [Trial]) -> Bool {
  is_among(pick, trials) and has_all_named(pick.attempt, given) and every trial in trials {
    if has_all_named(trial.attempt, given) {
      not search.did_better(trial, pick) and search.is_no_loss(pick, trial)
    }
  }
}

spec fn has_all_named(attempt: Attempt, given: Choice) -> Bool {
  attempt.pole == given.pole
    and (if given.grip is some(grip) { attempt.grip == grip })
    and if given.timing is some(timing) { attempt.timing == timing }
}

fn softest_first(rack_poles: [Pole]) -> List<Pole> {
  claim is_rack_in_order(result, rack_poles)

  var poles = rack_poles.sorted_by(pole => (pole.stiffness(), pole.length))
  poles.dedup()
  poles
}

// `poles` has each of the rack's poles once, and no others, from the softest to the stiffest.
spec fn is_rack_in_order(poles: [Pole], rack_poles: [Pole]) -> Bool {
  (every pole: Pole { poles.has(pole) == rack_poles.has(pole) })
    and poles.all_distinct(pole => pole)
    and every i in 1..poles.size { not is_softer(poles[i], poles[i - 1]) }
}

// It's a fair example, and its pole was judged by every grip and timing.
spec fn is_fair_contrast(other: Trial, best: Trial, trials: [Trial], choices: [Choice]) -> Bool {
  contrast.is_fair(other, best, trials) and search.covers(trials, other.attempt.pole, choices)
}

pub fn Lesson.name(self, pole: Pole) -> Text { label.name(pole, @labels) }

// Any other pole that has trials is an imagined one.
pub fn Lesson.is_in_rack(self, pole: Pole) -> Bool { @poles.has(pole) }

pub fn Lesson.time_decimals(self) -> TimeDecimals {
  technique.decimals_for(@trials.map(trial => trial.attempt.timing))
}

pub fn Lesson.trials_on(self, pole: Pole) -> List<Trial> {
  @trials.filter(trial => trial.attempt.pole == pole)
}

pub fn Lesson.best_on(self, pole: Pole) -> Trial {
  claim is_among(result, @trials) and result.attempt.pole == pole
  claim every trial in @trials {
    if trial.attempt.pole == pole { not search.did_better(trial, result) }
  }

  search.best(@trials_on(pole)) else panic("every pole has a grip")
}

pub fn Lesson.example(self, side: Side) -> Trial? {
  claim identical(result, if side == :soft { @too_soft } else { @too_stiff })

  match side {
    :soft => @too_soft
    :stiff => @too_stiff
  }
}

// Returns whether any trial on that side of the best's pole is good for a greater height.
pub fn Lesson.goes_higher_on(self, side: Side) -> Bool {
  spec best_pole = @best.attempt.pole
  claim result == any trial in @trials {
    not is_no_higher(trial, @best) and match side {
      :soft => is_softer(trial.attempt.pole, best_pole)
      :stiff => is_softer(best_pole, trial.attempt.pole)
    }
  }

  @trials.any(trial => search.goes_higher(trial, @best) and side.distance(trial, @best) > 0)
}
