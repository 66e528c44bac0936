// Finds a pole that's too soft and one that's too stiff, to set beside the best attempt. Each has
// the best one's grip and timing, so that the pole alone explains what happens.
import ./rack { Kilograms, Pole, Rating, is_softer }
import ./search
import ./vault { Attempt, Trial }

// Each pole that's imagined on a side has this percent of the last one's rating.
pub table Side | title: Str  | comparative: Str | what_if_percent: Int {
  soft         | "Too soft"  | "softer"         | 70
  stiff        | "Too stiff" | "stiffer"        | 150
}

// Returns how much softer or stiffer a trial's pole is than the best one's.
pub fn Side.distance(self, trial: Trial, best: Trial) -> Int {
  stiffer_by = trial.attempt.pole.stiffness() - best.attempt.pole.stiffness()
  match self {
    :soft => -stiffer_by
    :stiff => stiffer_by
  }
}

// The two ways in which another attempt can outdo the best.
pub type Feat =
  | higher    // It's good for a greater height.
  | clearing  // It clears a bar that the best misses.

pub fn Feat.is_done_by(self, trial: Trial, best: Trial) -> Bool {
  match self {
    :higher => search.goes_higher(trial, best)
    :clearing => trial.verdict.outcome == :cleared and best.verdict.outcome != :cleared
  }
}

// Why a pole is passed over, as an example of a wrong one.
type Objection =
  | no_worse      // With the same grip and timing, it did as well as the best.
  | overbent      // A pole overbends by being too soft, so that's no example of a stiff one.
  | outdoes_best  // An attempt on it, at any grip and timing, outdoes the best.

// Returns none for a fair example. `feats` has every trial that outdoes the best.
fn objection(candidate: Trial, side: Side, best: Trial, feats: [Trial]) -> Objection? {
  if search.rank(candidate) >= search.rank(best) { return :no_worse }
  if side == :stiff and candidate.verdict.outcome == :overbent { return :overbent }
  if feats.any(trial => trial.attempt.pole == candidate.attempt.pole) { return :outdoes_best }
  none
}

// Returns the plainest fair example. That's one that fails, if any does, and then the furthest from
// the best.
pub fn pick(trials: [Trial], best: Trial, side: Side) -> Trial? {
  // `lesson.prepare` needs these two to prove its claims on the two sides.
  claim if result is some(example) {
    is_fair(example, best, trials) and suits(example, best, side)
  }

  claim every trial in trials {
    if is_fair(trial, best, trials) and suits(trial, best, side) { result is not none }
  }

  feats = trials.filter(trial => Feat.all.any(feat => feat.is_done_by(trial, best)))
  fair = trials.filter(
    trial => trial.attempt == Attempt { ..best.attempt, pole: trial.attempt.pole }
      and side.distance(trial, best) > 0
      and objection(trial, side, best, feats) is none
  )
  fair.max_by(trial => (is_failure(trial), side.distance(trial, best)))
}

// It's a real trial that did worse with the best one's grip and timing, on a pole that's no better.
pub spec fn is_fair(other: Trial, best: Trial, trials: [Trial]) -> Bool {
  search.is_among(other, trials)
    and other.attempt.grip == best.attempt.grip
    and other.attempt.timing == best.attempt.timing
    and search.did_better(best, other)
    and never_beats(other.attempt.pole, best, trials)
}

// The pole never cleared a higher bar than the best did, and it only cleared the given one if the
// best did too.
spec fn never_beats(pole: Pole, best: Trial, trials: [Trial]) -> Bool {
  every trial in trials {
    if trial.attempt.pole == pole {
      search.is_no_higher(trial, best)
        and if trial.verdict.outcome == :cleared { best.verdict.outcome == :cleared }
    }
  }
}

spec fn suits(other: Trial, best: Trial, side: Side) -> Bool {
  match side {
    :soft => is_softer(other.attempt.pole, best.attempt.pole)
    :stiff =>
      is_softer(best.attempt.pole, other.attempt.pole) and other.verdict.outcome != :overbent
  }
}

// An example that clears the bar teaches little, so it's only shown if the ratings run out.
pub fn wants_another_pole(trials: [Trial], best: Trial, side: Side) -> Bool {
  example = pick(trials, best, side) else return true
  not is_failure(example)
}

fn is_failure(trial: Trial) -> Bool { trial.verdict.outcome != :cleared }

// Returns the pole to imagine after this one, or none if no pole can have such a rating.
pub fn what_if(pole: Pole, side: Side) -> Pole? {
  whole_kg = pole.rating.units * side.what_if_percent / 1000
  rating = try Rating.of(Kilograms.units(whole_kg * 10))
  Pole { ..pole, rating }
}
