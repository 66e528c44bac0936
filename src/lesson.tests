import ./helpers/draws { Novice, ShortRack }
import ./helpers/jumps { student }
import ./rack { Rating }

fn pole(rating: Rating) -> Pole { Pole { length: 4.20, rating } }

test "the contrasts are the rack's own softest and stiffest poles" {
  lesson = prepare(student, [pole(80), pole(65), pole(50), pole(65)], 4)
  expect lesson.poles == [pole(50), pole(65), pole(80)]
  expect lesson.trials.size == 3 * 17 * 28
  expect lesson.best.attempt.pole == pole(65) and lesson.best.verdict.outcome == :cleared
  expect lesson.too_soft?.attempt == Attempt { ..lesson.best.attempt, pole: pole(50) }
  expect lesson.too_soft?.verdict.outcome == :overbent
  expect lesson.too_stiff?.attempt == Attempt { ..lesson.best.attempt, pole: pole(80) }
  expect lesson.too_stiff?.verdict.outcome == :stalled
}

test "of several poles that fail on a side, the furthest from the best is shown" {
  lesson = prepare(student, [pole(50), pole(90), pole(65), pole(40), pole(80)], 4)
  expect lesson.best.attempt.pole == pole(65)
  expect lesson.too_soft?.attempt.pole == pole(40) and lesson.too_stiff?.attempt.pole == pole(90)
}

test "a rack of one pole is compared with two imagined ones, which are listed too" {
  lesson = prepare(student, [pole(65)], 4)
  expect lesson.too_soft?.attempt.pole == pole(45)
  expect lesson.too_stiff?.attempt.pole == pole(97)
  expect lesson.trials.size == 3 * 17 * 28
}

test "an imagined pole that's in the rack after all isn't tested again" {
  lesson = prepare(student, [pole(65), pole(45), pole(97)], 3)
  expect lesson.best.attempt.pole == pole(65) and lesson.trials.size == 3 * 17 * 28
}

test "at a low bar, a stiff pole is the best if the higher vaults on a softer one miss it" {
  lesson = prepare(student, [pole(65), pole(45), pole(97)], 1)
  expect lesson.best.attempt.pole == pole(97)
  expect lesson.best.verdict == vault.Verdict { outcome: :cleared, height: 3.87 }
  expect lesson.trials_on(pole(65)).any(trial => trial.verdict.height == 4.37)
  expect lesson.higher is none and lesson.trials.size == 4 * 17 * 28
}

test "a stiffer pole that would do better isn't called too stiff, or the best" {
  lesson = prepare(student, [pole(45)], 4)
  expect lesson.best.attempt.pole == pole(45)
  expect search.rank(lesson.best_on(pole(67))) > search.rank(lesson.best)
  expect lesson.too_stiff is none
}

test "a stiffer pole that vaults higher with another grip or timing isn't called too stiff" {
  vaulter = jumps.vaulter(61.0, 7.5)
  lesson = prepare(vaulter, [Pole { length: 3.80, rating: 53 }], 3.74)
  expect lesson.best.verdict.height == 2.48
  expect lesson.too_stiff?.attempt.pole is none
  expect lesson.too_soft?.attempt.pole == Pole { length: 3.80, rating: 37 }
  expect lesson.too_soft?.verdict.outcome == :overbent
}

test "a softer pole that vaults higher with another grip or timing isn't called too soft" {
  lesson = prepare(student, [pole(100)], 4.20)
  expect lesson.best.verdict.height == 3.73
  expect lesson.too_soft?.attempt.pole == pole(49)
  expect lesson.too_stiff?.attempt.pole == pole(150)
}

test "a pole that goes higher is passed over, and the next is imagined from it" {
  lesson = prepare(student, [pole(100)], 4.20)
  runs = lesson.trials.chunks(17 * 28).list()
  expect runs.size == 4
  for index, expected in [pole(100), pole(70), pole(49), pole(150)] {
    expect runs[index].all(trial => trial.attempt.pole == expected)
  }
}

test "there's nothing stiffer than the stiffest rating" {
  expect prepare(student, [Pole { length: 2.60, rating: 500 }], 2).too_stiff is none
}

fn listed_poles(lesson: Lesson) -> Text {
  Set.of(lesson.trials.map(trial => "{trial.attempt.pole}")).keys().join(" ")
}

const junior = jumps.vaulter(46.0, 5.5)
const junior_rack: List<Pole> = [Pole { length: 2.90, rating: 55 }]

test "a named pole outside the rack can be the higher one, but never the best" {
  lesson = prepare(junior, junior_rack, 3.20, jumps.choices("2.90/62 2.90/55 2.90/62,2.90"))
  expect listed_poles(lesson) == "2.90/55 2.90/62 2.90/38 2.90/82"
  expect lesson.poles == junior_rack and lesson.best.verdict.height == 2.48
  expect lesson.higher?.attempt.pole == Pole { length: 2.90, rating: 62 }
}

test "named poles are listed as given, and none is imagined on a side where one fails" {
  lesson = prepare(junior, junior_rack, 3.20, jumps.choices("2.90/200 2.90/20"))
  expect listed_poles(lesson) == "2.90/55 2.90/200 2.90/20"
  expect lesson.too_soft?.attempt.pole.rating == 20 and lesson.too_stiff?.attempt.pole.rating == 200
}

test "a named pole that's too short for the best grip is no contrast" {
  lesson = prepare(junior, junior_rack, 3.20, jumps.choices("2.80/20"))
  expect listed_poles(lesson) == "2.90/55 2.80/20 2.90/38 2.90/82"
}

test "a pole that's called too soft or too stiff goes no higher when it's put in the rack" (
  novice: Novice,
  poles: ShortRack,
  bar_height: BarHeight,
) {
  set_time_limit(120s)
  vaulter = novice.vaulter()
  lesson = prepare(vaulter, poles.map(drawn => drawn.pole()), bar_height)
  for other in Side.all.filter_map(side => lesson.example(side)) {
    for trial in search.search_rack(vaulter, [other.attempt.pole], bar_height).trials {
      if trial.verdict.height is some(height) {
        expect lesson.best.verdict.height is some(top) and height <= top
      }
    }
  }
}
