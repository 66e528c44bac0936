// What tests draw at random: any attempt, a likely one, and the makings of a quick search.
import random
import ../motion { Vaulter }
import ../rack { Kilograms, Meters, Pole }
import ../technique { Timing }
import ../vault { Attempt }
import ./jumps { Jump }
import ./search_model

type SwingHundredths = Int where 0 <= it <= 30
type ReleaseHundredths = Int where 80 <= it <= 140

// Any grip and timing that --show can name.
pub data Named { above_lowest: u16, swing: SwingHundredths, release: ReleaseHundredths }

pub fn Named.on(self, pole: Pole) -> Attempt {
  Attempt {
    pole,
    grip: Meters.units(260 + Int(@above_lowest) % (pole.length.units - 259)),
    timing: Timing { swing_ms: @swing * 10, release_ms: @release * 10 },
  }
}

pub type AnyWeight = Decimal(4) where 20 <= it <= 200
pub type AnySpeed = Decimal(1) where 1 <= it <= 13
pub type AnyWork = Int where 0 <= it <= 10_000

// These cover the whole of each range that the command line allows. `usual` picks one of the usual
// grips and timings, unless one is `named`.
pub data AnyJump {
  weight: AnyWeight,
  speed: AnySpeed,
  work: AnyWork,
  pole: Pole,
  usual: u16,
  named: Named? = none,
}

pub fn AnyJump.jump(self) -> Jump {
  attempts = search_model.searched_on(@pole)
  Jump {
    vaulter: Vaulter {
      mass: F64(@weight.units) / 10_000.0,
      speed: F64(@speed.units) / 10.0,
      muscle_work: F64(@work),
    },
    attempt: @named?.on(@pole) else attempts[Int(@usual) % attempts.size],
  }
}

// Few of those get near a bar. This one has a likely speed, and a pole that's rated at 60% to 160%
// of the weight. About four in ten are good for some height.
pub fn school_jump(seed: u64) -> Jump {
  var rng = random.new(seed)
  weight = between(edit rng, 40, 85)
  centimeters = between(edit rng, 280, 460)
  Jump {
    vaulter: Vaulter {
      mass: F64(weight),
      speed: F64(between(edit rng, 5500, 9500)) / 1000.0,
      muscle_work: F64(weight * between(edit rng, 0, 12)),
    },
    attempt: Attempt {
      pole: Pole {
        length: Meters.units(centimeters),
        rating: Kilograms.units(weight * between(edit rng, 60, 160) / 10),
      },
      grip: Meters.units(between(edit rng, 260, centimeters)),
      timing: Timing {
        swing_ms: 100 * between(edit rng, 0, 3),
        release_ms: 100 * between(edit rng, 8, 14),
      },
    },
  }
}

fn between(edit rng: random.Rng, least: Int, most: Int) -> Int {
  least + rng.below(most - least + 1)
}

// Short poles have few grips, which keeps a whole search quick.
type ShortLength = Meters where 2.60 <= it <= 2.95
type ShortRating = Kilograms where 15 <= it <= 130
pub data ShortPole { length: ShortLength, rating: ShortRating }
pub type ShortRack = List<ShortPole> where 1 <= it.size <= 3

pub fn ShortPole.pole(self) -> Pole { Pole { length: @length, rating: @rating } }

// A vaulter who suits those poles, and a bar that she might clear.
type NoviceWeight = Int where 30 <= it <= 90
type NoviceSpeed = Decimal(1) where 3 <= it <= 8
pub data Novice { weight: NoviceWeight, speed: NoviceSpeed }
pub type LowBar = Meters where 1 <= it <= 3

pub fn Novice.vaulter(self) -> Vaulter { jumps.vaulter(F64(@weight), F64(@speed.units) / 10.0) }

pub fn Novice.arguments(self) -> Text { "-w {@weight} -s {@speed}" }
