// Poles by their metric figures, and the places where they can be gripped.

pub type Meters = Decimal(2)
pub type Kilograms = Decimal(1)

// A grip is the distance from the pole's tip to the top hand. Below this one, the pole would barely
// reach from the box to a standing vaulter's hand.
pub const lowest_grip: Meters = 2.60
const grip_spacing: Meters = 0.10

// These ranges are wider than any maker's catalog.
pub type Length = Meters where 2.60 <= it <= 6.50
pub type Rating = Kilograms where 5 <= it <= 500

// The rating is the weight of the vaulter that the pole was made for.
pub data Pole { length: Length, rating: Rating }

pub Pole is Shown {
  fn text(self) -> Text { "{@length}/{@rating.text().without_trailing_zeros()}" }
}

// Reads metric figures, such as 4.30/65.
pub fn Pole.read(text: Str) -> Pole? {
  (length, rating) = text.cut('/')
  Pole {
    length: try Length.of(try Meters.read(length)),
    rating: try Rating.of(try Kilograms.read(try rating)),
  }
}

// A pole is gripped every 10 cm, from 2.60 m up to its top.
pub spec fn is_grip_of(pole: Pole, grip: Meters) -> Bool {
  260 <= grip.units <= pole.length.units and grip.units % 10 == 0
}

// Returns the grips to try, from the top of the pole down. They're round numbers, so that poles of
// different lengths can be compared at the same grip.
pub fn Pole.grips(self) -> List<Meters> {
  claim every grip: Meters { result.has(grip) == is_grip_of(self, grip) }

  var grips = List<Meters>()
  var grip = Meters.units(@length.units - @length.units % grip_spacing.units)
  while grip >= lowest_grip {
    invariant grip.units % 10 == 0 and 250 <= grip.units <= @length.units
    invariant every other: Meters {
      grips.has(other) == (is_grip_of(self, other) and other > grip)
    }

    grips.push(grip)
    grip -= grip_spacing
  }

  grips
}

// This is in proportion to the pole's resistance to bending, so it compares poles at any one grip.
pub fn Pole.stiffness(self) -> Int { @rating.units * @length.units * @length.units }

// Poles compare by their rating times the square of their length.
pub spec fn is_softer(pole: Pole, other: Pole) -> Bool {
  pole.rating.units * pole.length.units * pole.length.units
    < other.rating.units * other.length.units * other.length.units
}

pub fn to_float(length: Meters) -> F64 { F64(length.units) / 100.0 }

pub fn to_millimeters(length: Meters) -> Int { length.units * 10 }

pub fn Pole.rating_kg(self) -> F64 { F64(@rating.units) / 10.0 }
