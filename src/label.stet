// Poles that are labeled in feet and pounds. A label only names a pole: all else goes by its
// rounded metric figures.
import ./rack { Kilograms, Length, Meters, Pole, Rating }

type Inches = Int where 0 <= it <= 11

pub data Label { feet: u32, inches: Inches, pounds: u32 }

pub Label is Shown {
  fn text(self) -> Text {
    if @inches == 0 { "{@feet}ft/{@pounds}lb" } else { "{@feet}ft{@inches}in/{@pounds}lb" }
  }
}

fn read_label(text: Str) -> Label? {
  (length, rating) = text.cut('/')
  (feet, rest) = length.cut_text("ft")
  inches = try rest
  Label {
    feet: try u32.of(try feet.parse_digits(10)),
    inches: if inches.is_empty() { 0 } else { try Inches.of(try number_before("in", inches)) },
    pounds: try u32.of(try number_before("lb", try rating)),
  }
}

fn number_before(unit: Str, text: Str) -> Int? { (try text.strip_suffix(unit)).parse_digits(10) }

// Returns none if the rounded figures are outside a pole's limits.
pub fn Label.metric(self) -> Pole? {
  // An inch is 2.54 cm, and a pound is 0.45359237 kg.
  spec hundredths_of_cm = 254 * (12 * Int(@feet) + @inches)
  spec hundred_millionths_of_kg = 45_359_237 * Int(@pounds)
  claim if result is some(pole) {
    -50 < 100 * pole.length.units - hundredths_of_cm <= 50
      and (10_000_000 * pole.rating.units - hundred_millionths_of_kg).abs() <= 5_000_000
  }

  // The limits come to 8ft7in to 21ft4in, and 11 to 1,102 pounds.
  claim (result is not none)
    == (8 * 12 + 7 <= 12 * Int(@feet) + @inches <= 21 * 12 + 4 and 11 <= @pounds <= 1102)

  centimeters = try (Int(@feet) * 12 + @inches).mul_div(254, 100, :half_up)
  tenths_of_kg = try Int(@pounds).mul_div(45_359_237, 10_000_000, :half_up)
  Pole {
    length: try Length.of(Meters.units(centimeters)),
    rating: try Rating.of(Kilograms.units(tenths_of_kg)),
  }
}

// So rounding never merges two of her poles, and none can go by another's label.
pub proof fn labels_stay_apart(label: Label, other: Label) {
  claim if label.metric() is some(pole) and other.metric() == pole { label == other }
}

// A pole as the command line gives it, in either form.
pub type GivenPole { pub readonly metric: Pole, pub readonly label: Label? }
  claim if @label is some(label) { label.metric() == @metric }

pub GivenPole is Shown {
  fn text(self) -> Text {
    if @label is some(label) { "{label}" } else { "{@metric}" }
  }
}

pub GivenPole is FromText {
  misfit = "has to be LENGTH/RATING, in meters and kilograms such as 4.30/65, or in whole feet, inches (0 to 11) and pounds such as 14ft/140lb or 13ft6in/135lb, from 2.60 to 6.50 m and from 5 to 500 kg"

  fn read(text: Str) -> GivenPole? {
    if read_label(text) is some(label) { return GivenPole { metric: try label.metric(), label } }
    GivenPole { metric: try Pole.read(text), label: none }
  }
}

// Returns the pole's label if it's among those given, and otherwise its metric figures.
pub fn name(pole: Pole, labels: [Label]) -> Text {
  claim every label in labels {
    if label.metric() == pole { result == "{label}" }
  }

  claim if labels.all(label => label.metric() != pole) { result == "{pole}" }

  if labels.first_where(label => label.metric() == pole) is some(label) {
    "{label}"
  } else {
    "{pole}"
  }
}
