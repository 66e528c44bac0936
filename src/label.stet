// Poles that are labeled in feet and pounds. A label only names a pole: all else goes by its
// rounded metric figures.
import ./rack { Kilograms, Length, Meters, Pole, Rating }

type Inches = Int where 0 <= it <= 11

pub data Label { feet: u32, inches: Inches, pounds: u32 }

pub Label is Shown {
  fn text(self) -> Text {
    if @inches == 0 { "{@feet}ft/{@pounds}lb" } else { "{@feet}ft{@inches}in/{@pounds}lb" }
  }
}

fn read_label(text: Str) -> Label? {
  (length, rating) = text.cut('/')
  (feet, rest) = length.cut_text("ft")
  inches = try rest
  Label {
    feet: try u32.of(try feet.parse_digits(10)),
    inches: if inches.is_empty() { 0 } else { try Inches.of(try number_before("in", inches)) },
    pounds: try u32.of(try number_before("lb", try rating)),
  }
}

fn number_before(unit: Str, text: Str) -> Int? { (try text.strip_suffix(unit)).parse_digits(10) }

// Returns none if the rounded figures are outside a pole's limits.
pub fn Label.metric(self) -> Pole? {
  centimeters = try (Int(@feet) * 12 + @inches).mul_div(254, 100, :half_up)
  tenths_of_kg = try Int(@pounds).mul_div(45_359_237, 10_000_000, :half_up)
  Pole {
    length: try Length.of(Meters.units(centimeters)),
    rating: try Rating.of(Kilograms.units(tenths_of_kg)),
  }
}

// A pole as the command line gives it, in either form.
pub type GivenPole { pub readonly metric: Pole, pub readonly label: Label? }

pub GivenPole is Shown {
  fn text(self) -> Text {
    if @label is some(label) { "{label}" } else { "{@metric}" }
  }
}

pub GivenPole is FromText {
  misfit = "has to be LENGTH/RATING, in meters and kilograms such as 4.30/65, or in whole feet, inches (0 to 11) and pounds such as 14ft/140lb or 13ft6in/135lb, from 2.60 to 6.50 m and from 5 to 500 kg"

  fn read(text: Str) -> GivenPole? {
    if read_label(text) is some(label) { return GivenPole { metric: try label.metric(), label } }
    GivenPole { metric: try Pole.read(text), label: none }
  }
}

// Returns the pole's label if it's among those given, and otherwise its metric figures.
pub fn name(pole: Pole, labels: [Label]) -> Text {
  if labels.first_where(label => label.metric() == pole) is some(label) {
    "{label}"
  } else {
    "{pole}"
  }
}
