expect Pole.read("4.3/63.5") == Pole { length: 4.30, rating: 63.5 }
expect "{Pole { length: 4, rating: 70 }}" == "4.00/70"

test "a pole reads back from its metric figures" (pole: Pole) { expect Pole.read("{pole}") == pole }

test "text that isn't a pole's metric figures is refused" {
  text = each("", "4.30", "4.30/", "/65", "4.30/65/1", "2.59/65", "6.51/65", "4.30/4", "14/140")
  expect Pole.read(text) is none
}

test "grips run from the top of the pole down to the lowest one" {
  expect Pole { length: 2.85, rating: 40 }.grips() == [2.80, 2.70, 2.60]
  expect Pole { length: 2.60, rating: 40 }.grips() == [2.60]
}
