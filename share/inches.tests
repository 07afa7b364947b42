pub fn inches(text: Str) -> Inches { Inches.read(text) else panic("that isn't a measurement") }

test "inches are read as woodworkers write them" {
  expect Inches.read(each("1 3/4", "1-3/4", "1.75", "7/4", " 1  3/4\" ", "1 3/4\u{2033}"))
    == Inches(28)
  expect Inches.read(each("1/4", ".25", "0.250")) == Inches(4)
  expect Inches.read(each("102", "8' 6", "8’6”", "8.5'", "8 1/2'")) == Inches(102 * 16)
}

test "what isn't a whole number of sixteenths is refused, and not rounded" {
  expect Inches.read(each("1.3", "1/3", "1/32", "1.06251")) is none
}

test "what isn't a measurement is refused" {
  expect Inches.read(each("", " ", "'", "wide", "-1", "-1/2", "1/0", "1/", "1 2", "1/2/4")) is none
  expect Inches.read(each("99999999999999999999", "62501", "6000'")) is none
}

test "fractions are written in lowest terms" {
  expect [0, 1, 4, 16, 24, 38].map(written) == ["0", "1/16", "1/4", "1", "1 1/2", "2 3/8"]
}

test "what's written reads back the same" (sixteenths: Sixteenths) {
  expect Inches.read(written(sixteenths)) == Inches(sixteenths)
}

test "whatever is typed is either refused, or saved as it was read" (typed: Text) {
  if Inches.read(typed) is some(size) { expect Inches.read("{size}") == size }
}
