test "inches are read as woodworkers write them" {
  expect Inches.read(each("1 3/4", "1-3/4", "1.75", "7/4", " 1  3/4\" ", "1 3/4\u{2033}"))
    == Inches(28)
  expect Inches.read(each("1/4", ".25", "0.250")) == Inches(4)
  expect Inches.read(each("102", "8' 6", "8’6”", "8.5'", "8 1/2'")) == Inches(102 * 16)
}

test "what isn't a whole number of sixteenths is refused, and not rounded" {
  expect Inches.read(each("1.3", "1/3", "1/32", "1.06251")) is none
}

test "what isn't a measurement is refused" {
  expect Inches.read(each("", " ", "'", "wide", "-1", "-1/2", "1/0", "1/", "1 2", "1/2/4")) is none
  expect Inches.read(each("99999999999999999999", "62501", "6000'")) is none
}

test "a fraction is read just when it's under 1, or is a sawyer's quarters, wherever it stands" {
  (before, sixteenths_before) = each(("", 0), ("2 ", 32), ("2-", 32), ("8' ", 1536), ("8'6 ", 1632))
  for below in [1, 2, 4, 8, 16] {
    for above in 1..400 {
      is_allowed = above < below or (below == 4 and (above is 5 | 7 | 9 or above % 2 == 0))
      expect Inches.read("{before}{above}/{below}")?.sixteenths
        == if is_allowed { some(sixteenths_before + above * 16 / below) } else { none }
    }
  }
}

// README.md gives this limit.
test "a missed space is refused in every size, unless what's left is a fraction under 1" {
  mistaken = List
    .filled_by(288 * 16, sixteenths => written(sixteenths))
    .filter(size => size.has(' ') and Inches.read(size.replace(" ", "")) is not none)
  expect mistaken == ["1 1/16", "1 3/16", "1 5/16"]
}

test "fractions are written in lowest terms" {
  expect [0, 1, 4, 16, 24, 38].map(written) == ["0", "1/16", "1/4", "1", "1 1/2", "2 3/8"]
}

test "what's written reads back the same" (sixteenths: Sixteenths) {
  expect Inches.read(written(sixteenths)) == Inches(sixteenths)
}

test "every size can be typed back with the inch mark that it's shown with" {
  for sixteenths in 1..=288 * 16 {
    expect Inches.read("{written(sixteenths)}”") == Inches(sixteenths)
  }
}

test "whatever is typed is either refused, or saved as it was read" (typed: Text) {
  if Inches.read(typed) is some(size) { expect Inches.read("{size}") == size }
}
