// Measurements as a tape gives them, in inches to the sixteenth. They're whole numbers inside, so
// adding up widths never rounds.

// The limit is far beyond any board, and keeps a volume from overflowing.
pub type Sixteenths = Int where 0 <= it <= 1_000_000

pub data Inches { sixteenths: Sixteenths }

pub fn Inches.new(sixteenths: Sixteenths) -> Inches { Inches { sixteenths } }

pub Inches is Shown {
  fn text(self) -> Text { written(@sixteenths) }
}

pub Inches is FromText {
  misfit =
    "must be inches to the nearest sixteenth, such as 1 3/4, with a space before the fraction"

  // Reads inches, as in "1 3/4", "1.75" or a sawyer's "8/4", after any feet, as in "8' 6".
  fn read(text: Str) -> Inches? {
    plain = text.replace("’", "'").replace("′", "'").replace("”", "\"").replace("\u{2033}", "\"")
    trimmed = plain.trim()
    sixteenths = match (trimmed.strip_suffix("\"") else trimmed).cut('\'') {
      (inches, none) => try read_number(inches)
      (feet, some(inches)) if inches.is_blank() => 12 * (try read_number(feet))
      (feet, some(inches)) => 12 * (try read_number(feet)) + (try read_number(inches))
    }

    Inches(try Sixteenths.of(sixteenths))
  }
}

// Writes a number of sixteenths with its fraction in lowest terms, as in "1 3/4".
pub fn written(sixteenths: Int) -> Text {
  (whole, part) = (sixteenths / 16, sixteenths % 16)
  if part == 0 { return "{whole}" }

  divisor = if part % 8 == 0 {
    8
  } else if part % 4 == 0 {
    4
  } else if part % 2 == 0 {
    2
  } else {
    1
  }

  fraction: Text = "{part / divisor}/{16 / divisor}"
  if whole == 0 { fraction } else { "{whole} {fraction}" }
}

fn read_number(text: Str) -> Sixteenths? {
  number = text.trim()
  if not number.has('/') { return read_decimal(number) }

  match number.replace("-", " ").cut(' ') {
    (fraction, none) => read_fraction(fraction)
    (whole, some(fraction)) =>
      Sixteenths.of(16 * (try read_whole(whole)) + (try read_fraction(fraction)))
  }
}

fn read_whole(text: Str) -> Sixteenths? { Sixteenths.of(try text.trim().parse_digits(10)) }

// A fraction of 1 or more has most likely lost a space, as "71/2" has from "7 1/2".
fn read_fraction(text: Str) -> Sixteenths? {
  (above, some(below)) = text.cut('/') else return none
  (numerator, denominator) = (try read_whole(above), try read_whole(below))
  if numerator >= denominator and not is_sawyers_quarters(numerator, denominator) { return none }
  exactly(numerator, denominator)
}

// Above 10/4, an odd number may have lost a space too, as "13/4" has from "1 3/4".
fn is_sawyers_quarters(numerator: Int, denominator: Int) -> Bool {
  denominator == 4 and (numerator <= 10 or numerator % 2 == 0)
}

// A sixteenth is 0.0625, so four places are enough.
type TenThousandths = Decimal(4)

fn read_decimal(text: Str) -> Sixteenths? {
  if text.is_empty() { return none }
  number = try TenThousandths.read("0{text}")  // The zero allows ".25", and rules out a sign.
  exactly(number.units, 10_000)
}

// Returns none unless the fraction is a whole number of sixteenths.
fn exactly(numerator: Int, denominator: Int) -> Sixteenths? {
  scaled = try numerator.checked_mul(16)
  if denominator <= 0 or scaled % denominator != 0 { return none }
  Sixteenths.of(scaled / denominator)
}
