// The words of the trade, which the server and the page both use. A form shows the message that
// follows each `where`.
import time
import ./inches { Inches }

pub table Wood | label: Str {
  walnut       | "Walnut"
  cherry       | "Cherry"
  white_oak    | "White oak"
  red_oak      | "Red oak"
  hard_maple   | "Hard maple"
  brown_maple  | "Brown maple"
  hickory      | "Hickory"
  ash          | "Ash"
  elm          | "Elm"
  sycamore     | "Sycamore"
  poplar       | "Poplar"
  pine         | "Pine"
}

pub type Length = Inches
  where 18 * 16 <= it.sixteenths <= 288 * 16, "Enter from 18 to 288 inches. For feet, write 8'."

pub type Width = Inches where 16 <= it.sixteenths <= 96 * 16, "Enter from 1 to 96 inches."
pub type Thickness = Inches where 4 <= it.sixteenths <= 8 * 16, "Enter from 1/4 to 8 inches."

// What comes off each of a plank's two edges, to straighten them for gluing.
pub type Trim = Inches where 1 <= it.sixteenths <= 3 * 16, "Enter from 1/16 to 3 inches."

pub data Dimensions { length: Length, width: Width, thickness: Thickness }

pub fn Dimensions.label(self) -> Text { "{@length}” × {@width}” × {@thickness}”" }

pub type Title = Text
  where not it.is_blank() and it.char_count() <= 60, "Enter a name of up to 60 characters."

pub type Note = Text where it.char_count() <= 300, "Keep the note to 300 characters."

// A tabletop that's to be built.
pub data Top {
  title: Title,
  wood: Wood,
  size: Dimensions,
  trim: Trim = Inches { sixteenths: 4 },
  needed_by: time.Date? = none,
  note: Note = "",
}

pub table Drying | label: Str {
  kiln_dried     | "Kiln-dried"
  air_dried      | "Air-dried"
  green          | "Green"
}

// What the sawyer has painted on a log's planks, to tell them from another's.
pub type Mark = Text
  where not it.is_blank() and it.char_count() <= 20, "Enter a mark of up to 20 characters."

pub data LogDetails { mark: Mark, wood: Wood, drying: Drying = :kiln_dried, note: Note = "" }

pub type Usd = Decimal(2)
pub type Price = Usd where 0.01 <= it <= 50_000, "Enter a price from $0.01 to $50,000."

// Dollars for a board foot.
pub type Rate = Usd where 0.01 <= it <= 1_000, "Enter a rate from $0.01 to $1,000."

// A plank goes by its number within its log, which the sawyer writes on its end.
pub type PlankNumber = Int where 1 <= it <= 99, "Enter a number from 1 to 99."

pub data Plank { key number: PlankNumber, size: Dimensions, price: Price }

// Planks from one log that make a top, widest first.
pub data PlankSet { key log_id: Text, sawyer: Text, log: LogDetails, planks: List<Plank> }
