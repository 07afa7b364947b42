// What the tests in this folder share.
import ./inches { Inches }
import ./lumber { Dimensions, Plank, Price, Top }

pub fn inches(text: Str) -> Inches { Inches.read(text) else panic("that isn't a measurement") }

// This is 72” long and 1 1/2” thick, and each plank loses half an inch to trimming.
pub fn top_of(width: Str) -> Top {
  size = Dimensions { length: inches("72"), width: inches(width), thickness: inches("1 1/2") }
  Top { title: "Table", wood: :walnut, size }
}

pub fn plank_of(
  number: Int,
  width: Str,
  length: Str = "72",
  thickness: Str = "1 1/2",
  price: Price = 50,
) -> Plank {
  size = Dimensions { length: inches(length), width: inches(width), thickness: inches(thickness) }
  Plank { number, size, price }
}
