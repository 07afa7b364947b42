// The tops and lumber that the tests share.
import ../share/inches { inches }
import ../share/lumber { Dimensions, LogDetails, Top }

pub fn sized(length: Str, width: Str, thickness: Str) -> Dimensions {
  Dimensions { length: inches(length), width: inches(width), thickness: inches(thickness) }
}

// Its trim is the usual 1/4”, so each plank loses half an inch.
pub fn farm_table() -> Top {
  Top { title: "Farm table", wood: :walnut, size: sized("72", "36", "1 1/2") }
}

pub fn walnut(mark: Str) -> LogDetails { LogDetails { mark, wood: :walnut } }
