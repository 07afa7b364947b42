// How figures are written on every screen.
import locale
import time
import ../../share/inches
import ../../share/lumber { Plank, Top, Usd }
import ../../share/tally

pub fn dollars(amount: Usd) -> Text { locale.money(amount, "USD") }

pub fn in_inches(sixteenths: Int) -> Text { "{inches.written(sixteenths)}”" }

pub fn board_feet(volume: Int) -> Text {
  tenths = tally.rounded_quotient(volume * 10, tally.board_foot)
  "{tenths / 10}.{tenths % 10}"
}

// Gives "plank 6", or "planks 1, 4 and 6".
pub fn plank_numbers(planks: [Int]) -> Text {
  var numbers = planks.map(number => Text("{number}"))
  last = numbers.pop() else return "no planks"
  if numbers.is_empty() { "plank {last}" } else { "planks {numbers.join(", ")} and {last}" }
}

// Returns none unless the top would be spanned without the set's last plank, which is its
// narrowest.
pub fn spare_plank(top: Top, set: [Plank]) -> Text? {
  narrowest = try set.last()
  if tally.trimmed_width(top, set[..set.size - 1]) < top.size.width.sixteenths { return none }
  "There's a plank to spare: the top is spanned without plank {narrowest.number}."
}

pub fn day_of(moment: Moment) -> Text {
  locale.date(locale.local_date(moment) else time.date(moment))
}
