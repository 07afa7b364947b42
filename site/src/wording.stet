// How figures are written on every screen.
import locale
import time
import ../../share/inches
import ../../share/lumber { Plank, Usd }
import ../../share/tally

pub fn dollars(amount: Usd) -> Text { locale.money(amount, "USD") }

pub fn in_inches(sixteenths: Int) -> Text { "{inches.written(sixteenths)}”" }

pub fn board_feet(volume: Int) -> Text {
  tenths = tally.rounded_quotient(volume * 10, tally.board_foot)
  "{tenths / 10}.{tenths % 10}"
}

// Gives "plank 6", or "planks 1, 4 and 6".
pub fn plank_numbers(planks: [Plank]) -> Text {
  var numbers = planks.map(plank => Text("{plank.number}"))
  last = numbers.pop() else return "no planks"
  if numbers.is_empty() { "plank {last}" } else { "planks {numbers.join(", ")} and {last}" }
}

pub fn day_of(moment: Moment) -> Text {
  locale.date(locale.local_date(moment) else time.date(moment))
}
