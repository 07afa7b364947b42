// How figures are written on every screen.
import locale
import time
import ../../share/inches
import ../../share/lumber { Usd }
import ../../share/tally

pub fn dollars(amount: Usd) -> Text { locale.money(amount, "USD") }

pub fn in_inches(sixteenths: Int) -> Text { "{inches.written(sixteenths)}”" }

pub fn board_feet(volume: Int) -> Text {
  tenths = tally.rounded_quotient(volume * 10, tally.board_foot)
  "{tenths / 10}.{tenths % 10}"
}

pub fn day_of(moment: Moment) -> Text {
  locale.date(locale.local_date(moment) else time.date(moment))
}
