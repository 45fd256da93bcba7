// How numbers are written on every screen.
import locale
import ../../share/flags { OddPrice }
import ../../share/job { Hundredths }
import ../../share/money { Money, Price }

pub fn dollars(amount: Money) -> Text { locale.money(amount, "USD") }

pub fn measure(quantity: Hundredths, unit: Str) -> Text { "{locale.number(quantity)} {unit}" }

// How far a flagged price is from the others', as in "42% low". Nothing is a percentage of $0.00.
pub fn how_far(price: Price, odd: OddPrice) -> Text {
  if odd.usual == 0 { return "high" }
  "{locale.percent(F64((price - odd.usual).abs()) / F64(odd.usual))} {odd.flag.name}"
}

// A deadline names the reader's time zone, since a builder may be in another than the town.
pub fn with_zone(deadline: Moment) -> Text { locale.date_time(deadline, time_style: :long) }
