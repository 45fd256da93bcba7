// How numbers are written on every screen.
import locale
import ../../share/job { Hundredths }
import ../../share/money { Money }

pub fn dollars(amount: Money) -> Text { locale.money(amount, "USD") }

pub fn measure(quantity: Hundredths, unit: Str) -> Text { "{locale.number(quantity)} {unit}" }

// A deadline names the reader's time zone, since a builder may be in another than the town.
pub fn with_zone(deadline: Moment) -> Text { locale.date_time(deadline, time_style: :long) }
