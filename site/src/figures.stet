// How numbers are written on every screen.
import locale
import ../../share/job { Hundredths }
import ../../share/money { Money }

pub fn dollars(amount: Money) -> Text { locale.money(amount, "USD") }

pub fn measure(quantity: Hundredths, unit: Str) -> Text { "{locale.number(quantity)} {unit}" }
