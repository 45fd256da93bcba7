// How numbers are written on every screen.
import locale
import ../../share/job { Hundredths }

pub fn measure(quantity: Hundredths, unit: Str) -> Text { "{locale.number(quantity)} {unit}" }
