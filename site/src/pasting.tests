test "a price in a spreadsheet's accounting format is read" {
  expect plain_number(" $ 1,250.00 ") == "1250.00"
}

test "a decimal comma with no digit before it isn't taken for a separator" {
  expect plain_number(",125") == ",125"
}

test "every amount is read back from the ways that a spreadsheet writes it" (
  whole: u32,
  has_cents: Bool,
) {
  cents = if has_cents { ".05" } else { "" }
  digits = each("{whole}", Int(whole).with_commas())
  expect plain_number("{each("", "$", " $ ", "$\u{a0}")}{digits}{cents} ") == "{whole}{cents}"
}

table Symbol | text: Str {
  zero       | "0"
  seven      | "7"
  group      | "125"
  comma      | ","
  point      | "."
}

type Symbols = List<Symbol> where it.size <= 6

test "a comma is only dropped where the number's own separator would be" (symbols: Symbols) {
  cell = symbols.map(symbol => symbol.text).join("")
  read = plain_number(cell)
  if read == cell { return }
  (whole, fraction) = read.cut('.')
  expect whole.to_int()?.with_commas() == cell.cut('.').0 and fraction == cell.cut('.').1
}
