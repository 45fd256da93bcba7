// Filling fields from cells that were copied in a spreadsheet. A cell that doesn't fit stays in its
// field as it was, and the form then says what's wrong with it.
import browser
import editing { Draft }
import unicode
import extra/data_table/clipboard_text
import ../../share/line_breaks { on_one_line }
import ../../src/plan { PlannedLine }
import ./line_ids

// Takes the dollar sign and the separators from a number such as $1,250.50. Any other comma might
// be a decimal mark, so it's left for the person to settle.
pub fn plain_number(cell: Str) -> Text {
  trimmed = unicode.trim(cell)
  number = unicode.trim(trimmed.strip_prefix("$") else trimmed)
  groups = number.cut('.').0.split(',').list()
  is_grouped = 1 <= groups[0].size <= 3
    and not number.starts_with("0")
    and groups[1..].all(group => group.size == 3)
  if is_grouped and number.cut('.').1?.has(',') != true { number.replace(",", "") } else { number }
}

// `locale.decimal_mark` goes by the page's language, which is always English.
fn has_decimal_comma() -> Bool {
  (NumberFormat(navigator.language) catch _ { return false }).format(1.5).has(',')
}

// The text that a field is to read, and what it shows if that's different.
pub data NumberCell { text: Text, shown: Text? = none }

// Where a comma is the decimal mark, a number with one comma and no point or dollar sign is taken
// as if it had been typed. So 12,5 is twelve and a half, and 12,500 is refused for its three
// decimals.
pub fn number_cell(cell: Str) -> NumberCell {
  typed = unicode.trim(cell)
  is_lone =
    typed.bytes.count(byte => byte == ',') == 1 and not typed.has('.') and not typed.has('$')
  if not is_lone or not has_decimal_comma() { return NumberCell { text: plain_number(cell) } }
  NumberCell { text: typed.replace(",", "."), shown: typed }
}

// Adds a line for each row, whose cells are the work, the quantity and the unit, and then perhaps
// the kind, the lowest and the highest.
pub fn add_lines(edit lines: Draft<List<PlannedLine>>, pasted: Str) {
  for cells in clipboard_text.read(pasted) {
    if cells.all(cell => cell.is_blank()) { continue }
    (quantity, lowest, highest) = (number_at(cells, 1), number_at(cells, 4), number_at(cells, 5))
    edit line = lines.add()
    line.id.set(line_ids.fresh())
    editing.enter(edit line.work, on_one_line(cells[0].trim()))
    editing.enter(edit line.quantity, quantity.text, shown: quantity.shown)
    editing.enter(edit line.unit, on_one_line((cells.get(2) else "").trim()))
    if cells.get(3) is some(kind) and not unicode.trim(kind).is_empty() {
      editing.enter(edit line.kind, unicode.words(unicode.lower(kind)).join("_"))
    }

    editing.enter(edit line.lowest, lowest.text, shown: lowest.shown)
    editing.enter(edit line.highest, highest.text, shown: highest.shown)
  }
}

fn number_at(cells: [Text], at: Size) -> NumberCell { number_cell(cells.get(at) else "") }

// Returns the prices if this is a column of several cells, and otherwise nothing.
pub fn price_column(pasted: Str) -> List<NumberCell> {
  rows = clipboard_text.read(pasted)
  if rows.size < 2 or rows.any(cells => cells.size != 1) { return [] }
  rows.map(cells => number_cell(cells[0]))
}

expect plain_number(" $1,250,000.50 ") == "1250000.50"

expect plain_number("12,5") == "12,5"
  and plain_number("1.250,50") == "1.250,50"
  and plain_number("0,125") == "0,125"
