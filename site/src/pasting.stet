// Filling fields from cells that were copied in a spreadsheet. A cell that doesn't fit stays in its
// field as it was, and the form then says what's wrong with it.
import editing { Draft }
import unicode
import extra/data_table/clipboard_text
import ../../src/plan { PlannedLine }

// Takes the dollar sign and the separators from a number such as $1,250.50. Any other comma might
// be a decimal mark, so it's left for the person to settle.
pub fn plain_number(cell: Str) -> Text {
  trimmed = unicode.trim(cell)
  number = unicode.trim(trimmed.strip_prefix("$") else trimmed)
  groups = number.cut('.').0.split(',').list()
  is_grouped = 1 <= groups[0].size <= 3
    and not number.starts_with("0")
    and groups[1..].all(group => group.size == 3)
  if is_grouped and number.cut('.').1?.has(',') != true { number.replace(",", "") } else { number }
}

// Adds a line for each row, whose cells are the work, the quantity and the unit, and then perhaps
// the kind, the lowest and the highest.
pub fn add_lines(edit lines: Draft<List<PlannedLine>>, pasted: Str) {
  for cells in clipboard_text.read(pasted) {
    if cells.all(cell => cell.is_blank()) { continue }
    edit line = lines.add()
    line.id.set(Random.below(1 << 50))
    editing.enter(edit line.work, cells[0].trim())
    editing.enter(edit line.quantity, plain_number(cells.get(1) else ""))
    editing.enter(edit line.unit, (cells.get(2) else "").trim())
    if cells.get(3) is some(kind) and not unicode.trim(kind).is_empty() {
      editing.enter(edit line.kind, unicode.words(unicode.lower(kind)).join("_"))
    }

    editing.enter(edit line.lowest, plain_number(cells.get(4) else ""))
    editing.enter(edit line.highest, plain_number(cells.get(5) else ""))
  }
}

// Returns the prices if this is a column of several cells, and otherwise nothing.
pub fn price_column(pasted: Str) -> List<Text> {
  rows = clipboard_text.read(pasted)
  if rows.size < 2 or rows.any(cells => cells.size != 1) { return [] }
  rows.map(cells => plain_number(cells[0]))
}

expect plain_number(" $1,250,000.50 ") == "1250000.50"

expect plain_number("12,5") == "12,5"
  and plain_number("1.250,50") == "1.250,50"
  and plain_number("0,125") == "0,125"
