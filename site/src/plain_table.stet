import fields
import extra/data_table { Column, Query }

// A table that shows all of its rows, in the order that they're given. Every row is drawn, so that
// a form has all of its fields and a printout has every line.
pub view PlainTable<T: fields.Fields + Owned + Copy>(
  rows: List<T>,
  id_of: fn(T) -> Text,
  columns: List<Column>,
  label: Str,
  cell: view(T, Text),
  cards: Bool = true,
  ...div,
) {
  live one_page = Query { page_size: max(rows.size, 1) }
  live table = data_table.table(rows, id_of, columns, @one_page)

  <div ...>
    <data_table.Table
      table={@table}
      label={label}
      cards={cards}
      class.pin-first={not cards and columns.size > 2}
    >
      view body() {
        for index, row in @table.page key row.id {
          <data_table.TableRow table={@table} index={index} row={row} cell={cell}/>
        }
      }
    </data_table.Table>
  </div>
}

// A column of words, whose cells the caller draws.
pub fn words(field: Str, label: Str) -> Column {
  data_table.column(field, label, cell_class: "wrap", has_data: false)
}

// The same for numbers.
pub fn numbers(field: Str, label: Str) -> Column {
  data_table.column(field, label, numeric: true, has_data: false)
}
