// The opened bids as a file for the town's records. Under its headings it has a row for each line,
// one for the totals and one for the risks.
import csv
import ../../share/ranges { Likely }
import ../../share/ranking { Offer }
import ../../share/tipping { Tipping }
import ../../src/awards { LastPrice }
import ./comparison { Comparison }
import ../../share/money

// `cells` has one for each line. The format `:words` keeps a spreadsheet from taking a text such as
// "3-4" for a date.
data Column {
  heading: Text,
  cells: List<Text>,
  total: Text = "",
  risk: Text = "",
  format: csv.ColumnFormat = :general,
}

pub fn bid_table(compared: Comparison, last_prices: [LastPrice?]) -> Text {
  margins = List.filled_by(compared.job.lines.size, at => compared.margins.get(at))
  columns = line_columns(compared)
    + compared.offers.flat_map(offer => bid_columns(compared, offer))
    + tipping_columns("Tips if it falls to", margins.map(margin => margin?.down))
    + tipping_columns("Tips if it rises to", margins.map(margin => margin?.up))
    + range_columns(compared.likely)
    + last_price_columns(last_prices)

  var sheet = csv.Writer.for_people(',', columns.map(column => column.format))
  sheet.write_row(columns.map(column => column.heading))
  for at in 0..compared.job.lines.size { sheet.write_row(columns.map(column => column.cells[at])) }
  sheet.write_row(columns.map(column => column.total))
  sheet.write_row(columns.map(column => column.risk))
  "\u{feff}{sheet.take_text()}"  // Excel needs this mark to read the file as UTF-8.
}

fn line_columns(compared: Comparison) -> List<Column> {
  lines = compared.job.lines
  [
    Column { heading: "Line", cells: List.filled_by(lines.size, at => "{at + 1}") },
    Column {
      heading: "Work",
      cells: lines.map(line => line.work),
      total: "Total",
      risk: "Risk",
      format: :words,
    },
    Column { heading: "Quantity", cells: lines.map(line => "{line.quantity}") },
    Column { heading: "Unit", cells: lines.map(line => line.unit), format: :words },
  ]
}

fn bid_columns(compared: Comparison, offer: Offer) -> List<Column> {
  (builder, lines) = (offer.builder, compared.job.lines)
  prices = offer.prices.map(price => price.map(given => "{given}") else "Missing")
  amounts = List.filled_by(lines.size, at => {
    offer.prices[at].map(price => "{money.amount(lines[at].quantity, price)}") else ""
  })

  [
    Column { heading: "{builder.name}: unit price", cells: prices },
    Column {
      heading: "{builder.name}: amount",
      cells: amounts,
      total: compared.total_of(builder.id).map(total => "{total}") else "Incomplete",
      risk: compared.risk_of(builder.id).map(risk => "{risk.amount}") else "",
    },
  ]
}

fn tipping_columns(heading: Str, points: [Tipping?]) -> List<Column> {
  [
    Column { heading, cells: or_blanks(points, point => "{point.quantity}") },
    Column { heading: "Cheapest then", cells: or_blanks(points, point => point.builder.name) },
  ]
}

fn range_columns(likely: [Likely]) -> List<Column> {
  ranges = likely.map(line => if line.span.kind is :lump_sum { none } else { some(line) })
  [
    Column { heading: "Kind", cells: likely.map(line => line.span.kind.label) },
    Column { heading: "Lowest likely", cells: or_blanks(ranges, range => "{range.span.lowest}") },
    Column { heading: "Highest likely", cells: or_blanks(ranges, range => "{range.span.highest}") },
    Column {
      heading: "Range",
      cells: or_blanks(ranges, range => if range.is_assumed { "Assumed" } else { "Given" }),
    },
  ]
}

fn last_price_columns(last_prices: [LastPrice?]) -> List<Column> {
  [
    Column { heading: "Last awarded", cells: or_blanks(last_prices, last => "{last.price}") },
    Column {
      heading: "Last awarded tender",
      cells: or_blanks(last_prices, last => last.title),
      format: :words,
    },
  ]
}

// A line that has no value gets a blank cell.
fn or_blanks<T>(values: [T?], write: fn(T) -> Text) -> List<Text> {
  values.map(value => if value is some(found) { write(found) } else { "" })
}
