// The opened bids as a file for the town's records.
import csv
import ../../share/money { Price }
import ../../share/ranges { Likely }
import ../../share/tipping { Tipping }
import ../../src/awards { LastPrice }
import ./comparison { Comparison }
import ./job_view { PlacedLine }
import ./own_bid

// There's a row for each line, one for the totals and one for the risks, and two columns for each
// bid.
pub fn bid_table(compared: Comparison, last_prices: [LastPrice?]) -> Text {
  (job, offers) = (compared.job, compared.offers)
  names =
    offers.flat_map(offer => ["{offer.builder.name}: unit price", "{offer.builder.name}: amount"])
  headings: List<Text> = ["Line", "Work", "Quantity", "Unit"]
    + names
    + ["Tips if it falls to", "Cheapest then", "Tips if it rises to", "Cheapest then"]
    + ["Kind", "Lowest likely", "Highest likely", "Range"]
    + ["Last awarded", "Last awarded tender"]

  // A spreadsheet would otherwise take a title such as "3-4" for a date.
  var formats = List.filled(headings.size, csv.ColumnFormat.general)
  for at in [1, 3, headings.size - 1] { formats[at] = :words }
  var sheet = csv.Writer.for_people(',', formats)
  sheet.write_row(headings)

  for row in job_view.placed(job.lines) {
    described = ["{row.at + 1}", row.line.work, "{row.line.quantity}", row.line.unit]
    prices = offers.flat_map(offer => price_cells(row, offer.prices[row.at]))
    margin = compared.margins.get(row.at)
    sheet.write_row(
      described
        + prices
        + tipping_cells(margin?.down)
        + tipping_cells(margin?.up)
        + range_cells(compared.likely[row.at])
        + last_price_cells(last_prices[row.at])
    )
  }

  totals = offers.flat_map(offer => [
    "",
    own_bid.total_of(job, offer.prices).map(total => "{total}") else "Incomplete",
  ])
  at_risk = offers.flat_map(offer => [
    "",
    compared.risk_of(offer.builder.id).map(it => "{it.amount}") else "",
  ])
  blanks = List.filled(10, Text(""))
  sheet.write_row(["", "Total", "", ""] + totals + blanks)
  sheet.write_row(["", "Risk", "", ""] + at_risk + blanks)
  "\u{feff}{sheet.take_text()}"  // Excel needs this mark to read the file as UTF-8.
}

fn price_cells(row: PlacedLine, price: Price?) -> List<Text> {
  given = price else return ["Missing", ""]
  ["{given}", "{money.amount(row.line.quantity, given)}"]
}

fn tipping_cells(point: Tipping?) -> List<Text> {
  found = point else return ["", ""]
  ["{found.quantity}", found.builder.name]
}

fn range_cells(likely: Likely) -> List<Text> {
  span = likely.span
  if span.kind is :lump_sum { return [span.kind.label, "", "", ""] }
  [
    span.kind.label,
    "{span.lowest}",
    "{span.highest}",
    if likely.is_assumed { "Assumed" } else { "Given" },
  ]
}

fn last_price_cells(last: LastPrice?) -> List<Text> {
  found = last else return ["", ""]
  ["{found.price}", found.title]
}
