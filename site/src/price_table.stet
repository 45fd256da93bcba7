// The bids' unit prices side by side, with the odd ones flagged, and the last awarded ones.
import fields
import locale
import extra/data_table
import ../../share/flags { OddPrice, Percent }
import ../../share/job { Job }
import ../../share/money { Money, Price }
import ../../share/ranking { Offer }
import ../../src/awards { LastPrice }
import ./comparison { Comparison }
import ./figures { dollars }
import ./job_view { LineName, PlacedLine }
import ./plain_table { PlainTable, numbers, words }

// An incomplete bid has no total and no flags.
pub data FlaggedBid { offer: Offer, total: Money?, odd: List<OddPrice> }

// Returns the ranked bids, and then the incomplete ones.
pub fn flagged_bids(compared: Comparison, tolerance: Percent) -> List<FlaggedBid> {
  ranked = compared.ranking.map(bid => FlaggedBid {
    offer: Offer { builder: bid.builder, prices: bid.prices.map(price => some(price)) },
    total: bid.total,
    odd: flags.odd_prices(bid, compared.ranking, tolerance),
  })

  incomplete = compared.offers.filter(offer => not offer.is_complete())
  ranked + incomplete.map(offer => FlaggedBid { offer, total: none, odd: [] })
}

// The last row has no line, and shows the totals.
data PriceRow { line: PlacedLine? }

PriceRow is fields.Fields

type PriceColumn = work | last_awarded | bid(FlaggedBid)

fn PriceColumn.heading(self) -> data_table.Column {
  match self {
    :work => words("work", "Work")
    :last_awarded => numbers("last_awarded", "Last awarded")
    :bid(bid) => numbers(bid.offer.builder.id, bid.offer.builder.name)
  }
}

// `last_prices` is none until they've come.
pub view PriceTable(job: Job, bids: List<FlaggedBid>, last_prices: List<LastPrice?>?, ...div) {
  live rows = job_view.placed(job.lines).map(line => PriceRow { line }) + [PriceRow { line: none }]
  live columns = [PriceColumn.work, :last_awarded] + bids.map(bid => PriceColumn.bid(bid))
  live by_field = Map.of(@columns, column => (column.heading().field, column))

  <PlainTable
    rows={@rows}
    id_of={row => row.line?.id() else "total"}
    columns={@columns.map(column => column.heading())}
    label="Unit prices"
    cards={false}
    ...
  >
    view cell(row, field) {
      column = @by_field.get(field) else return
      match (row.line, column) {
        (some(line), :work) => <LineName row={line} shows_estimate/>
        (some(line), :last_awarded) => if last_prices is some(found) {
          <LastPriceCell last={found[line.at]}/>
        }
        (some(line), :bid(bid)) => <PriceCell bid={bid} line={line.at}/>
        (none, :work) => <b>"Total"</b>
        (none, :last_awarded) => {}
        (none, :bid(bid)) => if bid.total is some(total) {
          <b>{dollars(total)}</b>
        } else {
          <span class="badge warning">"Incomplete"</span>
        }
      }
    }
  </PlainTable>
}

view LastPriceCell(last: LastPrice?) {
  if last is some(found) {
    <span class="last-price">
      "{dollars(found.price)} "
      <small class="muted">"{found.title} "</small>
      <small class="muted">{locale.moment_date(found.awarded_at)}</small>
    </span>
  } else {
    <span class="muted">"–"</span>
  }
}

view PriceCell(bid: FlaggedBid, line: Size) {
  if bid.offer.prices[line] is some(price) {
    <span class="price" class.muted={bid.total is none}>
      if bid.odd.first_where(odd => odd.line == line) is some(odd) {
        <FlagBadge price={price} odd={odd}/> " "
      }
      {dollars(price)}
    </span>
  } else {
    <span class="warning">"Missing"</span>
  }
}

view FlagBadge(price: Price, odd: OddPrice) {
  <span
    class="badge"
    class.danger={odd.flag is :high}
    class.primary={odd.flag is :low}
    tabindex="0"
    data-tip="The others' middle price is {dollars(odd.usual)}"
  >
    {figures.how_far(price, odd)}
  </span>
}
