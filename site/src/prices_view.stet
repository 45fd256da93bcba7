// Every bid's unit prices side by side, with the odd ones flagged, and the last awarded ones.
import browser
import fields
import icons { Icon }
import locale
import ../../share/flags { OddPrice, Percent }
import ../../share/job { Job }
import ../../share/money { Money, Price }
import ../../share/ranking { Offer }
import ../../src/awards { LastPrice }
import ./comparison { Comparison }
import ./figures { dollars }
import ./job_view { LineName, PlacedLine }
import ./plain_table { PlainTable, numbers, words }

const tolerances: List<Percent> = [10, 25, 50]

// One bid's column. An incomplete bid has no total and no flags.
data BidColumn { offer: Offer, total: Money?, odd: List<OddPrice> }

// The last row has no line, and shows the totals.
data PriceRow { line: PlacedLine? }

PriceRow is fields.Fields

fn bid_columns(compared: Comparison, tolerance: Percent) -> List<BidColumn> {
  ranked = compared.ranking.map(bid => BidColumn {
    offer: Offer { builder: bid.builder, prices: bid.prices.map(price => some(price)) },
    total: bid.total,
    odd: flags.odd_prices(bid, compared.ranking, tolerance),
  })

  incomplete = compared.offers.filter(offer => not offer.is_complete())
  ranked + incomplete.map(offer => BidColumn { offer, total: none, odd: [] })
}

pub view PricesView(
  id: Text,
  compared: Comparison,
  edit tolerance: Percent,
  on.download: List<LastPrice?>,
) {
  live last_prices = Server.awards.last_prices(id)
  live bids = bid_columns(compared, @tolerance)
  live flagged = @bids.sum(bid => bid.odd.size)
  var is_printing = false

  // The tables for paper are only drawn when they're wanted, since they double the cells.
  task follow_printing {
    paper = window.match_media("print")
    @is_printing = paper.matches
    paper.on_change(change => @is_printing = change.matches)
    window.on_beforeprint(_ => @is_printing = true)
    window.on_afterprint(_ => @is_printing = paper.matches)
    await until false
  }

  <header>
    <hgroup>
      <h2>"{@flagged.with_noun("price is", "prices are")} far from the other bids"</h2>
      <p>"Each flag shows how far a price is from the middle of the other complete bids."</p>
    </hgroup>
    <div class="row actions">
      <label class="inline">
        "Flag beyond"
        <select value={edit @tolerance}>
          for percent in tolerances key percent { <option value="{percent}">"{percent}%"</option> }
        </select>
      </label>
      <button
        disabled={@last_prices is none}
        on.click={if @last_prices is some(found) { on.download(found) }}
      >
        <Icon name={icons.download}/>"Download as CSV"
      </button>
    </div>
  </header>
  <PriceTable
    job={compared.job}
    bids={@bids}
    last_prices={@last_prices}
    class="prices"
    class.on-screen={@is_printing}
  />
  if @is_printing {
    <PaperTables job={compared.job} bids={@bids} last_prices={@last_prices}/>
  }
}

// Paper can't scroll, so the lines are repeated for each few bids.
view PaperTables(job: Job, bids: List<BidColumn>, last_prices: List<LastPrice?>?) {
  live across = bids_across_paper(bids)

  for number, group in bids.chunks(@across) key number {
    first = number * @across + 1
    <div class="on-paper">
      if group.size < bids.size {
        <h3>
          if group.size == 1 { "Bid {first}" } else { "Bids {first} to {first + group.size - 1}" }
          " of {bids.size}"
        </h3>
      }
      <PriceTable job={job} bids={group} last_prices={last_prices} class="prices"/>
    </div>
  }
}

// Words can wrap, but a figure can't. Beside the lines and the last awarded prices, upright A4 has
// room for four totals as long as $9,999,999.99, or two of the very largest.
fn bids_across_paper(bids: [BidColumn]) -> Size {
  longest = bids.filter_map(bid => bid.total).map(total => dollars(total).char_count()).max() else 0
  if longest <= 13 { 4 } else if longest <= 17 { 3 } else { 2 }
}

view PriceTable(job: Job, bids: List<BidColumn>, last_prices: List<LastPrice?>?, ...div) {
  live rows = job_view.placed(job.lines).map(line => PriceRow { line }) + [PriceRow { line: none }]
  live columns = [words("work", "Work"), numbers("last", "Last awarded")]
    + List.filled_by(bids.size, at => numbers("{at}", bids[at].offer.builder.name))

  <PlainTable
    rows={@rows}
    id_of={row => row.line?.id() else "total"}
    columns={@columns}
    label="Unit prices"
    cards={false}
    ...
  >
    view cell(row, field) {
      match (row.line, field.to_int()) {
        (some(line), _) if field == "last" => if last_prices is some(found) {
          <LastPriceCell last={found[line.at]}/>
        }
        (some(line), none) => <LineName row={line} shows_estimate/>
        (some(line), some(at)) => if bids.get(at) is some(bid) {
          <PriceCell bid={bid} line={line.at}/>
        }
        (none, none) => if field == "work" { <b>"Total"</b> }
        (none, some(at)) => if bids.get(at)?.total is some(total) {
          <b>{dollars(total)}</b>
        } else {
          <span class="badge warning">"Incomplete"</span>
        }
      }
    }
  </PlainTable>
}

view LastPriceCell(last: LastPrice?) {
  if last is some(found) {
    <span class="last-price">
      "{dollars(found.price)} "
      <small class="muted">"{found.title} "</small>
      <small class="muted">{locale.moment_date(found.awarded_at)}</small>
    </span>
  } else {
    <span class="muted">"–"</span>
  }
}

view PriceCell(bid: BidColumn, line: Size) {
  if bid.offer.prices[line] is some(price) {
    <span class="price" class.muted={bid.total is none}>
      if bid.odd.first_where(odd => odd.line == line) is some(odd) {
        <FlagBadge price={price} odd={odd}/> " "
      }
      {dollars(price)}
    </span>
  } else {
    <span class="warning">"Missing"</span>
  }
}

view FlagBadge(price: Price, odd: OddPrice) {
  <span
    class="badge"
    class.danger={odd.flag is :high}
    class.primary={odd.flag is :low}
    tabindex="0"
    data-tip="The others' middle price is {dollars(odd.usual)}"
  >
    {distance(price, odd)}
  </span>
}

pub fn distance(price: Price, odd: OddPrice) -> Text {
  if odd.usual == 0 { return "high" }
  "{locale.percent(F64((price - odd.usual).abs()) / F64(odd.usual))} {odd.flag.name}"
}
