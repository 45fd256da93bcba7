// The Unit prices tab, where an officer chooses which prices are flagged, and downloads the bids.
import browser
import icons { Icon }
import ../../share/flags { Percent }
import ../../src/awards { LastPrice }
import ./comparison { Comparison }
import ./paper_tables { PaperTables }
import ./price_table { PriceTable }

const tolerances: List<Percent> = [10, 25, 50]

pub view PricesView(
  id: Text,
  compared: Comparison,
  edit tolerance: Percent,
  on.download: List<LastPrice?>,
) {
  live last_prices = Server.awards.last_prices(id)
  live bids = price_table.flagged_bids(compared, @tolerance)
  live flagged = @bids.sum(bid => bid.odd.size)
  var is_printing = false

  // The tables for paper are only drawn when they're wanted, since they double the cells.
  task follow_printing {
    paper = window.match_media("print")
    @is_printing = paper.matches
    paper.on_change(change => @is_printing = change.matches)
    window.on_beforeprint(_ => @is_printing = true)
    window.on_afterprint(_ => @is_printing = paper.matches)
    await until false
  }

  <header>
    <hgroup>
      <h2>"{@flagged.with_noun("price is", "prices are")} far from the other bids"</h2>
      <p>"Each flag shows how far a price is from the middle of the other complete bids."</p>
    </hgroup>
    <div class="row actions">
      <label class="inline">
        "Flag beyond"
        <select value={edit @tolerance}>
          for percent in tolerances key percent { <option value="{percent}">"{percent}%"</option> }
        </select>
      </label>
      <button
        disabled={@last_prices is none}
        on.click={if @last_prices is some(found) { on.download(found) }}
      >
        <Icon name={icons.download}/>"Download as CSV"
      </button>
    </div>
  </header>
  <PriceTable
    job={compared.job}
    bids={@bids}
    last_prices={@last_prices}
    class="prices"
    class.on-screen={@is_printing}
  />
  if @is_printing {
    <PaperTables job={compared.job} bids={@bids} last_prices={@last_prices}/>
  }
}
