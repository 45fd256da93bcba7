// The unit prices as they're printed. Paper can't scroll, so the lines are repeated for each few
// bids.
import ../../share/job { Job }
import ../../src/awards { LastPrice }
import ./figures { dollars }
import ./price_table { FlaggedBid, PriceTable }

pub view PaperTables(job: Job, bids: List<FlaggedBid>, last_prices: List<LastPrice?>?) {
  live across = bids_across_paper(bids)

  for number, group in bids.chunks(@across) key number {
    first = number * @across + 1
    <div class="on-paper">
      if group.size < bids.size {
        <h3>
          if group.size == 1 { "Bid {first}" } else { "Bids {first} to {first + group.size - 1}" }
          " of {bids.size}"
        </h3>
      }
      <PriceTable job={job} bids={group} last_prices={last_prices} class="prices"/>
    </div>
  }
}

// Words can wrap, but a figure can't. Beside the lines and the last awarded prices, upright A4 has
// room for this many totals that are written as long as these, or for two of the very largest.
const longest_of_four = "$9,999,999.99"
const longest_of_three = "$9,999,999,999.99"

fn bids_across_paper(bids: [FlaggedBid]) -> Size {
  totals = bids.filter_map(bid => bid.total).map(total => dollars(total))
  if totals.all(total => total.char_count() <= longest_of_four.char_count()) { return 4 }
  if totals.all(total => total.char_count() <= longest_of_three.char_count()) { return 3 }
  2
}
