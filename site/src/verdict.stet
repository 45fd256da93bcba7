// The answer to the officer's question, in a headline and a sentence.
import icons { Icon }
import locale
import ../../share/flags { Percent }
import ../../share/job { largest_quantity }
import ../../share/ranking { Ranked }
import ./figures
import ./prices_view
import ./margins { Margin }

data Finding { headline: Text, detail: Text, is_fragile: Bool = true }

fn finding(ranking: [Ranked], weakest: Margin?) -> Finding {
  first = ranking.first() else return Finding {
    headline: "No bid is complete",
    detail: "A bid with a missing price is never ranked, so there's nothing to compare.",
  }

  leader = first.builder.name
  if ranking.size == 1 {
    return Finding {
      headline: "{leader} has the only complete bid",
      detail: "There's nothing to compare its prices with.",
    }
  }

  tied = ranking.filter(bid => bid.total == first.total).map(bid => bid.builder.name)
  if tied.size > 1 {
    return Finding {
      headline: "{locale.list(tied)} are tied for cheapest",
      detail: "The tipping points are measured from {leader}'s bid.",
    }
  }

  // Every line can double within this limit, so only a larger change than that has to mention it.
  up_to_limit = "up to {locale.number(largest_quantity)}"
  (some(margin), some(point)) = (weakest, weakest?.nearest()) else return Finding {
    headline: "{leader} stays cheapest, whichever one line changes",
    detail: "No single quantity {up_to_limit} would make another bid cheaper.",
    is_fragile: false,
  }

  caveat = if point.quantity > margin.row.line.quantity * 2 {
    ", at any quantity {up_to_limit}"
  } else {
    ""
  }

  Finding {
    headline: "{leader} is cheapest, but not with {margin.describe(point)} “{margin.row.line.work}”",
    detail: "At {figures.measure(point.quantity, margin.row.line.unit)} instead of {margin.row.estimate()}, {point.builder.name} would be cheapest. No other line takes a smaller change{caveat}.",
    is_fragile: margin.is_likely(point),
  }
}

// A long job may have many flags, and the rest are on their own tab.
const flags_to_name = 3

// Names the cheapest bid's flagged prices, since those are how a loaded bid shows.
fn flags_sentence(ranking: [Ranked], lines: [Margin], tolerance: Percent) -> Text? {
  leader = try ranking.first()
  odd = flags.odd_prices(leader, ranking, tolerance)
  if odd.is_empty() { return none }
  var named = odd[..min(odd.size, flags_to_name)].map(price => {
    "{prices_view.distance(leader.prices[price.line], price)} on “{lines[price.line].row.line.work}”"
  })

  if odd.size > named.size { named.push("flagged on {odd.size - named.size} more") }
  "Against the other bids, {leader.builder.name} is {locale.list(named)}."
}

pub view Verdict(ranking: List<Ranked>, lines: List<Margin>, tolerance: Percent, children: view()) {
  live found = finding(ranking, margins.weakest(lines))

  <div class="panel verdict" class.caution={@found.is_fragile}>
    <Icon name={icons.scale}/>
    <div>
      <h2>{@found.headline}</h2>
      <p>{@found.detail}</p>
      if flags_sentence(ranking, lines, tolerance) is some(sentence) { <p>{sentence}</p> }
    </div>
    children()
  </div>
}
