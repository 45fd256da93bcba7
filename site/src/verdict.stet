// The answer to the officer's question, in a headline and a few sentences.
import icons { Icon }
import locale
import ../../share/flags { Percent }
import ../../share/job { Job, Quantity }
import ../../share/ranges { Likely }
import ../../share/ranking { Ranked }
import ../../share/risk
import ../../share/scenario { WorstCase }
import ./figures { dollars, measure }
import ./prices_view

data Finding { headline: Text, details: List<Text>, is_fragile: Bool = true }

// `loss` is the cheapest bid's worst case, or none if its risk is nothing.
fn finding(job: Job, likely: [Likely], ranking: [Ranked], loss: WorstCase?) -> Finding {
  first = ranking.first() else return Finding {
    headline: "No bid is complete",
    details: ["A bid with a missing price is never ranked, so there's nothing to compare."],
  }

  leader = first.builder.name
  if ranking.size == 1 {
    return Finding {
      headline: "{leader} has the only complete bid",
      details: ["There's nothing to compare its prices with."],
    }
  }

  var details = List<Text>(), headline = "{leader} stays cheapest"
  tied = ranking.filter(bid => bid.total == first.total).map(bid => bid.builder.name)
  if loss is some(worst) {
    danger = "could cost {dollars(-worst.lead)} more than {ranking[worst.rival].builder.name}"
    headline = "{leader} is cheapest, but {danger}"
    if tied.size > 1 { details.push("It {danger}.") }
    details.push(causes_sentence(job, likely, ranking, worst))
  } else {
    details.push("No bid is cheaper anywhere in the ranges.")
  }

  details.push(assumed_sentence(likely))
  if tied.size == 1 {
    return Finding { headline, details, is_fragile: loss is not none }
  }

  Finding {
    headline: "{locale.list(tied)} are tied for cheapest",
    details: ["The tipping points and this summary are measured from {leader}'s bid."] + details,
  }
}

fn causes_sentence(job: Job, likely: [Likely], ranking: [Ranked], worst: WorstCase) -> Text {
  causes =
    risk.main_causes(likely.map(line => line.span), worst.real, ranking[0], ranking[worst.rival])
  named = causes.map(cause => {
    line = job.lines[cause.line]
    "“{line.work}” at {measure(cause.quantity, line.unit)} ({dollars(cause.adds)})"
  })

  subject = if named.size == 1 { "change that adds most is" } else { "changes that add most are" }
  "The {subject} {locale.list(named)}."
}

fn assumed_sentence(likely: [Likely]) -> Text {
  count = likely.count(line => line.is_assumed)
  if count == 0 { return "No range is assumed." }
  "{count.with_noun("range is", "ranges are")} assumed."
}

// A long job may have many flags, and the rest are on their own tab.
const flags_to_name = 3

// Names the cheapest bid's flagged prices, since those are how a loaded bid shows.
fn flags_sentence(job: Job, ranking: [Ranked], tolerance: Percent) -> Text? {
  leader = try ranking.first()
  odd = flags.odd_prices(leader, ranking, tolerance)
  if odd.is_empty() { return none }
  var named = odd[..min(odd.size, flags_to_name)].map(price => {
    "{prices_view.distance(leader.prices[price.line], price)} on “{job.lines[price.line].work}”"
  })

  if odd.size > named.size { named.push("flagged on {odd.size - named.size} more") }
  "Against the other bids, {leader.builder.name} is {locale.list(named)}."
}

pub view Verdict(
  job: Job,
  likely: List<Likely>,
  ranking: List<Ranked>,
  tolerance: Percent,
  on.try_out: List<Quantity>,
  children: view(),
) {
  live loss = worst_loss(likely, ranking)
  live found = finding(job, likely, ranking, @loss)

  <div class="panel verdict" class.caution={@found.is_fragile}>
    <Icon name={icons.scale}/>
    <div>
      <h2>{@found.headline}</h2>
      for i, detail in @found.details key i { <p>{detail}</p> }
      if flags_sentence(job, ranking, tolerance) is some(sentence) { <p>{sentence}</p> }
    </div>
    <span class="row">
      if @loss is some(worst) {
        <button on.click={on.try_out(worst.real)}>"Try this worst case"</button>
      }
      children()
    </span>
  </div>
}

fn worst_loss(likely: [Likely], ranking: [Ranked]) -> WorstCase? {
  if ranking.is_empty() { return none }
  worst = try scenario.worst_case(likely.map(line => line.span), ranking, 0)
  if worst.lead < 0 { worst } else { none }
}
