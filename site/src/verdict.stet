// The answer to the officer's question, in a headline and a few sentences.
import icons { Icon }
import locale
import ../../share/flags { Percent }
import ../../share/job { Quantity }
import ../../share/ranges { Likely }
import ../../share/risk
import ../../share/scenario { WorstCase }
import ./comparison { Comparison }
import ./figures { dollars, measure }

data Finding { headline: Text, details: List<Text>, is_fragile: Bool = true }

// `loss` is the cheapest bid's worst case, or none if its risk is nothing.
fn finding(compared: Comparison, loss: WorstCase?) -> Finding {
  ranking = compared.ranking
  first = ranking.first() else return Finding {
    headline: "No bid is complete",
    details: ["A bid with a missing price is never ranked, so there's nothing to compare."],
  }

  leader = first.builder.name
  if not compared.has_rivals() {
    return Finding {
      headline: "{leader} has the only complete bid",
      details: ["There's nothing to compare its prices with."],
    }
  }

  var details = List<Text>(), headline = "{leader} stays cheapest"
  tied = ranking.filter(bid => bid.total == first.total).map(bid => bid.builder.name)
  if loss is some(worst) {
    danger = "could cost {dollars(-worst.lead)} more than {ranking[worst.rival].builder.name}"
    headline = "{leader} is cheapest, but {danger}"
    if tied.size > 1 { details.push("It {danger}.") }
    details.push(causes_sentence(compared, worst))
  } else {
    details.push("No bid is cheaper anywhere in the ranges.")
  }

  details.push(assumed_sentence(compared.likely))
  if tied.size == 1 {
    return Finding { headline, details, is_fragile: loss is not none }
  }

  Finding {
    headline: "{locale.list(tied)} are tied for cheapest",
    details: ["The tipping points and this summary are measured from {leader}'s bid."] + details,
  }
}

fn causes_sentence(compared: Comparison, worst: WorstCase) -> Text {
  (leader, rival) = (compared.ranking[0], compared.ranking[worst.rival])
  causes = risk.main_causes(compared.spans(), worst.real, leader, rival)
  named = causes.map(cause => {
    line = compared.job.lines[cause.line]
    "“{line.work}” at {measure(cause.quantity, line.unit)} ({dollars(cause.adds)})"
  })

  subject = if named.size == 1 { "change that adds most is" } else { "changes that add most are" }
  "The {subject} {locale.list(named)}."
}

fn assumed_sentence(likely: [Likely]) -> Text {
  count = likely.count(line => line.is_assumed)
  if count == 0 { return "No range is assumed." }
  "{count.with_noun("range is", "ranges are")} assumed."
}

// A long job may have many flags, and the rest are on their own tab.
const flags_to_name = 3

// Names the cheapest bid's flagged prices, since those are how a loaded bid shows.
fn flags_sentence(compared: Comparison, tolerance: Percent) -> Text? {
  leader = try compared.ranking.first()
  odd = flags.odd_prices(leader, compared.ranking, tolerance)
  if odd.is_empty() { return none }
  var named = odd[..min(odd.size, flags_to_name)].map(price => {
    work = compared.job.lines[price.line].work
    "{figures.how_far(leader.prices[price.line], price)} on “{work}”"
  })

  if odd.size > named.size { named.push("flagged on {odd.size - named.size} more") }
  "Against the other bids, {leader.builder.name} is {locale.list(named)}."
}

pub view Verdict(
  compared: Comparison,
  tolerance: Percent,
  on.try_out: List<Quantity>,
  children: view(),
) {
  live loss = worst_loss(compared)
  live found = finding(compared, @loss)

  <div class="panel verdict" class.caution={@found.is_fragile}>
    <Icon name={icons.scale}/>
    <div>
      <h2>{@found.headline}</h2>
      for i, detail in @found.details key i { <p>{detail}</p> }
      if flags_sentence(compared, tolerance) is some(sentence) { <p>{sentence}</p> }
    </div>
    <span class="row">
      if @loss is some(worst) {
        <button on.click={on.try_out(worst.real)}>"Try this worst case"</button>
      }
      children()
    </span>
  </div>
}

fn worst_loss(compared: Comparison) -> WorstCase? {
  if not compared.has_rivals() { return none }
  worst = try scenario.worst_case(compared.spans(), compared.ranking, 0)
  if worst.lead < 0 { worst } else { none }
}
