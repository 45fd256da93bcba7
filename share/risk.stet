// What the town stands to lose by choosing each bid, if the quantities stay in their ranges.
import ./job { Quantity, max_lines }
import ./money { Money, cost }
import ./ranking { Ranked }
import ./scenario
import ./spans { Span, are_inside }

pub data Risk { builder_id: Text, amount: Money, is_safest: Bool }

// Returns a risk for each ranked bid in order, or nothing if there aren't two to compare.
pub fn of_each(spans: [Span], ranking: [Ranked]) -> List<Risk> {
  require spans.size <= max_lines
  require every bid in ranking { bid.prices.size == spans.size }
  claim result.size == if ranking.size < 2 { 0 } else { ranking.size }
  claim every at in 0..result.size {
    result[at].builder_id == ranking[at].builder.id
      and is_risk(result[at].amount, spans, ranking, at)
  }

  claim every risk in result {
    risk.is_safest == every other in result { risk.amount <= other.amount }
  }

  if ranking.size < 2 { return [] }
  amounts = List.filled_by(ranking.size, at => of_bid(spans, ranking, at))
  least = amounts.min() else panic("there are two bids")
  List.filled_by(ranking.size, at => Risk {
    builder_id: ranking[at].builder.id,
    amount: amounts[at],
    is_safest: amounts[at] == least,
  })
}

fn of_bid(spans: [Span], ranking: [Ranked], at: Size) -> Money {
  require at < ranking.size and ranking.size > 1 and spans.size <= max_lines
  require every bid in ranking { bid.prices.size == spans.size }
  claim is_risk(result, spans, ranking, at)

  worst = scenario.worst_case(spans, ranking, at) else panic("there's a rival")
  max(-worst.lead, 0)
}

// No quantities in the ranges make the bid cost more above another than its risk, and some reach
// any risk above nothing.
spec fn is_risk(risk: Money, spans: [Span], ranking: [Ranked], at: Int) -> Bool {
  require 0 <= at < ranking.size
  require every bid in ranking { bid.prices.size == spans.size }

  is_never_passed = every other in 0..ranking.size, real: List<Quantity> {
    if are_inside(real, spans) {
      cost(real, ranking[at].prices) - cost(real, ranking[other].prices) <= risk.units
    }
  }

  is_reached = any other in 0..ranking.size, real: List<Quantity> {
    are_inside(real, spans)
      and cost(real, ranking[at].prices) - cost(real, ranking[other].prices) == risk.units
  }

  risk >= 0 and is_never_passed and (risk == 0 or is_reached)
}
