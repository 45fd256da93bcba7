// What the town stands to lose by choosing each bid, if the quantities stay in their ranges.
import ./job { Quantity, max_lines }
import ./money { Money, amount, cost }
import ./ranking { Ranked }
import ./scenario
import ./spans { Span, are_inside }

pub data Risk { builder_id: Text, amount: Money, is_safest: Bool }

// Returns a risk for each ranked bid in order, or nothing if there aren't two to compare.
pub fn of_each(spans: [Span], ranking: [Ranked]) -> List<Risk> {
  require spans.size <= max_lines
  require every bid in ranking { bid.prices.size == spans.size }
  claim result.size == if ranking.size < 2 { 0 } else { ranking.size }
  claim every at in 0..result.size {
    result[at].builder_id == ranking[at].builder.id
      and is_risk(result[at].amount, spans, ranking, at)
  }

  claim every risk in result {
    risk.is_safest == every other in result { risk.amount <= other.amount }
  }

  if ranking.size < 2 { return [] }
  amounts = List.filled_by(ranking.size, at => of_bid(spans, ranking, at))
  least = amounts.min() else panic("there are two bids")
  List.filled_by(ranking.size, at => Risk {
    builder_id: ranking[at].builder.id,
    amount: amounts[at],
    is_safest: amounts[at] == least,
  })
}

fn of_bid(spans: [Span], ranking: [Ranked], at: Size) -> Money {
  require at < ranking.size and ranking.size > 1 and spans.size <= max_lines
  require every bid in ranking { bid.prices.size == spans.size }
  claim is_risk(result, spans, ranking, at)

  worst = scenario.worst_case(spans, ranking, at) else panic("there's a rival")
  max(-worst.lead, 0)
}

// No quantities in the ranges make the bid cost more above another than its risk, and some reach
// any risk above nothing.
spec fn is_risk(risk: Money, spans: [Span], ranking: [Ranked], at: Int) -> Bool {
  require 0 <= at < ranking.size
  require every bid in ranking { bid.prices.size == spans.size }

  is_never_passed = every other in 0..ranking.size, real: List<Quantity> {
    if are_inside(real, spans) {
      cost(real, ranking[at].prices) - cost(real, ranking[other].prices) <= risk.units
    }
  }

  is_reached = any other in 0..ranking.size, real: List<Quantity> {
    are_inside(real, spans)
      and cost(real, ranking[at].prices) - cost(real, ranking[other].prices) == risk.units
  }

  risk >= 0 and is_never_passed and (risk == 0 or is_reached)
}

// A line whose change from its estimate to `quantity` adds to what a bid costs above its rival.
pub data Cause { line: Size, quantity: Quantity, adds: Money }

const causes_to_name = 3

// Returns the lines that add most at those real quantities.
pub fn main_causes(spans: [Span], real: [Quantity], bid: Ranked, rival: Ranked) -> List<Cause> {
  require bid.prices.size == rival.prices.size == real.size == spans.size
  claim result.size <= 3
  claim every cause in result {
    cause.line < real.size
      and cause.quantity == real[cause.line]
      and cause.adds > 0
      and cause.adds.units == added_by(cause.line, spans, real, bid, rival)
  }

  claim every i in 0..result.size, j in i + 1..result.size {
    result[i].is_ahead_of(result[j].line, result[j].adds.units)
  }

  // A line that adds anything is only left out for three that come ahead of it.
  claim every line in 0..real.size {
    adds = added_by(line, spans, real, bid, rival)
    if adds > 0 and every cause in result { cause.line != line } {
      result.size == 3 and every cause in result { cause.is_ahead_of(line, adds) }
    }
  }

  var found = List<Cause>()
  for line, quantity in real {
    invariant every cause in found { cause.line < line }
    invariant found.all_distinct(cause => cause.line)
    invariant every earlier in 0..line {
      if added_by(earlier, spans, real, bid, rival) > 0 {
        any cause in found { cause.line == earlier }
      }
    }

    (ours, theirs) = (bid.prices[line], rival.prices[line])
    adds = scenario.line_lead(spans[line].estimate, ours, theirs)
      - scenario.line_lead(quantity, ours, theirs)
    if adds > 0 { found.push(Cause { line, quantity, adds }) }
  }

  found.sort_by(cause => (-cause.adds, cause.line))
  found.truncate(causes_to_name)
  found
}

spec fn Cause.is_ahead_of(self, line: Int, adds: Int) -> Bool {
  @adds.units > adds or (@adds.units == adds and @line < line)
}

spec fn added_by(line: Int, spans: [Span], real: [Quantity], bid: Ranked, rival: Ranked) -> Int {
  require bid.prices.size == rival.prices.size == real.size == spans.size and 0 <= line < real.size

  (ours, theirs, estimate) = (bid.prices[line], rival.prices[line], spans[line].estimate)
  (amount(real[line], ours).units - amount(estimate, ours).units)
    - (amount(real[line], theirs).units - amount(estimate, theirs).units)
}
