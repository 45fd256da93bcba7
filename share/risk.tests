import ./job { Hundredths, Kind }
import ./money { Price }
import ./ranking { Offer, offer }
import ./spans { line_of }

fn risks(spans: [Span], offers: [Offer]) -> List<Risk> {
  of_each(spans, ranking.rank(spans.map(span => span.estimate), offers))
}

// Each of the two lines may be from 8 to 12.
fn described(offers: [Offer]) -> List<Text> {
  risks(List.filled(2, spans.within(line_of(10), 20)), offers)
    .map(risk => "{risk.builder_id} {risk.amount}{if risk.is_safest { " safest" } else { "" }}")
}

test "a risk is never below nothing, and equal risks share the mark" {
  expect described([offer("a", [1, 1]), offer("b", [2, 2])]) == ["a 0.00 safest", "b 24.00"]
  expect described([offer("a", [1, 2]), offer("b", [2, 1]), offer("c", [2, 2])])
    == ["a 4.00 safest", "b 4.00 safest", "c 12.00"]
}

test "it takes two complete bids to have a risk" {
  expect described([offer("a", [1, 1]), offer("b", [0, none])]).is_empty()
  expect described([]).is_empty()
}

test "the three lines that add most are named, and a tie goes to the earlier line" {
  lines = List.filled(5, spans.within(line_of(10), 20))
  ranked =
    ranking.rank([10, 10, 10, 10, 10], [offer("a", [5, 5, 5, 5, 5]), offer("b", [5, 6, 4, 6, 8])])
  expect main_causes(lines, [10, 8, 12, 8, 8], ranked[0], ranked[1]) == [
    Cause { line: 4, quantity: 8, adds: 6 },
    Cause { line: 1, quantity: 8, adds: 2 },
    Cause { line: 2, quantity: 12, adds: 2 },
  ]
}

fn hundredths(count: Int) -> Quantity { Quantity(Hundredths.units(count)) }

fn span_from(kind: Kind, low: Int, width: Int) -> Span {
  Span {
    kind,
    estimate: hundredths(low),
    lowest: hundredths(low),
    highest: hundredths(low + width),
  }
}

// Prices and quantities are small here, so that rounding decides many of the answers.
test "it agrees with ranking the bids again at every mix of quantities" (
  cents: [(u8, u8); 3],
  low: u8,
  width: u8,
) {
  offers = List.filled_by(3, at => offer("{at}", [
    Price(Money.units(cents[at].0)),
    Price(Money.units(cents[at].1)),
  ]))

  var expected = Map<Text, Money>()
  for measured in Int(low)..=Int(low) + width {
    for counted in [100, 200, 300] {
      ranked = ranking.rank([hundredths(measured), hundredths(counted)], offers)
      for bid in ranked {
        edit most = expected.get_or_insert(bid.builder.id, 0)
        most = max(most, bid.total - ranked[0].total)
      }
    }
  }

  found = risks([span_from(:measured, low, width), span_from(:counted, 100, 200)], offers)
  expect Map.of(found, risk => (copy risk.builder_id, risk.amount)) == expected
}
