import ./money { Price }
import ./ranking { Offer, offer }

fn tip(
  quantities: [Quantity],
  offers: [Offer],
  line: Size,
  direction: Direction,
  kind: Kind = :measured,
) -> Text {
  found = Varied { line, estimate: quantities[line], kind }.tipping_point(
    ranking.rank(quantities, offers),
    direction,
  )
  if found is some(point) { "{point.builder.name} at {point.quantity}" } else { "never" }
}

test "a rival has to be cheaper, and not just equal" {
  // They're both $130 when there are 11 of the second line.
  offers = [offer("a", [2, 10]), offer("b", [3.10, 9])]
  expect tip([10, 5], offers, 1, :up) == "b at 11.01" and tip([10, 5], offers, 1, :down) == "never"
  expect tip([10, 5], offers, 0, :down) == "b at 4.54" and tip([10, 5], offers, 0, :up) == "never"
}

test "a counted line tips at a whole number, and a lump sum never does" {
  offers = [offer("a", [2, 10]), offer("b", [3.10, 9])]
  expect tip([10, 5], offers, 1, :up, kind: :counted) == "b at 12.00"
  expect tip([10, 5], offers, 0, :down, kind: :counted) == "b at 4.00"
  expect tip([10, 1], offers, 1, each(Direction.down, Direction.up), kind: :lump_sum) == "never"
}

test "a counted line names who is cheapest at the whole number, and not on the way there" {
  offers = [offer("a", [100, 100]), offer("b", [111, 90]), offer("c", [250, 0])]
  expect tip([1, 1], offers, 1, :up) == "b at 1.11"
  expect tip([1, 1], offers, 1, :up, kind: :counted) == "c at 2.00"
}

test "the builder who takes over needn't be the runner-up" {
  offers = [offer("a", [100, 10]), offer("b", [102, 9]), offer("c", [115, 0])]
  expect tip([1, 1], offers, 1, :up) == "c at 1.51"
}

test "a tie is broken by the smallest change, and a lone or copied bid is never beaten" {
  expect tip([1, 1], [offer("a", [10, 20]), offer("b", [20, 10])], 1, :up) == "b at 1.01"
  direction = each(Direction.down, Direction.up)
  expect tip([1], [offer("a", [10])], 0, direction) == "never"
  expect tip([1], [offer("a", [10]), offer("b", [10])], 0, direction) == "never"
}

test "the largest figures don't overflow" {
  quantities = List.filled(job.max_lines, Quantity(job.largest_quantity))
  var cheap: List<Price?> = List.filled(job.max_lines, some(Price(0)))
  var dear: List<Price?> = List.filled(job.max_lines, some(Price(10_000_000)))
  (cheap[0], dear[0]) = (10_000_000, 0)
  expect tip(
    quantities,
    [offer("a", cheap), offer("b", dear)],
    0,
    each(Direction.down, Direction.up),
  ) == "never"
}

// Prices and quantities are small here, so that rounding decides many of the answers.
test "it agrees with ranking the bids again at every quantity" (
  cents: [(u8, u8); 3],
  estimate: u8,
) {
  offers = List.filled_by(3, at => offer("{at}", [
    Price(Money.units(cents[at].0)),
    Price(Money.units(cents[at].1)),
  ]))
  (kind, stride) = each((Kind.measured, 1), (Kind.counted, 100))
  start = Int(estimate) * stride % 13_500
  quantities: List<Quantity> = [Quantity(Hundredths.units(start)), 0.50]
  leader = copy ranking.rank(quantities, offers)[0].builder
  direction = each(Direction.down, Direction.up)

  // Beyond 135, even a cent's difference in price outweighs the whole of the other line.
  var expected = "never", units = start
  while expected == "never" and 0 <= units <= 13_500 {
    real = Quantity(Hundredths.units(units))
    ranked = ranking.rank([real, 0.50], offers)
    cheapest = ranked.filter(bid => bid.total == ranked[0].total)
    if not cheapest.any(bid => bid.builder == leader) { expected = "at {real}" }
    units += if direction is :up { stride } else { -stride }
  }

  expect tip(quantities, offers, 0, direction, kind: kind).ends_with(expected)
}
