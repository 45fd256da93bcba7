import ./ranking { Offer, offer }
import ./job { Estimate }
import ./spans { Spread, line_of }

fn worst_within(percent: Spread, estimates: [Estimate], offers: [Offer]) -> List<Quantity>? {
  ranked = ranking.rank(estimates.map(estimate => Quantity(estimate)), offers)
  worst_case(estimates.map(estimate => spans.within(line_of(estimate), percent)), ranked, 0)?.real
}

test "the worst case favors the rival who gains most, who needn't be the runner-up" {
  offers = [offer("a", [10, 10, 5]), offer("b", [10.10, 10, 5]), offer("c", [1, 20, 5])]
  expect worst_within(20, [10, 10, 10], offers) is some([12, 8, 10])
}

test "of two rivals who gain as much, the one who is ranked first is favored" {
  offers = [
    offer("a", [10, 10]),
    offer("b", [13, 8]),
    offer("c", [9.75, 10.25]),
    offer("d", [10.25, 9.75]),
  ]
  expect worst_within(20, [10, 10], offers) is some([12, 8])
}

test "a lone bid has no worst case" { expect worst_within(20, [10], [offer("a", [1])]) is none }

// At 10.5 of the first line, rounding leaves the bids equal. At 10.49 it makes B a cent cheaper.
test "rounding can put the worst case just short of the limit" {
  offers = [offer("a", [10.02, 0]), offer("b", [10.01, 10])]
  real = worst_within(5, [10, 0.01], offers) else panic("there's a rival")
  expect ranking.rank(real, offers)[0].builder.name == "b"
}
