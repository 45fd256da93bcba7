pub fn offer(name: Str, prices: List<Price?>) -> Offer {
  Offer { builder: Builder { id: name, name }, prices }
}

fn places(quantities: [Quantity], offers: [Offer]) -> List<Text> {
  ranking = rank(quantities, offers)
  ranking.map(ranked => "{ranked.place_in(ranking)} {ranked.builder.name} {ranked.total}")
}

test "bids are ranked by total, and equal totals share a place" {
  offers = [offer("a", [3, 1]), offer("b", [1, 11]), offer("c", [2, 1]), offer("d", [2, 1.01])]
  expect places([10, 1], offers) == ["1 b 21.00", "1 c 21.00", "3 d 21.01", "4 a 31.00"]
}

test "a bid with a missing price isn't ranked, however low the rest are" {
  expect places([10, 1], [offer("a", [0, none]), offer("b", [5, 0])]) == ["1 b 50.00"]
  expect places([10], [offer("a", [none])]).is_empty()
}
