import ./ranking { offer }

test "a price is flagged from a cent beyond the tolerance" {
  expect flag(125, [100], 25) is none and flag(125.01, [100], 25) == :high
  expect flag(75, [100], 25) is none and flag(74.99, [100], 25) == :low
}

test "one wild price doesn't get the ordinary ones flagged" {
  expect flag(10, [10.50, 1000], 25) is none and flag(1000, [10, 10.50], 25) == :high
}

test "a lone bid has no flags, and a price of nothing is compared like any other" {
  expect flag(10, [], 25) is none and flag(0, [0, 0], 25) is none
  expect flag(0, [1, 2], 25) == :low and flag(0.01, [0, 0], 25) == :high
}

test "a flagged price is shown beside the nearer of the two middle ones" {
  offers = [offer("a", [90, 1]), offer("b", [10, 11]), offer("c", [12, 13])]
  ranked = ranking.rank([1, 1], offers)
  expect odd_prices(ranked[2], ranked, 25)
    == [OddPrice { line: 0, flag: :high, usual: 12 }, OddPrice { line: 1, flag: :low, usual: 11 }]
}
