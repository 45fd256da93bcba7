import ./ranking { offer }

test "a change is never more than was asked for" {
  expect changed_by(0.99, 10) == 1.08 and changed_by(0.99, -10) == 0.90
  expect changed_by(80, -100) == 0 and changed_by(10_000_000, 100) == 20_000_000
}

test "the worst case favors the rival who gains most, who needn't be the runner-up" {
  offers = [offer("a", [10, 10, 5]), offer("b", [10.10, 10, 5]), offer("c", [1, 20, 5])]
  expect worst_case([10, 10, 10], ranking.rank([10, 10, 10], offers), 20) == [12, 8, 10]
}

test "a lone bid has no worst case" {
  expect worst_case([10], ranking.rank([10], [offer("a", [1])]), 20) == [10]
}

// At 10.5 of the first line, rounding leaves the bids equal. At 10.49 it makes B a cent cheaper.
test "rounding can put the worst case just short of the limit" {
  offers = [offer("a", [10.02, 0]), offer("b", [10.01, 10])]
  real = worst_case([10, 0.01], ranking.rank([10, 0.01], offers), 5)
  expect ranking.rank(real, offers)[0].builder.name == "b"
}
