test "an amount is rounded to the nearest cent, and half a cent goes up" {
  expect amount(340.5, 118.35) == 40_298.18  // 40,298.175
  expect amount(0.01, 0.49) == 0 and amount(0.01, 0.50) == 0.01
}

test "a total is the sum of the amounts that are shown" {
  expect total([0.5, 0.5, 3], [0.01, 0.01, 0.10]) == 0.32
}

test "the largest job still has an exact total" {
  (quantity, price): (Quantity, Price) = (9_999_999.99, 9_999_999.99)
  expect total(List.filled(max_lines, quantity), List.filled(max_lines, price))
    == 29_999_999_940_000_000
  expect total(
    List.filled(max_lines, Quantity(job.largest_quantity)),
    List.filled(max_lines, price),
  ) == 59_999_999_940_000_000
}

test "a price of nothing is a price, and a missing one isn't" {
  expect all_priced([0, 5]) is some([0, 5])
  expect all_priced([5, none]) is none
}
