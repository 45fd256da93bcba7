test "a price in a spreadsheet's accounting format is read" {
  expect plain_number(" $ 1,250.00 ") == "1250.00"
}

test "a decimal comma with no digit before it isn't taken for a separator" {
  expect plain_number(",125") == ",125"
}
