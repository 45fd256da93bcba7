import ./job { Estimate }

pub fn line_of(quantity: Estimate, kind: Kind = :measured) -> Line {
  Line { id: 1, work: "Digging", quantity, unit: "m³", kind }
}

test "a change is never more than was asked for" {
  expect changed_by(line_of(0.99), 10) == 1.08 and changed_by(line_of(0.99), -10) == 0.90
  expect changed_by(line_of(80), -100) == 0 and changed_by(line_of(10_000_000), 100) == 20_000_000
}

test "a counted line changes by whole numbers, and a lump sum not at all" {
  percents = [-100, -25, -19, 19, 20, 39, 100]
  expect percents.map(percent => changed_by(line_of(5, :counted), percent))
    == [0, 4, 5, 5, 6, 6, 10]
  expect percents.all(percent => changed_by(line_of(1, :lump_sum), percent) == 1)
}
