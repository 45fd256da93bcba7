import ../../share/job { Estimate, Line }
import ../../share/ranking { Builder }

fn falling(at: Size, estimate: Estimate, to: Quantity) -> Margin {
  line = Line { id: at, work: "Digging", quantity: estimate, unit: "m³" }
  down = Tipping { quantity: to, builder: Builder { id: "bo", name: "Bo" } }
  Margin { row: PlacedLine { at, line }, down, up: none }
}

test "the weakest line is found exactly, even where floats can't tell two changes apart" {
  lines = [falling(0, 10_000_000, 0.01), falling(1, 9_999_999.99, 0.01)]
  expect weakest(lines)?.row.at == 1
}

test "of two lines that take the same change, the first is named" {
  expect weakest([falling(0, 0.30, 0.20), falling(1, 3, 2)])?.row.at == 0
  expect weakest([falling(0, 3, 2), falling(1, 0.30, 0.20)])?.row.at == 0
}
