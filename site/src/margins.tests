import ../../share/job { Estimate, Line, nearest_quantity }
import ../../share/ranges { Range }
import ../../share/ranking { Builder }

// The line's range is from half its estimate to three times it.
fn falling(at: Size, estimate: Estimate, to: Quantity) -> Margin {
  line = Line { id: at, work: "Digging", quantity: estimate, unit: "m³" }
  down = Tipping { quantity: to, builder: Builder { id: "bo", name: "Bo" } }
  range = Range { lowest: Quantity(estimate.div(2, :up)), highest: nearest_quantity(estimate * 3) }
  Margin { row: PlacedLine { at, line }, likely: ranges.likely(line, range), down, up: none }
}

test "the weakest line is found exactly, even where floats can't tell two changes apart" {
  lines = [falling(0, 10_000_000, 0.01), falling(1, 9_999_999.99, 0.01)]
  expect weakest(lines)?.row.at == 1
}

test "of two lines that take the same change, the first is named" {
  expect weakest([falling(0, 0.30, 0.20), falling(1, 3, 2)])?.row.at == 0
  expect weakest([falling(0, 3, 2), falling(1, 0.30, 0.20)])?.row.at == 0
}

fn rising(margin: Margin, to: Quantity) -> Margin {
  Margin { ..margin, up: Tipping { quantity: to, builder: Builder { id: "cy", name: "Cy" } } }
}

test "a line is judged by its warning, and not by a nearer point that's outside its range" {
  // These fall by 51% and 90%, which is harmless, and rise by 150% and 100%.
  lines = [rising(falling(0, 100, 49), 250), rising(falling(1, 1000, 100), 2000)]
  expect weakest(lines)?.row.at == 0 and first_to_chart(lines) == 1
}

test "a point at the very end of its range is a warning" {
  expect first_to_chart([falling(0, 100, 49.99), rising(falling(1, 100, 0), 300)]) == 1
  expect first_to_chart([falling(0, 100, 49.99), rising(falling(1, 100, 0), 300.01)]) == 0
}

test "of two warnings that take the same change, the earlier line's is charted" {
  expect first_to_chart([falling(0, 10, 1), falling(1, 10, 6), rising(falling(2, 100, 0), 140)])
    == 1
  expect first_to_chart([falling(0, 10, 1), rising(falling(1, 100, 0), 140), falling(2, 10, 6)])
    == 1
}
