// The jobs that the tests are about, and their plans.
import ../share/job { Job, Line, Quantity }
import ./plan { Plan, PlannedLine }

// Its amounts need rounding. A test gets this job unless it asks for another.
pub fn storm_drain() -> Job {
  Job {
    title: "Storm drain",
    scope: "Replace the drain between Church Street and the river. One lane has to stay open.",
    lines: [
      Line { id: 1, work: "Digging in soil", quantity: 1200, unit: "m³" },
      Line { id: 2, work: "Digging in rock", quantity: 80, unit: "m³" },
      Line { id: 3, work: "Concrete pipe", quantity: 340.5, unit: "m" },
      Line { id: 4, work: "Manholes", quantity: 6, unit: "each" },
    ],
  }
}

// Its round quantities make a total easy to check.
pub fn mill_road() -> Job {
  Job {
    title: "Mill Road",
    lines: [
      Line { id: 1, work: "Digging", quantity: 1000, unit: "m³" },
      Line { id: 2, work: "Rock", quantity: 10, unit: "m³" },
      Line { id: 3, work: "Pipe", quantity: 100, unit: "m" },
      Line { id: 4, work: "Manholes", quantity: 6, unit: "each" },
    ],
  }
}

// Ash's $10 and $300 come to $13,000, Birch's $13 and $100 to $14,000, and Cedar's $14 and $110 to
// $15,100.
pub fn ditch() -> Job {
  Job {
    title: "Ditch",
    lines: [
      Line { id: 1, work: "Digging", quantity: 1000, unit: "m³" },
      Line { id: 2, work: "Rock", quantity: 10, unit: "m³" },
    ],
  }
}

// It has a line of every kind.
pub fn water_main() -> Job {
  Job {
    title: "Water main",
    lines: [
      Line { id: 1, work: "Mobilization", quantity: 1, unit: "lump sum", kind: :lump_sum },
      Line { id: 2, work: "Digging", quantity: 1000, unit: "m³" },
      Line { id: 3, work: "Rock", quantity: 10, unit: "m³" },
      Line { id: 4, work: "Hydrants", quantity: 5, unit: "each", kind: :counted },
    ],
  }
}

// This has no hydrants. Ash's $9,000, $10 and $300 come to $22,000, and Birch's $5,000, $19.50 and
// $100 to $25,500.
pub fn short_water_main() -> Job { Job { ..water_main(), lines: water_main().lines[..3] } }

// The job with no ranges.
pub fn bare_plan(job: Job) -> Plan { Plan(job, job.lines.map(_ => none)) }

// The water main, where digging may be 950 to 1,100 m³, and rock from 5 m³. Hydrants have no range.
pub fn water_plan(most_rock: Quantity = 40) -> Plan {
  var planned = bare_plan(water_main())
  (planned.lines[1].lowest, planned.lines[1].highest) = (950, 1100)
  (planned.lines[2].lowest, planned.lines[2].highest) = (5, most_rock)
  planned
}

// All of a line but its id, in a form that's short to write in a test.
pub fn describe_line(line: PlannedLine) -> Text {
  range: Text = match (line.lowest, line.highest) {
    (some(lowest), some(highest)) => "{lowest} to {highest}"
    else => "no range"
  }

  "{line.work}, {line.quantity}, {line.unit}, {line.kind.label}, {range}"
}
