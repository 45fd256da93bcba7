// A job with its ranges, as an officer's forms have it. They're saved apart, so that a builder is
// only ever sent the job.
import calls
import fields
import ../share/job { Estimate, Job, Kind, Line, Lines, Quantity, Scope, Title, Unit, Work }
import ../share/ranges { Range }

pub data PlannedLine {
  key id: Int,
  work: Work,
  quantity: Estimate,
  unit: Unit,
  kind: Kind = :measured,
  lowest: Quantity? = none,
  highest: Quantity? = none,
}

pub PlannedLine is fields.Fields

pub data Plan { title: Title, scope: Scope = "", lines: List<PlannedLine> = [] }

pub fn Plan.new(job: Job, saved: [Range?]) -> Plan {
  require saved.size == job.lines.size

  lines = List.filled_by(job.lines.size, at => {
    Line { id, work, quantity, unit, kind } = job.lines[at]
    range = saved[at]
    PlannedLine { id, work, quantity, unit, kind, lowest: range?.lowest, highest: range?.highest }
  })

  Plan { title: job.title, scope: job.scope, lines }
}

// A line that `typed` doesn't have keeps its range.
pub fn Plan.with_ranges_of(self, typed: Plan) -> Plan {
  lines = @lines.map(line => {
    source = typed.lines.first_where(it => it.id == line.id) else line
    PlannedLine { ..line, lowest: source.lowest, highest: source.highest }
  })

  Plan { ..self, lines }
}

// Refuses a plan that doesn't add up, naming the field that's wrong.
pub fn Plan.split(self) -> (Job, List<Range?>) {
  claim if succeeds { result.0.lines.size == result.1.size == @lines.size }
  claim if succeeds {
    every at in 0..@lines.size { @lines[at].is_saved_as(result.0.lines[at], result.1[at]) }
  }

  var lines = List<Line>(), given = List<Range?>()
  for at, planned in @lines {
    if planned.problem() is some((field, message)) {
      fail calls.invalid(message, field: "lines[{at}].{field}")
    }

    PlannedLine { id, work, quantity, unit, kind, lowest: _, highest: _ } = planned
    lines.push(Line { id, work, quantity, unit, kind })
    given.push(planned.range())
  }

  distinct = Lines.of(lines) else fail calls.invalid("A job can have up to 300 different lines.")
  (Job { title: @title, scope: @scope, lines: distinct }, given)
}

// Whether the line and its range are just what was typed, and fit each other.
pub spec fn PlannedLine.is_saved_as(self, line: Line, range: Range?) -> Bool {
  (@id, @quantity, @kind) == (line.id, line.quantity, line.kind)
    and @lowest == range?.lowest
    and @highest == range?.highest
    and (if range is some(given) { given.fits(line) })
}

fn PlannedLine.range(self) -> Range? { Range { lowest: try @lowest, highest: try @highest } }

const not_whole = "A counted line takes whole numbers."

// Returns a field's name, and what's wrong with it.
fn PlannedLine.problem(self) -> (Text, Text)? {
  if not @kind.allows(@quantity) {
    return ("quantity", if @kind is :lump_sum { "A lump sum is always 1." } else { not_whole })
  }

  if @lowest is none and @highest is none { return none }
  if @kind is :lump_sum {
    return (if @lowest is none { "highest" } else { "lowest" }, "A lump sum has no range.")
  }

  lowest = @lowest else return ("lowest", "Give both ends of the range, or neither.")
  highest = @highest else return ("highest", "Give both ends of the range, or neither.")
  if not @kind.allows(lowest) { return ("lowest", not_whole) }
  if not @kind.allows(highest) { return ("highest", not_whole) }
  if lowest > @quantity { return ("lowest", "This can't be above the estimate.") }
  if highest < @quantity { return ("highest", "This can't be below the estimate.") }
  none
}
