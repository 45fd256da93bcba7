// How far the town thinks that each line's quantity may move. A builder who knew would know which
// line to load, so none of this is part of a Job.
import ./job { Line, Quantity }
import ./spans { Span }

pub data Range { lowest: Quantity, highest: Quantity }

pub fn Range.fits(self, line: Line) -> Bool {
  line.kind is not :lump_sum
    and @lowest <= line.quantity <= @highest
    and line.kind.allows(@lowest)
    and line.kind.allows(@highest)
}

// The range that a line is judged by, whether an officer gave it or not.
pub data Likely { key line_id: Int, span: Span, is_assumed: Bool }

// A change of up to a quarter is common on a building site.
const assumed_percent = 25

pub fn likely(line: Line, given: Range?) -> Likely {
  require if given is some(range) { range.fits(line) }
  claim result.stands_for(line, given)

  range = given else return Likely {
    line_id: line.id,
    span: spans.within(line, assumed_percent),
    is_assumed: line.kind is not :lump_sum,
  }

  span = Span {
    kind: line.kind,
    estimate: line.quantity,
    lowest: range.lowest,
    highest: range.highest,
  }

  Likely { line_id: line.id, span, is_assumed: false }
}

pub spec fn Likely.stands_for(self, line: Line, given: Range?) -> Bool {
  @line_id == line.id
    and @span.estimate == line.quantity
    and @is_assumed == (given is none and line.kind is not :lump_sum)
    and every real: Quantity {
      @span.has(real)
        == if given is some(range) {
          line.kind.allows(real) and range.lowest <= real <= range.highest
        } else {
          spans.is_within(real, line, 25)
        }
    }
}
