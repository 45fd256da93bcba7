// How far the town thinks that each line's quantity may move. A builder who knew would know which
// line to load, so none of this is part of a Job.
import ./job { Line, Quantity }

pub data Range { lowest: Quantity, highest: Quantity }

pub fn Range.fits(self, line: Line) -> Bool {
  line.kind is not :lump_sum
    and @lowest <= line.quantity <= @highest
    and line.kind.allows(@lowest)
    and line.kind.allows(@highest)
}
