// A line's work and unit are typed in one-line fields, which drop a break and so run its words
// together. A spreadsheet's cell can have breaks, and so can a job that an earlier release saved.
// The page mends a cell as it's pasted, and src/drafting.stet mends a saved job as it's edited.
import unicode
import ./job { Job, Line, Lines, Unit, Work }

// Each break, with any space around it, becomes one space.
pub fn on_one_line(text: Str) -> Text {
  if not text.chars.any(is_break) { return text }
  parts = unicode.split_where(text, is_break).map(part => unicode.trim(part))
  parts.filter(part => not part.is_empty()).join(" ")
}

fn is_break(char: Char) -> Bool { char is '\n'..='\r' | '\u{85}' | '\u{2028}' | '\u{2029}' }

// Text that has nothing but breaks is left alone, since it can't be blank.
pub fn mended(job: Job) -> Job {
  // Only words change, so a range that fits a line still does.
  claim result.lines.size == job.lines.size and every at in 0..job.lines.size {
    (was, now) = (job.lines[at], result.lines[at])
    (was.id, was.quantity, was.kind) == (now.id, now.quantity, now.kind)
  }

  lines = job.lines.map(line => Line {
    ..line,
    work: Work.of(on_one_line(line.work)) else line.work,
    unit: Unit.of(on_one_line(line.unit)) else line.unit,
  })

  Job { ..job, lines: Lines(lines) }
}
