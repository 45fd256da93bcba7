// A job's description and its lines.
import fields
import ../../share/job { Job, Line }
import ./figures
import ./plain_table { PlainTable }

// A line, and where it is in its job. People count lines from 1.
pub data PlacedLine { at: Size, line: Line }

pub PlacedLine is fields.Fields

pub fn placed(lines: [Line]) -> List<PlacedLine> {
  List.filled_by(lines.size, at => PlacedLine { at, line: lines[at] })
}

pub view LineName(row: PlacedLine) {
  <span class="line-name"><span class="line-number">"{row.at + 1} "</span>{row.line.work}</span>
}

pub view JobView(job: Job) {
  live columns = [
    plain_table.words("work", "Work"),
    plain_table.numbers("estimate", "Estimated quantity"),
  ]

  <h2>"The job"</h2>
  if not job.scope.is_blank() { <p class="prose">{job.scope}</p> }
  if job.lines.is_empty() {
    <p class="empty">"This job has no lines yet."</p>
  } else {
    <PlainTable
      rows={placed(job.lines)}
      id_of={row => "{row.line.id}"}
      columns={@columns}
      label="Lines"
      cards={false}
      class="lines"
    >
      view cell(row, field) {
        if field == "work" {
          <LineName row={row}/>
        } else {
          {figures.measure(row.line.quantity, row.line.unit)}
        }
      }
    </PlainTable>
  }
}
