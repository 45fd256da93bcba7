// Reading the town's tenders.
import fields
import server/backend { User }
import ../share/stage { Stage }
import ./access
import ./state { State }

pub data Listed { key id: Text, title: Text, stage: Stage, deadline: Moment?, line_count: Int }

pub Listed is fields.Fields

export query list(user: User, db: State) -> List<Listed> {
  access.tenders(db, user).map(((id, tender)) => Listed {
    id,
    title: tender.job.title,
    stage: tender.stage,
    deadline: tender.deadline,
    line_count: tender.job.lines.size,
  })
}
