import ../../share/stage { Stage }

table tone(stage: Stage) -> Literal {
  :bidding => "primary"
  :opened  => "warning"
  :awarded => "success"
  else     => "muted"
}

pub view StageBadge(stage: Stage) { <span class="badge {tone(stage)}">{stage.label()}</span> }
