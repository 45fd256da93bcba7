// How far a tender has come. One that's `canceled` was called off before its deadline, and one
// that's `rejected` was opened, but went to nobody.
pub type Stage = draft | bidding | opened | awarded | rejected | canceled

pub table Stage.label(self) -> Str {
  :draft    => "Draft"
  :bidding  => "Taking bids"
  :opened   => "Opened"
  :awarded  => "Awarded"
  :rejected => "Not awarded"
  :canceled => "Canceled"
}

// Whether the bids' seals have been broken.
pub fn Stage.is_opened(self) -> Bool { self is :opened | :awarded | :rejected }

pub fn Stage.is_final(self) -> Bool { self is :awarded | :rejected | :canceled }

pub table Stage.may_become(self, next: Stage) -> Bool {
  :draft   | :bidding              => true
  :bidding | :opened or :canceled  => true
  :opened  | :awarded or :rejected => true
  _        | _                     => false
}

// Bids that have been opened are never sealed again, so nobody can bid after seeing them.
claim every stage: Stage, next: Stage {
  if stage.is_opened() and stage.may_become(next) { next.is_opened() }
}
