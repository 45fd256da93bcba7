// How far a tender has come. One that's `canceled` was called off before its deadline, and one
// that's `rejected` was opened, but went to nobody.
pub type Stage = draft | bidding | opened | awarded | rejected | canceled

pub table Stage.label(self) -> Str {
  :draft    => "Draft"
  :bidding  => "Taking bids"
  :opened   => "Opened"
  :awarded  => "Awarded"
  :rejected => "Not awarded"
  :canceled => "Canceled"
}
