// What has happened to a tender since it was published. Builders see all of it.
import ./money { Money }

pub type Reason = Text
  where not it.is_blank() and it.char_count() <= 1_000, "Give a reason of up to 1,000 characters."

pub data Award { builder: Text, total: Money, reason: Reason? }

pub type Happening =
  | published(deadline: Moment)
  | corrected
  | extended(deadline: Moment)
  | canceled(reason: Reason)
  | opened
  | awarded(Award)
  | rejected(reason: Reason)

// `officer` is a name, and is none for what the clock did.
pub data Event { at: Moment, officer: Text?, what: Happening }
