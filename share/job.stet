// A building job, as the town describes it to builders. A form shows the message that follows each
// `where`.

pub const max_lines = 300

pub type Hundredths = Decimal(2)

pub const largest_quantity: Hundredths = 20_000_000

// A real quantity may turn out to be nothing, or twice the largest estimate.
pub type Quantity = Hundredths
  where 0 <= it <= largest_quantity, "Enter a quantity up to 20,000,000."

pub type Estimate = Hundredths
  where 0 < it <= 10_000_000, "Enter a quantity above 0, up to 10,000,000."

// The claims about tipping points and the worst case are about every Quantity. So that has to
// include anything from nothing to double, for every line that an officer can list.
pub proof fn any_line_can_double(estimate: Estimate, real: Hundredths) {
  claim if 0 <= real.units <= 2 * estimate.units { Quantity.of(real) is not none }
}

pub fn nearest_quantity(wanted: Hundredths) -> Quantity {
  Quantity(wanted.clamp(0, largest_quantity))
}

pub type Title = Text
  where not it.is_blank() and it.char_count() <= 120, "Enter a title of up to 120 characters."

pub type Scope = Text where it.char_count() <= 5_000, "Keep this to 5,000 characters."

pub type Work = Text
  where not it.is_blank() and it.char_count() <= 200, "Describe the work in up to 200 characters."

pub type Unit = Text
  where not it.is_blank() and it.char_count() <= 20, "Enter a unit of up to 20 characters."

pub table Kind | label: Str {
  measured     | "Measured"
  counted      | "Counted"
  lump_sum     | "Lump sum"
}

pub fn Kind.allows(self, quantity: Hundredths) -> Bool {
  match self {
    :measured => true
    :counted => quantity.units % 100 == 0
    :lump_sum => quantity == 1
  }
}

// Rounds a change toward nothing, until a line of this kind can make it.
pub fn Kind.shorten(self, change: Hundredths) -> Hundredths {
  match self {
    :measured => change
    :counted => Hundredths.units(change.units / 100 * 100)
    :lump_sum => 0
  }
}

pub data Line { key id: Int, work: Work, quantity: Estimate, unit: Unit, kind: Kind = :measured }
  where kind.allows(quantity), "A counted line takes a whole number, and a lump sum is always 1."

pub type Lines = List<Line>
  where it.size <= max_lines and has_distinct_ids(it), "A job can have up to 300 different lines."

fn has_distinct_ids(lines: [Line]) -> Bool { Set.of(lines.map(line => line.id)).size == lines.size }

pub data Job { title: Title, scope: Scope = "", lines: Lines = [] }

pub fn Job.quantities(self) -> List<Quantity> { @lines.map(line => line.quantity) }
