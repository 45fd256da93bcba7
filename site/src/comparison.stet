// All that an officer's screens say about a tender's opened bids. It's worked out once, here.
import ../../share/job { Job }
import ../../share/money { Money }
import ../../share/ranges { Likely }
import ../../share/ranking { Offer, Ranked }
import ../../share/risk { Risk }
import ../../share/spans { Span }
import ./margins { Margin }

pub data Comparison {
  job: Job,
  likely: List<Likely>,   // for each line
  offers: List<Offer>,    // every bid, even if it's incomplete
  ranking: List<Ranked>,  // the complete bids, cheapest first
  risks: List<Risk>,      // for each ranked bid, if there are two or more
  margins: List<Margin>,  // for each line, if any bid is ranked
}

pub fn Comparison.new(job: Job, likely: [Likely], offers: [Offer]) -> Comparison {
  ranked = ranking.rank(job.quantities(), offers)
  Comparison {
    job,
    likely,
    offers,
    risks: risk.of_each(likely.map(line => line.span), ranked),
    margins: margins.of(job, likely, ranked),
    ranking: ranked,
  }
}

// It takes two complete bids to have a risk or a tipping point.
pub fn Comparison.has_rivals(self) -> Bool { @ranking.size > 1 }

pub fn Comparison.spans(self) -> List<Span> { @likely.map(line => line.span) }

// An incomplete bid has no total and no risk.
pub fn Comparison.total_of(self, builder_id: Str) -> Money? {
  @ranking.first_where(bid => bid.builder.id == builder_id)?.total
}

pub fn Comparison.risk_of(self, builder_id: Str) -> Risk? {
  @risks.first_where(risk => risk.builder_id == builder_id)
}
