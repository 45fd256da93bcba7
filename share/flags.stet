// Finding the prices that are far from the other bids'.
//
// A price is compared with each of the others, and not with their average. One wild price would
// drag an average so far that the ordinary ones were flagged too.
import ./money { Price }
import ./ranking { Ranked }

pub type Percent = Int where 1 <= it <= 99

pub type Flag = high | low

// A price is flagged if it's more than `tolerance` above, or below, most of the others.
pub fn flag(price: Price, others: [Price], tolerance: Percent) -> Flag? {
  claim (result == :high)
    == (2 * others.count(other => (price - other) * 100 > other * tolerance) > others.size)
  claim (result == :low)
    == (2 * others.count(other => (other - price) * 100 > other * tolerance) > others.size)

  // No builder is put under suspicion for a price that half of the others match or go beyond.
  claim if 2 * others.count(other => other >= price) >= others.size { result != :high }
  claim if 2 * others.count(other => other <= price) >= others.size { result != :low }

  half = others.size / 2
  if others.count(other => price * 100 > other * (100 + tolerance)) > half { return :high }
  if others.count(other => price * 100 < other * (100 - tolerance)) > half { return :low }
  none
}

// `usual` is the middle one of the others' prices. If two are in the middle, it's the nearer.
pub data OddPrice { line: Size, flag: Flag, usual: Price }

// Returns the flagged prices of one of the ranked bids.
pub fn odd_prices(bid: Ranked, ranking: [Ranked], tolerance: Percent) -> List<OddPrice> {
  rivals = ranking.filter(other => other.builder.id != bid.builder.id)
  var found = List<OddPrice>()
  for line, price in bid.prices {
    others = rivals.map(rival => rival.prices[line]).sorted()
    kind = flag(price, others, tolerance) else continue
    middle = if kind is :high { others.size / 2 } else { (others.size - 1) / 2 }
    found.push(OddPrice { line, flag: kind, usual: others[middle] })
  }

  found
}
