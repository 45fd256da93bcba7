// Finding the prices that are far from the other bids'.
//
// A price is compared with each of the others, and not with their average. One wild price would
// drag an average so far that the ordinary ones were flagged too.
import ./money { Price }
import ./ranking { Ranked }

pub type Percent = Int where 1 <= it <= 99

pub type Flag = high | low

// A price is flagged if it's more than `tolerance` above, or below, most of the others.
pub fn flag(price: Price, others: [Price], tolerance: Percent) -> Flag? {
  claim (result == :high)
    == (2 * others.count(other => (price - other) * 100 > other * tolerance) > others.size)
  claim (result == :low)
    == (2 * others.count(other => (other - price) * 100 > other * tolerance) > others.size)

  // No builder is put under suspicion for a price that half of the others match or go beyond.
  claim if 2 * others.count(other => other >= price) >= others.size { result != :high }
  claim if 2 * others.count(other => other <= price) >= others.size { result != :low }

  half = others.size / 2
  if others.count(other => price * 100 > other * (100 + tolerance)) > half { return :high }
  if others.count(other => price * 100 < other * (100 - tolerance)) > half { return :low }
  none
}

// `usual` is the middle one of the others' prices. If two are in the middle, it's the nearer.
pub data OddPrice { line: Size, flag: Flag, usual: Price }

// Returns the flagged prices of one of the ranked bids.
pub fn odd_prices(bid: Ranked, ranking: [Ranked], tolerance: Percent) -> List<OddPrice> {
  require every other in ranking { other.prices.size == bid.prices.size }
  claim result.all_distinct(odd => odd.line)
  claim every line in 0..bid.prices.size, kind: Flag {
    if is_far(bid.prices[line], rival_prices(bid, ranking, line), kind, tolerance) {
      any odd in result { odd.line == line and odd.flag == kind }
    }
  }

  claim every odd in result {
    odd.line < bid.prices.size
      and is_fair(odd, bid.prices[odd.line], rival_prices(bid, ranking, odd.line), tolerance)
  }

  rivals = ranking.filter(other => other.builder.id != bid.builder.id)
  var found = List<OddPrice>()
  for line, price in bid.prices {
    others = rivals.map(rival => rival.prices[line])
    if odd_price(line, price, others, tolerance) is some(odd) { found.push(odd) }
  }

  found
}

fn odd_price(line: Size, price: Price, others: [Price], tolerance: Percent) -> OddPrice? {
  claim every kind: Flag {
    is_far(price, others, kind, tolerance) == (result?.flag == kind)
  }

  claim if result is some(odd) { odd.line == line and is_fair(odd, price, others, tolerance) }

  kind = try flag(price, others, tolerance)
  middle = if kind is :high { others.size / 2 } else { (others.size - 1) / 2 }
  in_order = others.sorted()
  usual = in_order[middle]
  spec (below, above) = (in_order[..middle], in_order[middle + 1..])
  prove identical(in_order[..], below + [usual] + above)
  prove in_order.count(other => other < usual) <= middle
  prove in_order.count(other => other > usual) <= others.size - middle - 1
  prove if kind is :high and not is_beyond(price, usual, kind, tolerance) {
    in_order.count(other => is_beyond(price, other, kind, tolerance)) <= middle
  }

  prove if kind is :low and not is_beyond(price, usual, kind, tolerance) {
    in_order.count(other => is_beyond(price, other, kind, tolerance)) <= others.size - middle - 1
  }

  OddPrice { line, flag: kind, usual }
}

// A price is compared with every other ranked bid's for the same line, and never with itself.
spec fn rival_prices(bid: Ranked, ranking: [Ranked], line: Int) -> [Price] {
  require every other in ranking { 0 <= line < other.prices.size }

  ranking.filter(other => other.builder.id != bid.builder.id).map(other => other.prices[line])
}

spec fn is_beyond(price: Price, other: Price, kind: Flag, tolerance: Percent) -> Bool {
  (if kind is :high { price - other } else { other - price }) * 100 > other * tolerance
}

spec fn is_far(price: Price, others: [Price], kind: Flag, tolerance: Percent) -> Bool {
  2 * others.count(other => is_beyond(price, other, kind, tolerance)) > others.size
}

// The price is far from the others. It's shown beside one that's in the middle of them, and is
// beyond the tolerance from that one too.
spec fn is_fair(odd: OddPrice, price: Price, others: [Price], tolerance: Percent) -> Bool {
  is_far(price, others, odd.flag, tolerance)
    and others.has(odd.usual)
    and 2 * others.count(other => other < odd.usual) <= others.size
    and 2 * others.count(other => other > odd.usual) <= others.size
    and is_beyond(price, odd.usual, odd.flag, tolerance)
}
