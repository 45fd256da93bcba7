// Anyone can join under any name, so officers tell firms apart by their addresses.
import ../../share/names { as_read }
import ../../share/ranking { Offer }
import ../../src/opening { Standing }

pub fn with_address(standing: Standing) -> Text {
  address = standing.email else return standing.builder.name
  "{standing.builder.name} ({address})"
}

// If any two names read alike, every firm gets its address. Otherwise a third could take the name
// "Ash (ash@example.com)".
pub fn told_apart(offers: [Offer], standings: [Standing]) -> List<Offer> {
  if Set.of(offers.map(offer => as_read(offer.builder.name))).size == offers.size { return offers }
  names = Map.of(standings, standing => (copy standing.builder.id, with_address(standing)))
  var named: List<Offer> = copy offers
  for edit offer in named {
    offer.builder.name = names.get(offer.builder.id) else panic("the results list every bid")
  }

  named
}
