// What the bids turn out to be, once they've been opened.
import fields
import server/backend { Staff, User }
import ../share/money { Money }
import ../share/ranking { Builder, Offer, Ranked }
import ./access
import ./account
import ./state { State }

// A line of the results, as it would be read out. An incomplete bid has no place and no total.
// `email` is only for those who run the tender, and tells two firms of one name apart.
pub data Standing {
  builder: Builder,
  email: Text?,
  is_own: Bool,
  place: Int? = none,
  total: Money? = none,
}

pub Standing is fields.Fields

// Gives the ranked bids and then the incomplete ones. It's empty until the opening.
export query standings(user: User, db: State, id: Text) -> List<Standing> {
  claim if succeeds { are_standings(result, db, user, id) }

  in_order = ranking_of(db, user, id)
  ranked = in_order.map(bid => Standing {
    ..unranked(db, user, id, bid.builder),
    place: bid.place_in(in_order),
    total: bid.total,
  })

  incomplete = offers(db, user, id).filter(offer => not offer.is_complete())
  unplaced = incomplete.map(offer => unranked(db, user, id, offer.builder))
  prove every i in 0..incomplete.size, j in i + 1..incomplete.size {
    incomplete[i].builder.id < incomplete[j].builder.id
  }

  prove every i in 0..ranked.size, j in i + 1..ranked.size { is_ahead(ranked[i], ranked[j]) }
  prove every i in 0..unplaced.size, j in i + 1..unplaced.size {
    is_ahead(unplaced[i], unplaced[j])
  }

  prove every bid in in_order {
    cheaper_than(bid.total, ranked) == in_order.count(other => other.total < bid.total)
  }

  prove every bid in in_order { cheaper_than(bid.total, unplaced) == 0 }
  prove every bid in in_order {
    cheaper_than(bid.total, ranked + unplaced) == bid.place_in(in_order) - 1
  }

  ranked + unplaced
}

// Says all that's in the results, and none of it depends on a unit price except through a total.
pub spec fn are_standings(rows: [Standing], db: State, user: User, id: Text) -> Bool {
  if not db.is_opened(id) { return rows.is_empty() }
  has_every_bid = every builder_id: Text {
    (db.prices_of(id, builder_id) is not none) == any row in rows { row.builder.id == builder_id }
  }

  has_saved_facts = every row in rows {
    row.total?.units == db.total_of(id, row.builder.id)
      and row.builder.name == (db.names.row(row.builder.id) else "")
      and row.is_own == (row.builder.id == user.id)
      and row.email
        == if db.is_overseen_by(user, id) { db.bid_of(id, row.builder.id)?.email } else { none }
  }

  // A place is one more than the number of cheaper bids, and an incomplete bid has none.
  has_places = every row in rows {
    if row.total is some(total) {
      row.place == 1 + cheaper_than(total, rows)
    } else {
      row.place is none
    }
  }

  is_in_order = every i in 0..rows.size, j in i + 1..rows.size { is_ahead(rows[i], rows[j]) }
  has_every_bid and has_saved_facts and has_places and is_in_order
}

pub spec fn cheaper_than(total: Money, rows: [Standing]) -> Int {
  rows.count(row => row.total is some(less) and less < total)
}

// The cheapest comes first, and the incomplete bids last.
pub spec fn is_ahead(a: Standing, b: Standing) -> Bool {
  if a.total == b.total { return a.builder.id < b.builder.id }
  a.total is some(total) and (if b.total is some(other) { total < other })
}

fn unranked(db: State, user: User, id: Str, builder: Builder) -> Standing {
  Standing {
    builder,
    email: access.bidder_email(db, user, id, builder.id),
    is_own: builder.id == user.id,
  }
}

// Gives every bid's unit prices. It's empty until the opening.
export query unit_prices(officer: Staff, db: State, id: Text) -> List<Offer> {
  claim if succeeds { are_saved_bids(result, db, id) }

  // Nobody gets the prices that they bid against.
  claim if db.bids.row((id, User.of_staff(officer).id)) is not none { fails }

  user = User.of_staff(officer)
  access.check_may_compare(db, user, id)
  offers(db, user, id)
}

pub fn ranking_of(db: State, user: User, id: Str) -> List<Ranked> {
  claim if succeeds { is_saved_ranking(result, db, id) }
  claim succeeds == (access.tender(db, user, id) succeeds)
  claim if fails refusal {
    access.tender(db, user, id) fails first and identical(refusal, first)
  }

  ranking.rank(access.tender(db, user, id).job.quantities(), offers(db, user, id))
}

// Whether these are an opened tender's complete bids, cheapest first, or none on any other.
pub spec fn is_saved_ranking(bids: [Ranked], db: State, id: Text) -> Bool {
  if not db.is_opened(id) { return bids.is_empty() }
  has_every_bid = every builder_id: Text {
    if db.total_of(id, builder_id) is not none {
      any bid in bids { bid.builder.id == builder_id }
    }
  }

  has_saved_facts = every bid in bids {
    db.total_of(id, bid.builder.id) == bid.total.units
      and db.prices_of(id, bid.builder.id)?.map(price => price else 0) == bid.prices
      and bid.builder.name == (db.names.row(bid.builder.id) else "")
  }

  is_in_order = every i in 0..bids.size, j in i + 1..bids.size { bids[i].is_ahead_of(bids[j]) }
  has_every_bid and has_saved_facts and is_in_order
}

// Whether these are all the bids on an opened tender, as they were sealed, or none on any other.
pub spec fn are_saved_bids(listed: [Offer], db: State, id: Text) -> Bool {
  if not db.is_opened(id) { return listed.is_empty() }
  (every i in 0..listed.size, j in i + 1..listed.size {
    listed[i].builder.id < listed[j].builder.id
  })
    and (every offer in listed {
      db.prices_of(id, offer.builder.id) == offer.prices
        and offer.builder.name == (db.names.row(offer.builder.id) else "")
    })
    and every builder_id: Text {
      if db.prices_of(id, builder_id) is not none {
        any offer in listed { offer.builder.id == builder_id }
      }
    }
}

fn offers(db: State, user: User, id: Str) -> List<Offer> {
  claim if succeeds { are_saved_bids(result, db, id) }

  // This is what `ranking.rank` requires, here and on the page.
  claim if succeeds and db.is_valid() {
    every offer in result { offer.prices.size == db.tenders.row(id)?.job.lines.size }
  }

  access.opened_bids(db, user, id).map(((builder_id, bid)) => Offer {
    builder: Builder { id: builder_id, name: account.name_of(db, builder_id) },
    prices: bid.prices,
  })
}
