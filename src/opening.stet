// What the bids turn out to be, once they've been opened.
import fields
import server/backend { Staff, User }
import ../share/money { Money }
import ../share/ranking { Builder, Offer, Ranked }
import ./access
import ./account
import ./state { State }

// A line of the results, as it would be read out. An incomplete bid has no place and no total.
// `email` is only for officers, who need it to tell two firms of one name apart.
pub data Standing {
  builder: Builder,
  email: Text?,
  is_own: Bool,
  place: Int? = none,
  total: Money? = none,
}

pub Standing is fields.Fields

// Gives the ranked bids and then the incomplete ones. It's empty until the opening.
export query standings(user: User, db: State, id: Text) -> List<Standing> {
  claim if succeeds and not db.is_opened(id) { result.is_empty() }

  // Every saved bid is listed once, with the total of its saved prices, or none if one is missing.
  claim if succeeds { result.all_distinct(row => row.builder.id) }
  claim if succeeds and db.is_opened(id) {
    every builder_id: Text {
      (db.prices_of(id, builder_id) is not none)
        == any row in result { row.builder.id == builder_id }
    }
  }

  claim if succeeds {
    every row in result { row.total?.units == db.total_of(id, row.builder.id) }
  }

  // The cheapest comes first, and the incomplete bids last.
  claim if succeeds {
    every i in 0..result.size, j in i..result.size {
      if result[j].total is some(later) { result[i].total is some(earlier) and earlier <= later }
    }
  }

  // A place is one more than the number of cheaper bids, and an incomplete bid has none.
  claim if succeeds {
    every row in result {
      row.place == row.total.map(
        total => 1 + result.count(other => other.total is some(less) and less < total)
      )
    }
  }

  in_order = ranking_of(db, user, id)
  ranked = in_order.map(bid => Standing {
    ..unranked(db, user, id, bid.builder),
    place: bid.place_in(in_order),
    total: bid.total,
  })

  incomplete = offers(db, user, id).filter(offer => not offer.is_complete())
  ranked + incomplete.map(offer => unranked(db, user, id, offer.builder))
}

fn unranked(db: State, user: User, id: Str, builder: Builder) -> Standing {
  Standing {
    builder,
    email: access.bidder_email(db, user, id, builder.id),
    is_own: builder.id == user.id,
  }
}

// Gives every bid's unit prices. It's empty until the opening.
export query unit_prices(officer: Staff, db: State, id: Text) -> List<Offer> {
  claim if succeeds { are_saved_bids(result, db, id) }

  offers(db, User.of_staff(officer), id)
}

pub fn ranking_of(db: State, user: User, id: Str) -> List<Ranked> {
  claim if succeeds { result.all_distinct(bid => bid.builder.id) }
  claim if succeeds and not db.is_opened(id) { result.is_empty() }
  claim if succeeds {
    every bid in result {
      db.total_of(id, bid.builder.id) == bid.total.units
        and bid.builder.name == (db.names.row(bid.builder.id) else "")
    }
  }

  claim if succeeds and db.is_opened(id) {
    every builder_id: Text {
      if db.total_of(id, builder_id) is not none {
        any bid in result { bid.builder.id == builder_id }
      }
    }
  }

  ranking.rank(access.tender(db, user, id).job.quantities(), offers(db, user, id))
}

// Whether these are all the bids on an opened tender, as they were sealed, or none on any other.
spec fn are_saved_bids(listed: [Offer], db: State, id: Text) -> Bool {
  if not db.is_opened(id) { return listed.is_empty() }
  listed.all_distinct(offer => offer.builder.id)
    and (every offer in listed { db.prices_of(id, offer.builder.id) == offer.prices })
    and every builder_id: Text {
      if db.prices_of(id, builder_id) is not none {
        any offer in listed { offer.builder.id == builder_id }
      }
    }
}

fn offers(db: State, user: User, id: Str) -> List<Offer> {
  claim if succeeds { are_saved_bids(result, db, id) }

  // This is what `ranking.rank` requires, here and on the page.
  claim if succeeds and db.is_valid() {
    every offer in result { offer.prices.size == db.tenders.row(id)?.job.lines.size }
  }

  access.opened_bids(db, user, id).map(((builder_id, bid)) => Offer {
    builder: Builder { id: builder_id, name: account.name_of(db, builder_id) },
    prices: bid.prices,
  })
}
