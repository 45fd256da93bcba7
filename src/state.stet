// What the server saves, and the rules that every change has to follow.
import server/backend { User }
import server/members
import server/private_rows { Private }
import server/saved_state
import server/store
import ../share/money { Price }
import ../share/ranges { Range }
import ./roles { Role }
import ./rules
import ./tender { Tender }

pub type UserName = Text
  where not it.is_blank() and it.char_count() <= 100, "Enter a name of up to 100 characters."

// A bid has a price, or none, for each of its job's lines in order. It has no total, since that
// always comes from the prices.
pub data Bid { prices: List<Price?>, email: Text, sealed_at: Moment }

pub data TenderIndexes { opens: store.Due }

pub TenderIndexes is store.Indexes<Text, Tender> {
  fn add_keys(edit self, _id: Text, tender: Tender) {
    if tender.stage is :bidding { @opens.add(tender.deadline) }
  }
}

pub type State {
  // By user id. Show these to others, and not email addresses.
  pub names: store.Table<Text, UserName> = store.Table(),

  // The accounts that an officer has approved as firms, whatever their roles are now.
  pub approved: store.Table<Text, ()> = store.Table(),

  // This is false until the first start has approved the builders from before there was approval.
  pub has_approvals: Bool = false,
  pub tenders: store.Table<Text, Tender, store.InMemory, TenderIndexes> = store.Table(),  // by id

  // By tender and builder. A query can only look inside one through access.unseal.
  pub bids: store.Table<(Text, Text), Private<Bid>> = store.Table(),

  // By tender, with a range or none for each line in order. A tender from before there were ranges
  // may have no row. A query can only look inside one through access.ranges_of.
  pub ranges: store.Table<Text, Private<List<Range?>>> = store.Table(),
}

pub State is store.Tables

pub const database = saved_state.Database<State>.new()

// Users sign in with an email address that they've shown is theirs. Their session is in a cookie.
pub const store_options: saved_state.Options = saved_state.Options {
  members: members.Options {
    token_transport: :cookie,
    names: :confirmed_emails,
    top_role: Role.admin.rank(),  // so that an admin who leaves can be removed by another
  },
  // Each save is remembered for a day. At the default of 100,000, a few builders could fill the
  // memory, and their rivals' bids would be refused.
  max_idempotency_keys_per_caller: 1_000,
}

pub State is saved_state.Stored {
  keeps_members = true
  keeps_jobs = true
  staff_role = Role.officer.rank()  // The lowest rank for an export that takes `Staff`.

  // This runs after every change, whichever mutation, job or sign-up made it. If a rule is broken,
  // nothing is saved. Each `proved require` says that no change can break the rule above it.
  fn rules(before: State, after: State, edit tx: saved_state.Tx) {
    // A new table won't compile until it's listed here, as a reminder to give it a rule.
    State { names, approved: _, has_approvals: _, tenders: _, bids: _, ranges: _ } = after

    only_own_name = names.all_changes(before.names, (id, _, _) => id == tx.user_id)
    tx.guard_rule(
      "only an officer can set someone else's name",
      only_own_name or rules.is_officer(tx),
    )

    officer_approves =
      tx.keeps_rule("only an officer approves a firm", rules.approved_by_officer(before, after, tx))
    proved require officer_approves

    stays_approved =
      tx.keeps_rule("an approval is never taken back", rules.stays_approved(before, after))
    proved require stays_approved

    by_officer =
      tx.keeps_rule("only an officer runs a tender", rules.run_by_officer(before, after, tx))
    proved require by_officer

    in_order = tx.keeps_rule("a tender only moves forward", rules.in_order(before, after))
    proved require in_order

    deadline_holds = tx.keeps_rule(
      "a deadline only moves later, and only before it comes",
      rules.deadline_holds(before, after, tx),
    )
    proved require deadline_holds

    stays_sealed = tx.keeps_rule("bids aren't opened early", rules.stays_sealed(before, after, tx))
    proved require stays_sealed

    stays_locked = tx.keeps_rule("a bid locks the job for good", rules.stays_locked(before, after))
    proved require stays_locked

    by_builder =
      tx.keeps_rule("only its builder changes a bid", rules.bid_by_builder(before, after, tx))
    proved require by_builder

    by_approved =
      tx.keeps_rule("only an approved firm seals a bid", rules.bid_by_approved(before, after))
    proved require by_approved

    in_time = tx.keeps_rule("a bid only changes in time", rules.bid_in_time(before, after, tx))
    proved require in_time

    is_neutral =
      tx.keeps_rule("nobody both runs a tender and bids on it", rules.is_neutral(before, after, tx))
    proved require is_neutral

    ranges_by_officer = tx.keeps_rule(
      "changing a range is running the tender",
      rules.ranges_by_officer(before, after, tx),
    )
    proved require ranges_by_officer

    ranges_in_time =
      tx.keeps_rule("a range only changes in time", rules.ranges_in_time(before, after, tx))
    proved require ranges_in_time

    is_recorded = tx.keeps_rule("the history leaves nothing out", rules.is_recorded(before, after))
    proved require is_recorded

    is_truthful = tx.keeps_rule("the history is true", rules.is_truthful(before, after, tx))
    proved require is_truthful

    complete_bid_wins =
      tx.keeps_rule("only a complete bid wins", rules.complete_bid_wins(before, after))
    proved require complete_bid_wins

    is_announced = tx.keeps_rule(
      "an award gives its winner's name and total",
      rules.award_is_announced(before, after),
    )
    proved require is_announced

    is_explained = tx.keeps_rule(
      "a cheaper bid is only passed over with a reason",
      rules.award_is_explained(before, after),
    )
    proved require is_explained
  }

  // This runs after every change too, and on all the rows when a new release first starts.
  fn invariants(before: State, after: State, edit checks: saved_state.Checks) {
    bids_fit = checks.keeps_rule("a bid has an entry for each line", rules.bids_fit(before, after))
    proved require bids_fit

    ranges_fit = checks.keeps_rule("every range fits its line", rules.ranges_fit(before, after))
    proved require ranges_fit

    proved require if before.is_valid() and checks.have_passed() { after.is_valid() }
  }
}

// ## What the claims say about the rows

// A builder's saved bid, whoever may see it. Only a claim can call this.
pub spec fn State.bid_of(self, id: Text, builder_id: Text) -> Bid? {
  (try @bids.row((id, builder_id))).read(private_rows.read_as(builder_id))
}

pub spec fn State.prices_of(self, id: Text, builder_id: Text) -> List<Price?>? {
  @bid_of(id, builder_id)?.prices
}

// What a saved bid comes to in cents. It's none if there's no such bid, or a price is missing.
pub spec fn State.total_of(self, id: Text, builder_id: Text) -> Int? {
  (lines, prices) = ((try @tenders.row(id)).job.lines, try @prices_of(id, builder_id))
  if prices.size != lines.size or prices.has(none) { return none }
  money.cost(lines.map(line => line.quantity), prices.map(price => price else 0))
}

// The range that's saved for the line at that position, whoever may see it.
pub spec fn State.range_of(self, id: Text, at: Int) -> Range? {
  try (try (try @ranges.row(id)).read(private_rows.read_as(id))).get(at)
}

pub spec fn State.is_opened(self, id: Text) -> Bool {
  @tenders.row(id)?.stage is some(:opened | :awarded | :rejected)
}

// Whether the user may know more of a tender's bids than a builder does. This doesn't ask
// access.stet, or a mistake there would change the rule along with the code.
pub spec fn State.is_overseen_by(self, user: User, id: Text) -> Bool {
  user.role >= Role.officer.rank() and @bids.row((id, user.id)) is none
}

// Whether the account is an approved builder's, at a time when some tender is taking bids.
pub spec fn State.is_protected(self, tx: saved_state.Tx, user_id: Text) -> Bool {
  tx.members.get(user_id) is some(member)
    and member.role < Role.officer.rank()
    and @approved.row(user_id) is not none
    and any id: Text {
      @tenders.row(id) is some(tender)
        and tender.stage is :bidding
        and tender.deadline is some(deadline)
        and tx.now < deadline
    }
}

// Every saved bid is its builder's, and has an entry for each line of a job that's locked.
pub spec fn State.is_valid(self) -> Bool {
  every id: Text, builder_id: Text {
    if @bids.row((id, builder_id)) is not none {
      @tenders.row(id) is some(tender)
        and tender.is_locked
        and @prices_of(id, builder_id)?.size == tender.job.lines.size
    }
  }
}

pub proof fn new_state_is_valid() { claim State {}.is_valid() }
