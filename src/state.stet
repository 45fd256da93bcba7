// What the server saves, and the rules that every change has to follow.
import server/members
import server/private_rows { Private }
import server/saved_state
import server/store
import ../share/money { Price }
import ./roles { Role }
import ./tender { Tender }
import ./tender_rules

pub type UserName = Text
  where not it.is_blank() and it.char_count() <= 100, "Enter a name of up to 100 characters."

// A bid has a price, or none, for each of its job's lines in order. It has no total, since that
// always comes from the prices.
pub data Bid { prices: List<Price?>, email: Text, sealed_at: Moment }

pub data TenderIndexes { opens: store.Due }

pub TenderIndexes is store.Indexes<Text, Tender> {
  fn add_keys(edit self, _id: Text, tender: Tender) {
    if tender.stage is :bidding { @opens.add(tender.deadline) }
  }
}

pub type State {
  // By user id. Show these to others, and not email addresses.
  pub names: store.Table<Text, UserName> = store.Table(),
  pub tenders: store.Table<Text, Tender, store.InMemory, TenderIndexes> = store.Table(),  // by id

  // By tender and builder. Only access.unseal can look inside one.
  pub bids: store.Table<(Text, Text), Private<Bid>> = store.Table(),
}

pub State is store.Tables

pub const database = saved_state.Database<State>.new()

// Users sign in with an email address that they've shown is theirs. Their session is in a cookie.
pub const store_options: saved_state.Options = saved_state.Options {
  members: members.Options {
    token_transport: :cookie,
    names: :confirmed_emails,
    top_role: Role.admin.rank(),  // so that an admin who leaves can be removed by another
  },
}

pub State is saved_state.Stored {
  keeps_members = true
  keeps_jobs = true
  staff_role = Role.officer.rank()  // The lowest rank for an export that takes `Staff`.

  // This runs after every change, whichever mutation, job or sign-up made it. If a rule is broken,
  // nothing is saved.
  fn rules(before: State, after: State, edit tx: saved_state.Tx) {
    State { names, tenders, bids } = after
    is_officer = tx.role >= Role.officer.rank()

    only_own_name = names.all_changes(before.names, (member_id, _, _) => member_id == tx.user_id)
    tx.guard_rule("only an officer can set someone else's name", only_own_name or is_officer)

    by_officer = tenders.all_changes(
      before.tenders,
      (_, was, next) => is_officer or tender_rules.needs_no_officer(was, next),
    )
    tx.guard_rule("only an officer runs a tender", by_officer)

    in_order =
      tenders.all_changes(before.tenders, (_, was, next) => tender_rules.keeps_order(was, next))
    tx.guard_rule("a tender only moves forward, and its history is never rewritten", in_order)

    deadline_holds = tenders.all_changes(
      before.tenders,
      (_, was, next) => tender_rules.keeps_deadline(was, next, tx.now),
    )
    tx.guard_rule("a deadline is never brought forward, or moved once it has come", deadline_holds)

    opens_on_time = tenders.all_changes(
      before.tenders,
      (_, was, next) => tender_rules.stays_sealed(was, next, tx.now),
    )
    tx.guard_rule("bids aren't opened before the deadline", opens_on_time)

    stays_locked =
      tenders.all_changes(before.tenders, (_, was, next) => tender_rules.keeps_lock(was, next))
    tx.guard_rule("a job that's locked never changes", stays_locked)

    locks_job = bids.all_changes(before.bids, ((id, _), _, next) => {
      next is none
        or (tenders.get(id) is some(tender)
          and tender.is_locked
          and before.tenders.get(id)?.job == tender.job)
    })

    tx.guard_rule("a bid locks the job that it prices", locks_job)

    by_builder = bids.all_changes(before.bids, ((_, builder_id), _, next) => {
      builder_id == tx.user_id and (next is none or next?.owner == builder_id)
    })

    tx.guard_rule("only its builder makes, changes or withdraws a bid", by_builder)

    in_time = bids.all_changes(before.bids, ((id, _), _, _) => {
      before.tenders.get(id) is some(tender)
        and tender.stage is :bidding
        and tender.deadline is some(deadline)
        and tx.now < deadline
    })

    tx.guard_rule("a bid only changes before the deadline", in_time)

    by_outsider = bids.all_changes(before.bids, ((id, builder_id), _, next) => {
      next is none
        or (not is_officer
          and tenders.get(id) is some(tender)
          and not tender.officer_ids.has(builder_id))
    })

    by_neutral = tenders.all_changes(before.tenders, (id, was, next) => {
      tender_rules.needs_no_officer(was, next) or was is none or not bids.has((id, tx.user_id))
    })

    tx.guard_rule("nobody both runs a tender and bids on it", by_outsider and by_neutral)
  }
}
