// What officers and admins do to other people's accounts. Each can change those of a lower rank,
// and admins can also demote or disable each other. Nobody can change their own, so an admin is
// always left. While a tender is taking bids, nobody can shut an approved builder out.
//
// Nothing here sets a password or an address, since whoever can do that can sign in as anyone, and
// read what's private to them. People choose their own passwords, by a link that's mailed to them.
import calls
import server/backend { After, Staff, Tx }
import server/members
import server/password_reset
import server/rules
import ./access
import ./account
import ./account { UserName }
import ./account_mail
import ./roles
import ./roles { Role }
import ./state { database, State }
import ./visible_name

// If the role went to whoever joined first, a stranger could take over a new server. If no admin
// can sign in, a new ADMIN_EMAIL adds another, who can then disable the old ones.
pub fn add_first_admin() {
  members.add_admin_from_env_with(
    "ADMIN_EMAIL",
    "ADMIN_PASSWORD",
    database,
    Role.admin.rank(),
    (draft, admin) => { draft.state.names.insert(admin.id, "Admin") },
  )
}

// Builders who joined before firms had to be approved don't wait, even if they're disabled today.
pub fn approve_earlier_builders() {
  if database.state().has_approvals { return }
  database.change(rules.no_caller(), (db, tx) => {
    if db.has_approvals { return }
    for member in tx.members.list().items {
      if access.is_builder(member) { db.approved.put(member.id, ()) }
    }

    db.has_approvals = true
  })
}

pub data Person {
  key id: Text,
  name: Text,
  email: Text,
  role: Role,
  is_invited: Bool,
  is_disabled: Bool,
  is_waiting: Bool,
  may_change: Bool,
}

// The waiting firms come first, and otherwise people are in the order that they joined.
export query list(staff: Staff) -> List<Person> {
  everyone = database.members().list().items.map(member => Person {
    id: member.id,
    name: account.name_of(database.state(), member.id),
    email: member.name,
    role: roles.with_rank(member.role),
    is_invited: member.invited,
    is_disabled: member.disabled,
    is_waiting: access.is_waiting(database.state(), member),
    may_change: member.role < staff.role
      or (member.role == staff.role and staff.role >= Role.admin.rank() and member.id != staff.id),
  })

  everyone.sorted_by(person => not person.is_waiting)
}

export query waiting_count(_: Staff) -> Int {
  database.members().list().items.count(member => access.is_waiting(database.state(), member))
}

// Approving a firm twice does no harm, since two officers may do it at once.
export mutation approve(_: Staff, edit db: State, edit tx: Tx, id: Text) {
  if db.approved.has(id) { return }
  member = tx.members.get(id) else fail calls.not_found()
  if not access.is_waiting(db, member) {
    fail calls.invalid("This account is disabled or isn't a builder's, so it can't be approved.")
  }

  db.approved.put(id, ())
}

// Adds a member, and mails them a link. Until they've used it, inviting them again sends a new one.
// Checking the mail settings needs a port, which a transaction can't use. So this returns `After`,
// and Invitation's `save` is the transaction.
export mutation invite(_: Staff, name: UserName, email: Text, role: Role) -> After<Invitation, ()> {
  visible_name.check(name)
  account_mail.check_can_send()
  After(Invitation { name, email, role })
}

data Invitation { name: UserName, email: Text, role: Role }

Invitation is backend.Change {
  fn save(self, staff: Staff, edit db: State, edit tx: Tx) {
    if @role is not :builder { roles.check_at_least(staff.role, :admin) }
    member = password_reset.invite(edit tx, @email, members.as_staff(staff), database)
    give_role(staff, db, edit tx, member.id, @role)
    db.names.put(member.id, @name)
    if @role is :builder { db.approved.put(member.id, ()) }
  }
}

// Removes someone who hasn't accepted, which ends their link and frees their address.
export mutation withdraw(staff: Staff, edit db: State, edit tx: Tx, id: Text) {
  members.withdraw_invitation(edit tx, id, members.as_staff(staff), database)
  db.names.remove(id)
  db.approved.remove(id)
}

export mutation set_role(staff: Staff, edit db: State, edit tx: Tx, id: Text, role: Role) {
  roles.check_at_least(staff.role, :admin)
  give_role(staff, db, edit tx, id, role)
}

pub fn give_role(staff: Staff, db: State, edit tx: Tx, id: Text, role: Role) {
  claim before members.set_role(_, changed_id, rank, _, _) {
    rank == Role.builder.rank() or not db.is_protected(old tx, changed_id)
  }

  if role is not :builder { access.check_may_shut_out(db, tx, id) }
  members.set_role(edit tx, id, role.rank(), members.as_staff(staff), database)
}

// For someone who has left. They're signed out and can't sign in, and their rows stay.
export mutation set_disabled(
  staff: Staff,
  edit db: State,
  edit tx: Tx,
  id: Text,
  is_disabled: Bool,
) {
  claim before members.disable(_, disabled_id, _, _) {
    not (old db).is_protected(old tx, disabled_id)
  }

  if is_disabled {
    access.check_may_shut_out(db, tx, id)
    members.disable(edit tx, id, members.as_staff(staff), database)
  } else {
    members.enable(edit tx, id, members.as_staff(staff), database)
  }
}
