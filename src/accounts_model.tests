// Plays generated changes to one account, among tenders that come and go, on the server and on a
// plain model of NOTES.md.
import server/scenarios { TestClient, kill, start, wait }
import ./main { play }
import ./people
import ./roles { Role }
import ./running
import ./sample_jobs { ditch }
import ./scenes { published, seal }
import ./users { id_of, invited, newcomer, signed_in }

type Origin = joined | invited_builder | invited_officer

type Step = approve | disable | enable | give(Role) | publish | cancel_newest | wait_an_hour | crash

type Steps = List<Step> where it.size <= 12

data Model {
  role: Role,
  is_approved: Bool,
  is_disabled: Bool = false,
  hours_left: List<Int> = [],  // of each tender that's taking bids, oldest first
}

fn Model.is_waiting(self) -> Bool { @role is :builder and not @is_approved and not @is_disabled }

fn Model.allows(self, step: Step) -> Bool {
  is_protected = @role is :builder and @is_approved and not @hours_left.is_empty()
  match step {
    :approve => @is_approved or @is_waiting()
    :disable | :give(:officer | :admin) => not is_protected
    else => true
  }
}

fn Model.apply(edit self, step: Step) {
  match step {
    :approve => @is_approved = true
    :disable => @is_disabled = true
    :enable => @is_disabled = false
    :give(role) => @role = role
    :publish => @hours_left.push(2)
    :cancel_newest => _ = @hours_left.pop()
    :wait_an_hour => @hours_left = @hours_left.map(left => left - 1).filter(left => left > 0)
    :crash => {}
  }
}

// ## The real server

type Town { admin: TestClient, ann: TestClient, ann_id: Text, tender_ids: List<Text> = [] }

fn Town.take_step(edit self, step: Step, model: Model) {
  match step {
    :approve => @admin.send(Server.people.approve(@ann_id))
    :disable => @admin.send(Server.people.set_disabled(@ann_id, true))
    :enable => {
      @admin.send(Server.people.set_disabled(@ann_id, false))
      if model.is_disabled { @ann = signed_in("ann") }
    }
    :give(role) => @admin.send(Server.people.set_role(@ann_id, role))
    :publish => @tender_ids.push(published(@admin, job: ditch(), due_in: 1.5h))
    :cancel_newest => if @tender_ids.pop() is some(id) and not model.hours_left.is_empty() {
      @admin.send(Server.running.cancel(id, "No grant"))
    }
    :wait_an_hour => wait(1h)
    :crash => {
      kill()
      start([])
    }
  }
}

fn Town.check(self, model: Model) {
  ann = @admin.send(Server.people.list()).first_where(it => it.id == @ann_id)
  expect ann?.role == model.role and ann?.is_disabled == model.is_disabled
  expect ann?.is_waiting == model.is_waiting()
  expect @admin.send(Server.people.waiting_count()) == if model.is_waiting() { 1 } else { 0 }
  if model.hours_left.is_empty() { return }

  id = @tender_ids.last() else panic("one is taking bids")
  if model.role is :builder and model.is_approved and not model.is_disabled {
    seal(@ann, id, [10, 300])
  } else {
    expect seal(@ann, id, [10, 300]) fails e and e.kind is :forbidden | :signed_out
  }
}

test "an account changes, and can bid, just when a plain model says so" (
  origin: Origin,
  steps: Steps,
) with scenarios {
  set_time_limit(5m)
  play(() => {
    role: Role = if origin is :invited_officer { :officer } else { :builder }
    var model = Model { role, is_approved: origin is :invited_builder }
    ann = if origin is :joined { newcomer("ann") } else { invited("ann", role).0 }
    admin = signed_in("admin")
    var town = Town { ann_id: id_of(admin, "ann"), admin, ann }
    for step in steps {
      if model.allows(step) {
        town.take_step(step, model)
        model.apply(step)
      } else {
        expect town.take_step(step, model) fails e and e.kind is :forbidden | :invalid
      }

      town.check(model)
    }
  })
}
