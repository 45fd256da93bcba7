import calls { Edit, Seen }
import test_tabs
import server/access_test { Customer }
import server/request_search
import server/scenarios { TestClient, anonymous, becomes_true, wait }
import server/two_worlds
import ./drafting
import ./main { play }
import ./opening
import ./people
import ./roles { Role }
import ./running
import ./sample_jobs { bare_plan, storm_drain, water_main, water_plan }
import ./scenes { correction, published, published_with, seal, sealing, take_back }
import ./users { id_of, invited, joined, newcomer, officer, signed_in }

// This fails if a user can see or change what's another's, or use what's only for staff. It finds
// each export by itself, and the list is what's meant to be shared.
test "each route keeps users apart" with scenarios {
  set_time_limit(5m)
  access_test.run(play, set_up_users, [
    :shared("/_calls/account/join"),
    :shared("/_calls/reset/*"),
    :shared("/_calls/tenders/*"),  // A published tender is for every builder to read and bid on.
    :shared_input("/_calls/bidding/*", "id"),
    :shared("/_calls/opening/standings"),
  ])
}

// The test above lets a `:shared` route send anything. Each of the next ones plays a scene twice,
// changing only a secret, and fails if any route then sends an outsider something different.
test "until the opening, nobody else can tell what a bid's prices are, or whether it's complete"
    with scenarios {
  set_time_limit(5m)
  is_canceled = each(false, true)
  two_worlds.run(play, worlds => {
    (olga, ann, bo) = (officer(), joined("ann"), joined("bo"))
    id = published(olga)
    seal(bo, id, [15, 25, 35, 45])
    _ = worlds.secretly_either(
      owner: ann,
      outsiders: [copy olga, signed_in("admin"), bo, anonymous()],
      () => ann.post_call(sealing(ann, id, [10, 20, 30, 40])),
      () => ann.post_call(sealing(ann, id, [90, none, 70, 60])),
    )

    if is_canceled {
      olga.send(Server.running.cancel(id, "No grant"))
      wait(25h)
    }
  })
}

test "a builder can't tell whether anyone else has bid" with scenarios {
  set_time_limit(5m)
  two_worlds.run(play, worlds => {
    (id, ann, bo) = (published(officer()), joined("ann"), joined("bo"))
    _ = worlds.secretly(owner: ann, outsiders: [copy bo], () => ann.post_call(sealing(ann, id, [
      10, 20, 30, 40,
    ])))

    seal(bo, id, [15, 25, 35, 45])
    take_back(bo, id)
  })
}

// The tests above only send requests, and an open page is also sent changes as they happen.
test "a builder's open page is sent nothing when a rival bids" with scenarios, test_tabs {
  play(() => {
    (id, ann) = (published(officer()), joined("ann"))
    tab = joined("bo").open_tab(each("/", "/tenders/{id}", "/tenders/{id}/bid"))
    wait(3s)
    before = tab.received_text()
    seal(ann, id, [10, 20, 30, 40])
    wait(3s)
    expect tab.received_text() == before

    signed_in("admin").send(Server.running.extend(id, Clock.now() + 48h))
    expect becomes_true(3s, () => tab.received_text() != before)
  })
}

test "until the opening, an officer can't tell whose bids are in" with scenarios {
  set_time_limit(5m)
  is_canceled = each(false, true)
  two_worlds.run(play, worlds => {
    (olga, ann, bo) = (officer(), joined("ann"), joined("bo"))
    id = published(olga)
    (anns, bos) = (sealing(ann, id, [10, 20, 30, 40]), sealing(bo, id, [10, 20, 30, 40]))
    _ = worlds.secretly_either(
      owner: ann,
      outsiders: [copy olga, signed_in("admin")],
      () => ann.post_call(anns),
      () => bo.post_call(bos),
    )

    if is_canceled {
      olga.send(Server.running.cancel(id, "No grant"))
      wait(25h)
    }
  })
}

// Both of Ann's complete bids come to $24,055.00, as Bo's does, so the order of a tie is tried too.
test "after the opening, a builder learns another's total and nothing of its unit prices"
    with scenarios {
  set_time_limit(5m)
  is_complete = each(true, false)
  two_worlds.run(play, worlds => {
    (olga, ann, bo) = (officer(), joined("ann"), joined("bo"))
    id = published(olga)
    seal(bo, id, [10, 20, 30, 40])
    _ = worlds.secretly_either(
      owner: ann,
      outsiders: [bo, anonymous()],
      () => ann.post_call(
        sealing(ann, id, if is_complete { [9, 35, 30, 40] } else { [9, none, 30, 40] })
      ),
      () => ann.post_call(
        sealing(ann, id, if is_complete { [11, 8, 30, 0] } else { [none, none, 7, none] })
      ),
    )

    wait(25h)
    winner = copy olga.send(Server.opening.standings(id))[0].builder
    olga.send(Server.running.award(id, winner.id, none))
  })
}

test "nobody can tell what a withdrawn bid's prices were, even after the opening" with scenarios {
  set_time_limit(5m)
  two_worlds.run(play, worlds => {
    (olga, (ann, ann_id), bo) = (officer(), invited("ann"), joined("bo"))
    id = published(olga)
    seal(bo, id, [15, 25, 35, 45])
    _ = worlds.secretly_either(
      owner: ann,
      outsiders: [copy olga, copy bo],
      () => ann.post_call(sealing(ann, id, [10, 20, 30, 40])),
      () => ann.post_call(sealing(ann, id, [90, none, 70, 60])),
    )

    take_back(ann, id)
    wait(25h)

    // The test can't find this route's arguments by itself.
    for outsider in [olga, bo] { _ = outsider.post_call(Server.people.withdraw(ann_id)) }
  })
}

test "no builder, and no officer with a bid, can tell what a tender's ranges are" with scenarios {
  set_time_limit(5m)
  is_awarded = each(false, true)
  two_worlds.run(play, worlds => {
    (olga, ann, (cy, cy_id)) = (officer(), joined("ann"), invited("cy"))
    id = published(olga, job: water_main())
    seal(cy, id, [6000, 18, 110, 2500])
    ranging = Server.drafting.save(id, Edit.of(bare_plan(water_main()), water_plan()))
    _ = worlds.secretly(
      owner: olga,
      outsiders: [copy ann, copy cy, anonymous()],
      () => olga.post_call(ranging),
    )

    seal(ann, id, [9000, 10, 300, 2400])
    if is_awarded {
      wait(25h)
      signed_in("admin").send(Server.people.set_role(cy_id, :admin))
      olga.send(Server.running.award(id, cy_id, "Best value"))

      // A refusal mustn't say whether a guess was right, and a copy mustn't bring them along.
      _ = cy.post_call(ranging)
      _ = cy.post_call(Server.drafting.save_ranges(id, Edit.of(water_plan(), water_plan())))
      _ = cy.send(Server.drafting.job_to_edit(cy.send(Server.drafting.start_from(id))))
    }
  })
}

test "only officers can tell what a builder's email address is" with scenarios {
  set_time_limit(5m)
  two_worlds.run(play, worlds => {
    (admin, (bo, _)) = (signed_in("admin"), invited("bo"))
    _ = worlds.secretly_either(
      owner: admin,
      outsiders: [bo, anonymous()],
      () => admin.post_call(Server.people.invite("Ann", "ann@example.com", :builder)),
      () => admin.post_call(Server.people.invite("Ann", "amy@example.com", :builder)),
    )
  })
}

test "a builder can't tell whether another firm has been approved" with scenarios {
  set_time_limit(5m)
  two_worlds.run(play, worlds => {
    (olga, _, bo, cy) = (officer(), newcomer("ann"), joined("bo"), newcomer("cy"))
    (id, approving) = (published(olga), Server.people.approve(id_of(olga, "ann")))
    _ = worlds.secretly(
      owner: olga,
      outsiders: [bo, cy, anonymous()],
      () => olga.post_call(approving),
    )

    for outsider in [bo, cy] {
      _ = outsider.post_call(sealing(outsider, id, [10, 20, 30, 40]))
    }
  })
}

test "no request breaks a rule, or gets a 500" (seed: request_search.Seed) with scenarios {
  set_time_limit(5m)
  request_search.run(play, seed, set_up_users)
}

// List what a lower role may use after `except`, so that a route that's added later is refused too.
const only_for_admins = """
  /_calls/people/* except /_calls/people/list /_calls/people/invite /_calls/people/withdraw
  /_calls/people/set_disabled /_calls/people/approve /_calls/people/waiting_count
  """

// This is called for each of two users, on one server. If the test can't make an export work, it
// prints a line to add here, and a release waits for that.
fn set_up_users(name: Str) -> Customer {
  (user, signed_out, admin) = (joined(name), joined("old-{name}"), signed_in("admin"))
  expect signed_out.post("/_calls/sign_out", "").status() == 204
  ((clerk, _), (leaver, leaver_id)) =
    (invited("clerk-{name}", :officer), invited("left-{name}", :officer))
  waiting = newcomer("new-{name}")
  (_, spare_id) = invited("spare-{name}", :officer)
  for role in [Role.admin, Role.officer] { admin.send(Server.people.set_role(spare_id, role)) }
  run_tenders(admin, user)
  Customer {
    people: [user, waiting],
    staff: [copy admin, copy clerk],  // They may see every user's data.
    staff_only: [
      "/_calls/people/*", "/_calls/drafting/*", "/_calls/running/*", "/_calls/opening/unit_prices",
      "/_calls/awards/*",
    ],
    refused: [(signed_out, "/_calls/account/my_name"), (clerk, only_for_admins)],
    leavers: [(leaver, admin.new_call(Server.people.set_disabled(leaver_id, true)))],
  }
}

// Takes tenders through each step, so that the tests above have a request of each kind to vary.
fn run_tenders(admin: TestClient, builder: TestClient) {
  admin.send(
    Server.drafting.delete(admin.send(Server.drafting.start(storm_drain())), Seen.of(storm_drain()))
  )
  (awarded, rejected) = (published(admin, due_in: 3s), published(admin, due_in: 3s))
  seal(builder, awarded, [10, 20, 30, 40])
  wait(4s)
  winner = copy admin.send(Server.opening.standings(awarded))[0].builder
  admin.send(Server.running.award(awarded, winner.id, none))
  admin.send(Server.running.reject(rejected, "Nobody bid."))

  _ = admin.send(Server.drafting.start(storm_drain()))
  _ = admin.send(Server.drafting.start_from(published_with(admin, water_plan())))
  id = published(admin)
  _ = admin.send(Server.drafting.save(id, correction(storm_drain(), storm_drain())))
  _ = admin.send(Server.drafting.save_ranges(id, correction(storm_drain(), storm_drain())))
  seal(builder, id, [10, 20, 30, 40])
  take_back(builder, id)
  seal(builder, id, [10, 20, 30, 40])
}
