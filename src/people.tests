import calls { Seen }
import test_tabs { css, open_tab }
import server/scenarios { anonymous, checkpoint, wait }
import ./drafting
import ./main { play }
import ./people
import ./reset
import ./roles { Role }
import ./running
import ./sample_jobs { ditch }
import ./scenes { own_prices, published, seal, take_back }
import ./users { id_of, invited, joined, mailed_code, officer, signed_in }

test "an admin invites someone as an officer, demotes them, and disables them"
    with scenarios, test_tabs {
  play(() => {
    (office, since) = (signed_in("admin").open_tab("/"), checkpoint())
    office.click("People")
    office.type("Their name", "ann")
    office.type("Their email", "ann@example.com")
    office.type("Their role", "officer")
    office.click("Invite")
    anonymous().send(Server.reset.set_password(mailed_code("ann", since), "a-password"))

    ann = signed_in("ann")
    expect ann.send(Server.people.list()).size == 2
    office.click("Make ann@example.com builder")
    expect ann.send(Server.people.list()) fails e and e.kind is :forbidden
    office.click("Disable ann@example.com")
    expect ann.send(Server.people.list()) fails e and e.kind is :signed_out
  })
}

test "officers can't give a role, or change their equals or an admin" with scenarios {
  play(() => {
    ((ann, _), _) = (invited("ann", :officer), invited("bo", :officer))
    inviting = Server.people.invite("cy", "cy@example.com", :officer)
    expect ann.send(inviting) fails e and e.kind is :forbidden
    for person in ann.send(Server.people.list()) {
      expect ann.send(Server.people.set_disabled(person.id, true)) fails e and e.kind is :forbidden
    }
  })
}

test "an admin can disable another, even the first, but not themselves" with scenarios {
  play(() => {
    ((ann, ann_id), first) = (invited("ann", :admin), signed_in("admin"))
    ann.send(Server.people.set_disabled(id_of(ann, "admin"), true))
    expect first.send(Server.people.list()) fails e and e.kind is :signed_out
    expect ann.send(Server.people.set_disabled(ann_id, true)) fails e and e.kind is :forbidden
  })
}

test "an invitation can be withdrawn, but an account that's in use can't" with scenarios {
  play(() => {
    ((olga, _), (ann, ann_id), since) = (invited("olga", :officer), invited("ann"), checkpoint())
    olga.send(Server.people.invite("bo", "bo@example.com", :builder))
    code = mailed_code("bo", since)
    olga.send(Server.people.withdraw(id_of(olga, "bo")))
    expect anonymous().send(Server.reset.set_password(code, "a-password")) fails _

    expect olga.send(Server.people.withdraw(ann_id)) fails _
    expect olga.send(Server.people.invite("Crook", "ann@example.com", :builder)) fails _
    expect ann.send(Server.account.my_name()) == "ann"
  })
}

// ## While a tender is taking bids

const shut_out = "A tender is taking bids, so an approved builder can't be disabled or given another role. Try again once every tender has reached its deadline or been canceled."

test "nobody can shut an approved builder out, and the refusal doesn't say who has bid"
    with scenarios, test_tabs {
  play(() => {
    (olga, admin, birch, _) = (officer(), signed_in("admin"), joined("Birch"), joined("Dogwood"))
    id = published(olga, job: ditch())
    seal(birch, id, [13, 100])
    for firm_id in [id_of(olga, "Birch"), id_of(olga, "Dogwood")] {
      for staff in [olga, admin] {
        expect staff.send(Server.people.set_disabled(firm_id, true)) fails e
          and e.kind is :forbidden
          and e.message == shut_out
      }

      for role in [Role.officer, Role.admin] {
        expect admin.send(Server.people.set_role(firm_id, role)) fails e
          and e.kind is :forbidden
          and e.message == shut_out
      }
    }

    tab = olga.open_tab("/people")
    tab.click("Disable Birch@example.com")
    expect tab.has_text(css("body"), shut_out)

    seal(birch, id, [12, 100])
    take_back(birch, id)
    expect own_prices(birch, id) == [none, none]
  })
}

test "a builder can be disabled once no tender is taking bids, and enabled at any time"
    with scenarios {
  play(() => {
    (olga, (_, dogwood_id)) = (officer(), invited("dogwood"))
    (_, second) = (published(olga, due_in: 1h), published(olga, due_in: 48h))
    draft = olga.send(Server.drafting.start(ditch()))
    wait(1h + 1s)
    expect olga.send(Server.people.set_disabled(dogwood_id, true)) fails e and e.message == shut_out
    olga.send(Server.running.cancel(second, "No grant"))
    olga.send(Server.people.set_disabled(dogwood_id, true))

    olga.send(Server.running.publish(draft, Seen.of(ditch()), Clock.now() + 1h))
    olga.send(Server.people.set_disabled(dogwood_id, false))
    seal(signed_in("dogwood"), draft, [13, 100])
  })
}

test "inviting a builder again doesn't give them another role, but their invitation can be deleted"
    with scenarios {
  play(() => {
    admin = signed_in("admin")
    admin.send(Server.people.invite("Elm", "elm@example.com", :builder))
    _ = published(admin)
    expect admin.send(Server.people.invite("Elm", "elm@example.com", :officer)) fails e
      and e.message == shut_out
    admin.send(Server.people.invite("Elm", "elm@example.com", :builder))
    admin.send(Server.people.withdraw(id_of(admin, "elm")))
    admin.send(Server.people.invite("Elm", "elm@example.com", :officer))
  })
}
