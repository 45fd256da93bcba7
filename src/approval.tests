// A firm that joins by itself waits until an officer approves it.
import test_tabs { css }
import server/scenarios { becomes_true, kill, start, wait }
import ../share/job { Job }
import ./drafting
import ./main { play }
import ./people
import ./sample_jobs { bare_plan, ditch }
import ./scenes { correction, own_prices, published, seal }
import ./screens { type_prices }
import ./tenders
import ./users { id_of, invited, joined, newcomer, officer, signed_in, waiting }

with scenarios

test "a firm that has just joined can read a tender, but can't bid on it or lock it" {
  play(() => {
    olga = officer()
    (id, ash) = (published(olga, job: ditch()), newcomer("Ash"))
    expect ash.send(Server.tenders.one(id)).job == ditch()
    expect seal(ash, id, [10, 300]) fails e and e.message.contains("waiting for approval")
    expect olga.send(Server.tenders.one(id)).bid_count == 0
    expect waiting(olga) == ["Ash@example.com"]

    corrected = Job { ..ditch(), title: "Long ditch" }
    expect olga.send(Server.drafting.save(id, correction(ditch(), corrected)))
      == bare_plan(corrected)
  })
}

test "an approval covers the tenders before and after it, and outlasts a restart" {
  play(() => {
    olga = officer()
    (before, ash) = (published(olga, job: ditch()), newcomer("Ash"))
    olga.send(Server.people.approve(id_of(olga, "Ash")))
    officer("omar").send(Server.people.approve(id_of(olga, "Ash")))
    seal(ash, before, [10, 300])
    kill()
    start([])
    seal(ash, before, [11, 300])
    seal(ash, published(olga, job: ditch()), [12, 300])
    expect own_prices(ash, before) == [11, 300] and waiting(olga).is_empty()
  })
}

test "no builder can approve a firm, and no officer can be approved ahead of time" {
  play(() => {
    (olga, ash) = (officer(), newcomer("Ash"))
    for builder in [ash, joined("Birch")] {
      expect builder.send(Server.people.approve(id_of(olga, "Ash"))) fails e
        and e.kind is :forbidden
    }

    expect olga.send(Server.people.approve(id_of(olga, "olga"))) fails e and e.kind is :invalid
    expect olga.send(Server.people.approve("nobody")) fails e and e.kind is :not_found
    expect waiting(olga) == ["Ash@example.com"]
  })
}

test "a firm that's disabled isn't waiting, and can't be approved, until it's enabled" {
  play(() => {
    (olga, _) = (officer(), newcomer("Ash"))
    (_, ash_id) = (published(olga), id_of(olga, "Ash"))
    olga.send(Server.people.set_disabled(ash_id, true))
    expect waiting(olga).is_empty()
    expect olga.send(Server.people.approve(ash_id)) fails e and e.kind is :invalid
    olga.send(Server.people.set_disabled(ash_id, false))
    expect waiting(olga) == ["Ash@example.com"]
  })
}

test "an officer who is made a builder waits, unless they were approved before" {
  play(() => {
    (admin, began_as) = (signed_in("admin"), each("officer", "waiting", "approved", "invited"))
    ann = match began_as {
      "officer" => officer("ann")
      "waiting" => newcomer("ann")
      "approved" => joined("ann")
      else => invited("ann").0
    }

    admin.send(Server.people.set_role(id_of(admin, "ann"), :officer))
    expect waiting(admin).is_empty()
    id = published(admin, job: ditch())
    admin.send(Server.people.set_role(id_of(admin, "ann"), :builder))
    if began_as is "officer" | "waiting" {
      expect waiting(admin) == ["ann@example.com"]
      expect seal(ann, id, [10, 300]) fails e and e.message.contains("waiting for approval")
    } else {
      expect waiting(admin).is_empty()
      seal(ann, id, [10, 300])
    }
  })
}

test "a deleted invitation doesn't approve whoever joins with its address later" {
  play(() => {
    olga = officer()
    olga.send(Server.people.invite("Ash", "ash@example.com", :builder))
    olga.send(Server.people.withdraw(id_of(olga, "ash")))
    wait(1m)
    _ = newcomer("ash")
    expect waiting(olga) == ["ash@example.com"]
  })
}

// ## Through the page

test "a waiting firm is told so before it types, and seals the same prices once it's approved"
    with test_tabs {
  play(() => {
    (olga, warning) = (officer(), "Your firm is waiting for approval")
    (id, ash) = (published(olga, job: ditch()), newcomer("Ash"))
    expect not olga.open_tab("/tenders/{id}").is_visible(warning)
    tab = ash.open_tab("/tenders/{id}")
    expect tab.is_visible(warning)
    tab.click("Price this job")
    expect tab.is_visible(warning)
    type_prices(tab, ["10", "300"])
    expect tab.is_disabled("Seal my bid")
    wait(2s)

    is_closed = each(false, true)
    if is_closed { tab.close() }
    olga.send(Server.people.approve(id_of(olga, "Ash")))
    back = if is_closed { ash.open_tab("/tenders/{id}/bid") } else { tab }
    expect becomes_true(3s, () => not back.is_visible(warning))
    expect back.value("Price 1") == "10" and back.value("Price 2") == "300"
    back.click("Seal my bid")
    expect back.is_visible("Your bid is $13,000.00") and not back.is_visible(warning)
  })
}

test "an officer is told how many firms are waiting, finds them first, and approves one"
    with test_tabs {
  play(() => {
    (olga, birch) = (officer(), joined("Birch"))
    tab = olga.open_tab("/")
    expect tab.count(css(".alert")) == 0
    _ = (newcomer("Ash"), newcomer("Cedar"))
    expect becomes_true(3s, () => tab.is_visible("2 firms are waiting for approval"))
    expect not birch.open_tab("/").screen().contains("waiting")

    tab.click("2 firms are waiting for approval")
    expect tab.texts(css(".list li > div")) == [
      "Ash (Ash@example.com) builder Waiting for approval",
      "Cedar (Cedar@example.com) builder Waiting for approval",
      "Admin (admin@example.com) admin",
      "olga (olga@example.com) officer",
      "Birch (Birch@example.com) builder",
    ]

    tab.click("Approve Ash@example.com")
    tab.click("Approve the firm")
    expect waiting(olga) == ["Cedar@example.com"] and not tab.is_visible("Approve Ash@example.com")
    tab.click("Tenders")
    expect tab.is_visible("1 firm is waiting for approval")
  })
}

test "a waiting firm is marked if another account has its name, and can be disabled mid-tender"
    with test_tabs {
  play(() => {
    (olga, _, name) = (officer(), joined("Ash"), each(" ASH ", "A sh", "Olga", "Ashe"))
    _ = (published(olga), newcomer("crook", firm: name))
    (tab, tenders_tab) = (olga.open_tab("/people"), olga.open_tab("/"))
    expect tab.count(css(".badge", text: "Another account has this name"))
      == if name == "Ashe" { 0 } else { 1 }
    expect tenders_tab.is_visible("1 firm is waiting for approval")

    tab.click("Disable crook@example.com")
    expect tab.count(css(".list .badge")) == 0
    expect becomes_true(3s, () => tenders_tab.count(css(".alert")) == 0)
  })
}
