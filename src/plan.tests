import calls { Edit }
import test_tabs { BrowserTab, css }
import server/scenarios { TestClient, kill, start, wait }
import ./drafting
import ./main { play }
import ./people
import ./running
import ./sample_jobs { bare_plan, describe_line, mill_road, water_main, water_plan }
import ./scenes { opened_water_main, published, published_with, seal, widening }
import ./screens { type_prices, type_range }
import ./tenders
import ./users { id_of, invited, joined, officer, signed_in }

with scenarios

// The water main's plan, with these figures for the line at that position.
fn water_plan_with(at: Size, quantity: Estimate, lowest: Quantity?, highest: Quantity?) -> Plan {
  var planned = water_plan()
  planned.lines[at] = PlannedLine { ..planned.lines[at], quantity, lowest, highest }
  planned
}

test "the server refuses an estimate or a range that doesn't fit its line" {
  play(() => {
    olga = officer()
    id = published_with(olga, water_plan())
    refused: [(Plan, Str)] = [
      (water_plan_with(3, 5.5, none, none), "A counted line takes whole numbers."),
      (water_plan_with(0, 2, none, none), "A lump sum is always 1."),
      (water_plan_with(0, 1, 1, 1), "A lump sum has no range."),
      (water_plan_with(3, 5, 4.5, 6), "A counted line takes whole numbers."),
      (water_plan_with(3, 5, 4, 6.5), "A counted line takes whole numbers."),
      (water_plan_with(2, 10, 11, 40), "This can't be above the estimate."),
      (water_plan_with(2, 10, 5, none), "Give both ends of the range, or neither."),
      (water_plan_with(2, 10, none, 40), "Give both ends of the range, or neither."),
      (water_plan_with(2, 50, 5, 40), "This can't be below the estimate."),
    ]

    for (planned, message) in refused {
      expect olga.send(Server.drafting.save(id, Edit.of(water_plan(), planned))) fails e
        and e.message == message
    }

    expect olga.send(Server.drafting.job_to_edit(id)) == water_plan()
    widest = water_plan_with(3, 5, 0, 20_000_000)
    expect olga.send(Server.drafting.save(id, Edit.of(water_plan(), widest))) == widest
  })
}

test "a plan can't have more lines than a job, or the same one twice" {
  line = copy water_plan().lines[1]
  lines = each(List.filled(2, line), List.filled_by(301, id => PlannedLine { ..line, id }))
  expect Plan { title: "Dam", lines }.split() fails e and e.message.contains("300 different lines")
}

test "an officer types ranges beside the lines, and is shown which doesn't fit" with test_tabs {
  play(() => {
    olga = officer()
    id = published(olga, job: water_main())
    tab = olga.open_tab("/tenders/{id}/edit")
    tab.type("Lowest 2", "950")
    tab.type("Highest 2", "1,100")
    tab.type("Lowest 3", "5")
    tab.click("Save")
    expect tab.texts(css(".field-error")) == ["Give both ends of the range, or neither."]
    expect tab.is_focused("Highest 3")
    tab.type("Highest 3", "40")
    tab.click("Save")
    expect olga.send(Server.drafting.job_to_edit(id)) == water_plan()
    expect tab.count(css(".history li")) == 1

    tab.click("Edit")
    tab.type("Quantity 3", "50")
    tab.type("Highest 3", "80")
    tab.click("Save")
    expect olga.send(Server.drafting.job_to_edit(id)) == water_plan_with(2, 50, 5, 80)
    expect tab.is_visible("The job was corrected")
  })
}

test "Cancel drops the ranges that were typed" with test_tabs {
  play(() => {
    olga = officer()
    tab = olga.open_tab("/tenders/{published(olga, job: mill_road())}/ranges")
    type_range(tab, 2, 5, 40)
    wait(2s)
    tab.click("Cancel")
    expect tab.texts(css(".likely"))[1] == "7.5 to 12.5 m³ assumed"
    tab.click("Change ranges")
    expect tab.value("Lowest 2") == "" and tab.value("Highest 2") == ""
  })
}

// Returns the editor, and the new draft's id.
fn copied(by: TestClient, id: Str) -> (BrowserTab, Text) {
  tab = by.open_tab("/tenders/{id}")
  tab.click("Copy to a new draft")
  draft_id = Text(tab.address().split('/').list()[2])
  (tab, draft_id)
}

test "a range follows its line into a copy and to the top, and is then the copy's own"
    with test_tabs {
  play(() => {
    (olga, omar) = (officer(), officer("omar"))
    id = published_with(olga, water_plan())
    (tab, draft_id) = copied(omar, id)
    tab.type("Highest 2", "1200")
    tab.focus("Move line 3")
    for key in ["space", "up", "up", "space"] { tab.press(key) }
    tab.click("Save")
    expect omar.send(Server.drafting.job_to_edit(draft_id)).lines.map(describe_line) == [
      "Rock, 10.00, m³, Measured, 5.00 to 40.00",
      "Mobilization, 1.00, lump sum, Lump sum, no range",
      "Digging, 1000.00, m³, Measured, 950.00 to 1200.00",
      "Hydrants, 5.00, each, Counted, no range",
    ]

    expect olga.send(Server.drafting.job_to_edit(id)) == water_plan()
  })
}

test "a copy by an officer who bid has the kinds and no ranges, and another's has both"
    with test_tabs {
  play(() => {
    olga = officer()
    id = opened_water_main(olga)
    signed_in("admin").send(Server.people.set_role(id_of(olga, "Cedar"), :officer))
    cedar = signed_in("Cedar")
    expect cedar.send(Server.drafting.job_to_edit(copied(cedar, id).1)) == bare_plan(water_main())
    expect olga.send(Server.drafting.job_to_edit(copied(olga, id).1)) == water_plan()
  })
}

// ## Once the job is locked

test "a range changes under a sealed bid and an open form, and neither builder is sent a thing"
    with test_tabs {
  play(() => {
    (olga, ash) = (officer(), joined("Ash"))
    id = published_with(olga, water_plan(12))
    seal(ash, id, [9000, 10, 300, 2400])
    (ashs, birchs) = (ash.open_tab("/tenders/{id}"), joined("Birch").open_tab("/tenders/{id}/bid"))
    type_prices(birchs, ["$5,000.00", "19.50", "100", "1950"])
    wait(3s)
    sent = (ashs.received_text(), birchs.received_text(), ash.send(Server.tenders.one(id)))

    var recounted = water_plan(12)
    recounted.lines[2].kind = :counted
    expect olga.send(Server.drafting.save(id, Edit.of(water_plan(12), recounted))) fails e
      and e.message.contains("locked")
    tab = olga.open_tab("/tenders/{id}")
    tab.click("Change ranges")
    expect not tab.is_visible("Highest 1")
    tab.type("Highest 3", "9")
    tab.click("Save")
    expect tab.texts(css(".field-error")) == ["This can't be below the estimate."]
    tab.type("Highest 3", "40")
    tab.click("Save")
    wait(3s)
    expect sent == (ashs.received_text(), birchs.received_text(), ash.send(Server.tenders.one(id)))

    birchs.click("Seal my bid")
    expect birchs.is_visible("Your bid is $35,250.00")
    kill()
    start([])
    expect olga.send(Server.drafting.ranges_to_edit(id)) == water_plan(40)
  })
}

test "a save of ranges ignores the rest of its plan, and takes each range by its line" {
  play(() => {
    olga = officer()
    id = published_with(olga, water_plan(12))
    before = olga.send(Server.tenders.one(id))
    var sent = Plan { ..water_plan(40), title: "Another" }
    sent.lines[2].quantity = 30
    sent.lines[1].id = 99
    sent.lines.reverse()
    saving = Server.drafting.save_ranges(id, Edit.of(water_plan(12), sent))
    expect olga.send(saving) == water_plan(40)
    expect olga.send(Server.drafting.ranges_to_edit(id)) == water_plan(40)
    expect olga.send(Server.tenders.one(id)) == before
  })
}

test "from the deadline or a cancellation on, not even an admin changes a range" {
  play(() => {
    (admin, is_canceled) = (signed_in("admin"), each(false, true))
    id = published_with(admin, water_plan(12))
    if is_canceled { admin.send(Server.running.cancel(id, "No grant")) } else { wait(24h) }
    refusal = if is_canceled {
      "This tender has been canceled."
    } else {
      "The deadline has passed."
    }

    expect admin.send(widening(id)) fails e and e.message == refusal
    expect admin.send(Server.drafting.ranges_to_edit(id)) fails e and e.message == refusal
  })
}

test "an officer who has changed a range can't become a builder and bid" {
  play(() => {
    (admin, (omar, omar_id)) = (signed_in("admin"), invited("omar", :officer))
    id = published_with(admin, water_plan(12))
    seal(joined("Ash"), id, [9000, 10, 300, 2400])
    _ = omar.send(widening(id))
    admin.send(Server.people.set_role(omar_id, :builder))
    admin.send(Server.people.approve(omar_id))
    expect seal(omar, id, [1, 2, 3, 4]) fails e and e.message.contains("has run this tender")
  })
}
