import test_tabs { css }
import server/scenarios { wait }
import ./main { play }
import ./running
import ./sample_jobs { ditch, mill_road, storm_drain, water_main }
import ./scenes { correction, published, seal }
import ./screens { add_line, table_rows }
import ./tenders
import ./users { joined, officer }

with scenarios

test "an officer starts a tender, lists its lines, and deletes it" with test_tabs {
  play(() => {
    tab = officer().open_tab("/")
    tab.click("New tender")
    tab.type("Title", "Library roof")
    tab.click("Start a draft")
    add_line(tab, 1, "Slates", "1,250.5", "m²")
    add_line(tab, 2, "A mistake", "1", "each")
    add_line(tab, 3, "Gutters", "0", "m")
    tab.click("Remove line 2")
    tab.click("Save")
    expect tab.is_visible("Enter a quantity above 0, up to 10,000,000.")
    tab.type("Quantity 2", "48")
    tab.click("Save")
    expect table_rows(tab, ".lines") == [
      "1 Slates | Measured | 1,250.5 m² | 937.88 to 1,563.12 m² assumed",
      "2 Gutters | Measured | 48 m | 36 to 60 m assumed",
    ]

    tab.click("Delete")
    tab.click("Delete it")
    expect tab.is_visible("There are no tenders yet.")
  })
}

test "lines are put in order by the keys" with test_tabs {
  play(() => {
    olga = officer()
    id = olga.send(Server.drafting.start(storm_drain()))
    tab = olga.open_tab("/tenders/{id}/edit")
    tab.focus("Move line 1")
    for key in ["space", "down", "down", "space"] { tab.press(key) }
    tab.click("Save")
    expect olga.send(Server.tenders.one(id)).job.lines.map(line => line.id) == [2, 3, 1, 4]
  })
}

test "a line that was added and not saved keeps its place through a reload" with test_tabs {
  play(() => {
    olga = officer()
    id = olga.send(Server.drafting.start(ditch()))
    tab = olga.open_tab("/tenders/{id}/edit")
    add_line(tab, 3, "Topsoil", "50", "m³")
    tab.click("Add a line")
    wait(2s)
    tab.reload()
    tab.click("Remove line 4")
    tab.click("Save")
    expect olga.send(Server.tenders.one(id)).job.lines.map(line => line.work)
      == ["Digging", "Rock", "Topsoil"]
  })
}

test "Cancel drops what was typed in the editor" with test_tabs {
  play(() => {
    olga = officer()
    id = published(olga, job: mill_road())
    tab = olga.open_tab("/tenders/{id}/edit")
    tab.type("Quantity 2", "50")
    wait(2s)
    tab.click("Cancel")
    expect tab.address() == "/tenders/{id}" and tab.count(css(".history li")) == 1
    tab.click("Edit")
    expect tab.value("Quantity 2") == "10.00"
  })
}

test "one officer's edit doesn't overwrite or delete another's" {
  play(() => {
    (olga, omar) = (officer(), officer("omar"))
    id = olga.send(Server.drafting.start(storm_drain()))
    renamed = correction(storm_drain(), Job { ..storm_drain(), title: "Storm drain, first stage" })
    _ = omar.send(Server.drafting.save(id, renamed))

    emptied = correction(storm_drain(), Job { ..storm_drain(), lines: [] })
    expect olga.send(Server.drafting.save(id, emptied)) fails e and e.code == "changed_elsewhere"
    expect olga.send(Server.drafting.delete(id, Seen.of(storm_drain()))) fails e
      and e.code == "changed_elsewhere"
  })
}

test "a builder can't see, write or publish a draft" {
  play(() => {
    (id, ann) = (officer().send(Server.drafting.start(storm_drain())), joined("ann"))
    expect ann.send(Server.tenders.list()).is_empty()
    expect ann.send(Server.tenders.one(id)) fails e and e.kind is :not_found
    expect ann.send(Server.drafting.start(storm_drain())) fails e and e.kind is :forbidden
    expect ann.send(Server.running.publish(id, Seen.of(storm_drain()), Clock.now() + 1h)) fails e
      and e.kind is :forbidden
  })
}

// ## Kinds

test "a line's kind is corrected like the rest of the job, is shown to builders, and locks"
    with test_tabs {
  play(() => {
    (olga, ash) = (officer(), joined("Ash"))
    id = published(olga, job: water_main())
    tab = olga.open_tab("/tenders/{id}/edit")
    tab.type("Kind 3", "Counted")
    tab.click("Save")
    expect tab.is_visible("The job was corrected")
    expect table_rows(ash.open_tab("/tenders/{id}"), ".lines") == [
      "1 Mobilization | Lump sum | 1 lump sum",
      "2 Digging | Measured | 1,000 m³",
      "3 Rock | Counted | 10 m³",
      "4 Hydrants | Counted | 5 each",
    ]

    seal(ash, id, [9000, 10, 300, 2400])
    undoing = correction(olga.send(Server.tenders.one(id)).job, water_main())
    expect olga.send(Server.drafting.save(id, undoing)) fails e and e.message.contains("locked")
  })
}

test "the server refuses 5.5 hydrants, or two of a lump sum" {
  play(() => {
    (fit, unfit) = each((":5.00", ":5.50"), (":1.00", ":2.00"))
    starting = Server.drafting.start(water_main())
    reply = officer().post(starting.path, starting.body.replace(fit, unfit))
    expect reply.status() == 400 and reply.body.contains("a lump sum is always 1")
  })
}
