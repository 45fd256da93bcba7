import test_tabs { css, open_blank_tab }
import time
import server/scenarios { kill, start, wait }
import ./drafting
import ./main { play }
import ./people
import ./sample_jobs { storm_drain }
import ./scenes { correction, opened_storm_drain, published, seal }
import ./screens { table_rows }
import ./tenders
import ./users { id_of, invited, joined, officer, sign_in_by_form, signed_in }

with scenarios

test "publishing takes a line, and a deadline within the coming year" {
  play(() => {
    (olga, bare) = (officer(), Job { title: "Bare" })
    id = olga.send(Server.drafting.start(bare))
    expect olga.send(Server.running.publish(id, Seen.of(bare), Clock.now() + 1h)) fails e
      and e.message == "Builders need at least one line to price."

    _ = olga.send(Server.drafting.save(id, correction(bare, storm_drain())))
    expect olga.send(Server.running.publish(id, Seen.of(bare), Clock.now() + 1h)) fails e
      and e.code == "changed_elsewhere"
    seen = Seen.of(storm_drain())
    expect olga.send(Server.running.publish(id, seen, Clock.now() - 1ms)) fails e
      and e.message == "That time has already passed."
    expect olga.send(Server.running.publish(id, seen, Clock.now() + 367 * 24h)) fails e
      and e.message == "Choose a deadline within a year."

    olga.send(Server.running.publish(id, seen, Clock.now() + 1h))
    expect joined("ann").send(Server.tenders.one(id)).job == storm_drain()
    expect olga.send(Server.running.publish(id, seen, Clock.now() + 1m)) fails e
      and e.message == "This tender has already been published."
    expect olga.send(Server.drafting.delete(id, seen)) fails e
      and e.message == "A published tender stays on the record."
  })
}

// access.tests can't try this, since a draft is only published once.
test "an officer who has been disabled or demoted can't publish their draft" {
  play(() => {
    (admin, (omar, omar_id)) = (signed_in("admin"), invited("omar", :officer))
    id = omar.send(Server.drafting.start(storm_drain()))
    is_disabled = each(true, false)
    if is_disabled {
      admin.send(Server.people.set_disabled(omar_id, true))
    } else {
      admin.send(Server.people.set_role(omar_id, :builder))
    }

    expect omar.send(Server.running.publish(id, Seen.of(storm_drain()), Clock.now() + 1h)) fails e
      and e.kind == if is_disabled { :signed_out } else { :forbidden }
    expect admin.send(Server.tenders.one(id)).stage is :draft
  })
}

test "a tender opens at its extended deadline, which then can't move" {
  play(() => {
    olga = officer()
    id = published(olga)
    expect olga.send(Server.running.extend(id, Clock.now() + 23h)) fails e
      and e.message == "A deadline can only be moved later."
    olga.send(Server.running.extend(id, Clock.now() + 25h))
    wait(25h - 2s)
    expect olga.send(Server.tenders.one(id)).stage is :bidding
    wait(3s)
    expect olga.send(Server.tenders.one(id)).stage is :opened
    expect olga.send(Server.running.extend(id, Clock.now() + 1h)) fails e
      and e.message == "The deadline has passed."
    expect olga.send(Server.running.cancel(id, "Too late")) fails e
      and e.message == "The deadline has passed."
  })
}

test "a tender opens even if the server was down at its deadline, unless it was canceled" {
  play(() => {
    olga = officer()
    (kept, canceled) = (published(olga), published(olga))
    olga.send(Server.running.cancel(canceled, "No grant"))
    kill()
    wait(25h)
    start([])
    wait(1s)
    expect olga.send(Server.tenders.one(kept)).stage is :opened
    expect olga.send(Server.tenders.one(canceled)).stage is :canceled
  })
}

test "an officer publishes, corrects, extends and cancels, and a builder sees each step"
    with test_tabs {
  play(() => {
    olga = officer()
    id = olga.send(Server.drafting.start(storm_drain()))
    tab = olga.open_tab("/tenders/{id}")
    tab.click("Publish")
    tab.type("Deadline", "2027-02-26T12:00")
    tab.click("Publish the tender")
    expect tab.is_visible("That time has already passed.")
    tab.type("Deadline", "2027-03-05T12:00")
    tab.click("Publish the tender")

    builder = joined("ann").open_tab("/")
    expect table_rows(builder, "main")
      == ["Storm drain | Taking bids | Mar 5, 2027, 12:00:00 PM UTC | 4 | None"]
    builder.click("Storm drain")
    expect builder.count(css(".actions")) == 0

    tab.click("Edit")
    tab.type("Quantity 2", "95")
    tab.click("Save")
    tab.click("Extend deadline")
    tab.type("New deadline", "2027-03-08T15:30")
    tab.click("Extend")
    tab.click("Cancel tender")
    tab.type(css("textarea"), "The grant fell through.")
    tab.click("Cancel the tender")
    wait(3s)
    expect table_rows(builder, ".lines")[1] == "2 Digging in rock | Measured | 95 m³"
    expect builder.texts(css(".history p")) == [
      "Canceled: The grant fell through.",
      "Deadline extended to Mar 8, 2027, 3:30:00 PM UTC",
      "The job was corrected",
      "Published, with bids due on Mar 5, 2027, 12:00:00 PM UTC",
    ]

    tab.click("Copy to a new draft")
    expect tab.value("Work 4") == "Manholes" and not tab.address().contains(id)
  })
}

test "a deadline is shown in the reader's time zone, and names it" with test_tabs {
  play(() => {
    olga = officer()
    id = olga.send(Server.drafting.start(storm_drain()))
    deadline = time.parse("2027-03-20T16:00:00Z") else panic("it's a time")
    olga.send(Server.running.publish(id, Seen.of(storm_drain()), deadline))
    tab = open_blank_tab()
    tab.set_time_zone("America/New_York")
    tab.visit("/")
    sign_in_by_form(tab, "olga", "a-password")

    // The clocks there go forward between now and then.
    shown = "Mar 20, 2027, 12:00:00 PM EDT"
    expect tab.is_visible(shown)
    for button in ["Storm drain", "Extend deadline"] { tab.click(button) }
    for part in [".deadline", ".history", "dialog"] { expect tab.has_text(css(part), shown) }
    tab.close()
    wait(20 * 24h)
    later = signed_in("olga").open_tab("/tenders/{id}", browser: "abroad")
    expect later.is_visible("Bidding closed on Mar 20, 2027, 4:00:00 PM UTC")
  })
}

// ## Deciding

test "passing over the cheapest bid takes a reason, which the builders see" with test_tabs {
  play(() => {
    olga = officer()
    id = opened_storm_drain(olga)
    tab = olga.open_tab("/tenders/{id}")
    tab.click("Award the job")
    expect tab.texts(css(".choices label")) == [
      "Ash (Ash@example.com), $93,536.00 Risk $5,928.34 Safest",
      "Birch (Birch@example.com), $94,698.18 Risk $8,252.69",
      "Cedar (Cedar@example.com), $97,520.95 Risk $11,538.70",
      "Dale (Dale@example.com), $106,405.50 Risk $22,486.78",
    ]
    tab.click("Birch (Birch@example.com), $94,698.18 Risk $8,252.69")
    tab.click("Make the final award")
    expect tab.is_visible("Say why the cheapest bid is being passed over.")
    tab.type(css("textarea"), "The survey found more rock.")
    tab.click("Make the final award")
    expect not tab.is_visible("Award the job")

    seen = signed_in("Ash").open_tab("/tenders/{id}").texts(css(".outcome h2, .outcome p"))
    expect seen == ["Awarded to Birch for $94,698.18", "The survey found more rock."]
  })
}

test "an officer can tell two firms of one name apart when awarding" with test_tabs {
  play(() => {
    olga = officer()
    id = published(olga)
    seal(invited("ash", firm: "Ash").0, id, [10, 20, 30, 40])
    seal(invited("crook", firm: "Ash").0, id, [10, 20, 30, 40])
    wait(25h)
    tab = olga.open_tab("/tenders/{id}")
    tab.click("Award the job")
    expect tab.texts(css(".choices label")) == [
      "Ash (ash@example.com), $24,055.00 Risk $0.00 Safest",
      "Ash (crook@example.com), $24,055.00 Risk $0.00 Safest",
    ]
  })
}

test "an incomplete bid can't win, a builder can't award, and an award is final" {
  play(() => {
    olga = officer()
    id = opened_storm_drain(olga)
    expect olga.send(Server.running.award(id, id_of(olga, "Elm"), "Cheap")) fails e
      and e.message == "Only a complete bid can win."

    to_ash = Server.running.award(id, id_of(olga, "Ash"), none)
    expect signed_in("Ash").send(to_ash) fails e and e.kind is :forbidden
    olga.send(to_ash)
    expect olga.send(Server.running.reject(id, "Second thoughts")) fails e
      and e.message == "This tender has already been decided."
    expect olga.send(Server.running.reject(published(olga), "Too soon")) fails e
      and e.message == "The bids haven't been opened."
  })
}

test "an officer rejects every bid" with test_tabs {
  play(() => {
    olga = officer()
    tab = olga.open_tab("/tenders/{opened_storm_drain(olga)}")
    tab.click("Award to nobody")
    tab.type(css("textarea"), "All over budget.")
    tab.click("Reject every bid")
    expect tab.texts(css(".outcome h2, .outcome p"))
      == ["The job went to nobody", "All over budget."]
  })
}
