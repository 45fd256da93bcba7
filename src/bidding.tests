import test_tabs { css }
import server/scenarios { count_files_containing, wait }
import ./drafting
import ./main { play }
import ./people
import ./running
import ./sample_jobs { mill_road }
import ./scenes { more_rock, own_prices, published, seal, sealing, take_back }
import ./screens { table_rows, type_prices }
import ./tenders
import ./users { invited, joined, officer, sign_in_by_form, signed_in }

with scenarios

test "a builder changes and withdraws one bid, and the quantities stay locked" {
  play(() => {
    (olga, ann) = (officer(), joined("ann"))
    id = published(olga)
    seal(ann, id, [10, 20, 30, 40])
    seal(ann, id, [10, none, 30, 0])
    expect own_prices(ann, id) == [10, none, 30, 0]
    expect olga.send(Server.tenders.one(id)).bid_count == 1

    take_back(ann, id)
    expect olga.send(Server.tenders.one(id)).bid_count == 0
    expect olga.send(Server.drafting.save(id, more_rock())) fails e
      and e.message == "A bid has come in, so the job and its quantities are locked."
  })
}

test "a bid is refused if it's blank, short of lines, or for quantities that have since changed" {
  play(() => {
    (olga, ann) = (officer(), joined("ann"))
    id = published(olga)
    expect seal(ann, id, [none, none, none, none]) fails e
      and e.message == "Enter at least one price."
    expect seal(ann, id, [10, 20, 30]) fails e and e.message.contains("aren't for this job's lines")

    late = sealing(ann, id, [10, 20, 30, 40])
    _ = olga.send(Server.drafting.save(id, more_rock()))
    expect ann.send(late) fails e and e.message.contains("just corrected this job")
  })
}

test "no bid is made, changed or withdrawn after the deadline or a cancellation" {
  play(() => {
    (olga, ann, bo) = (officer(), joined("ann"), joined("bo"))
    (id, is_canceled) = (published(olga), each(false, true))
    seal(ann, id, [10, 20, 30, 40])
    if is_canceled { olga.send(Server.running.cancel(id, "No grant")) } else { wait(24h) }

    refusal = if is_canceled {
      "This tender has been canceled."
    } else {
      "The deadline has passed."
    }

    expect seal(ann, id, [1, 2, 3, 4]) fails e and e.message == refusal
    expect seal(bo, id, [1, 2, 3, 4]) fails e and e.message == refusal
    expect take_back(ann, id) fails e and e.message == refusal
    expect own_prices(ann, id) == [10, 20, 30, 40]
  })
}

test "changing someone's role doesn't let them both run a tender and bid on it" {
  play(() => {
    (admin, (omar, omar_id), (ann, ann_id)) =
      (signed_in("admin"), invited("omar", :officer), invited("ann"))
    id = published(admin)
    expect seal(omar, id, [1, 2, 3, 4]) fails e and e.kind is :forbidden
    omar.send(Server.running.extend(id, Clock.now() + 48h))
    admin.send(Server.people.set_role(omar_id, :builder))
    admin.send(Server.people.approve(omar_id))
    expect seal(omar, id, [1, 2, 3, 4]) fails e and e.message.contains("has run this tender")

    seal(ann, id, [10, 20, 30, 40])
    wait(49h)
    admin.send(Server.people.set_role(ann_id, :officer))
    expect not ann.send(Server.tenders.one(id)).may_run
    expect ann.send(Server.running.reject(id, "I bid too low")) fails e
      and e.message.contains("You have a bid")
  })
}

// ## Through the page

test "a builder prices a job, finishes an incomplete bid, and withdraws it" with test_tabs {
  play(() => {
    (olga, tab) = (officer(), joined("ann").open_tab("/"))
    office = olga.open_tab("/tenders/{published(olga)}")
    expect office.is_visible("No bids are in") and office.is_visible("Edit")
    tab.reload()
    tab.click("Storm drain")
    tab.click("Price this job")
    type_prices(tab, ["18", "", "118.35", "2,400"])
    expect tab.texts(css(".bid-total")) == ["1 line still to price"]
    tab.click("Seal my bid")
    tab.click("Seal it anyway")
    expect tab.is_visible("Your bid is incomplete")
    expect table_rows(tab, ".lines") == [
      "1 Digging in soil | Measured | 1,200 m³ | $18.00 | $21,600.00",
      "2 Digging in rock | Measured | 80 m³ | Missing | –",
      "3 Concrete pipe | Measured | 340.5 m | $118.35 | $40,298.18",
      "4 Manholes | Measured | 6 each | $2,400.00 | $14,400.00",
    ]

    tab.click("Change my bid")
    tab.type("Price 2", "0")
    expect tab.texts(css(".bid-total")) == ["Your total $76,298.18"]
    tab.click("Seal my bid")
    expect tab.is_visible("Your bid is $76,298.18")
    expect not tab.is_visible("See what you typed and didn't save")
    wait(3s)
    expect office.is_visible("1 sealed bid") and not office.is_visible("Edit")

    tab.click("Withdraw")
    tab.click("Withdraw it")
    expect tab.is_visible("You haven't bid on this job")
  })
}

test "Cancel drops what was typed, and leaves the sealed bid" with test_tabs {
  play(() => {
    (id, ash) = (published(officer(), job: mill_road()), joined("Ash"))
    seal(ash, id, [10, 20, 30, 40])
    tab = ash.open_tab("/tenders/{id}/bid")
    tab.type("Price 1", "99")
    wait(2s)
    tab.click("Cancel")
    expect tab.is_visible("Your bid is $13,440.00")
    expect not tab.is_visible("See what you typed and didn't save")
    tab.click("Change my bid")
    expect tab.value("Price 1") == "10.00"
  })
}

test "withdrawing doesn't promise an erasure that takes up to two days" with test_tabs {
  play(() => {
    (id, ann) = (published(officer(), due_in: 240h), joined("ann"))
    seal(ann, id, [4321.99, 20, 30, 40])
    tab = ann.open_tab("/tenders/{id}")
    tab.click("Withdraw")
    promise = tab.texts(css("dialog")).join("")
    tab.click("Withdraw it")
    tab.close()
    expect count_files_containing("4321.99") > 0
    expect promise.contains("never be opened") and not promise.contains("erased")
    wait(48h)
    expect count_files_containing("4321.99") == 0
  })
}

test "a price that isn't a whole number of cents, or is below zero, stops the bid" with test_tabs {
  play(() => {
    (id, ann) = (published(officer()), joined("ann"))
    tab = ann.open_tab("/tenders/{id}/bid")
    type_prices(tab, [
      "18",
      each("-1", "1.2345", "lots", "10000000.01", "$12,5", "$1.234", "$-1", "1$4"),
      "118.35",
      "2400",
    ])
    tab.click("Seal my bid")
    expect tab.count(css(".field-error")) == 1
    expect ann.send(Server.bidding.mine(id)).sealed_at is none
  })
}

test "a bid is sealed whatever the network does, and unsent prices outlast a reload"
    with test_tabs {
  play(() => {
    (id, ann) = (published(officer()), joined("ann"))
    tab = ann.open_tab("/tenders/{id}/bid")
    type_prices(tab, ["10", "20", "30", "40"])
    wait(2s)
    tab.reload()
    tab.set_network(each(:lost_request(1), :lost_reply(1), :repeat(5s)))
    tab.click("Seal my bid")
    wait(45s)
    expect tab.is_visible("Your bid is $24,055.00")
    tab.visit("/")
    expect table_rows(tab, "main")[0].ends_with("| 4 | Complete")
  })
}

test "unsent prices are gone from a shared computer once their builder signs out" with test_tabs {
  play(() => {
    (id, ann) = (published(officer()), joined("ann"))
    tab = ann.open_tab("/tenders/{id}/bid")
    tab.type("Price 1", "4321.99")
    wait(2s)
    tab.set_allowed(:dialogs, true)
    tab.click("Sign out")
    sign_in_by_form(tab, "ann", "a-password")
    tab.visit("/tenders/{id}/bid")
    expect tab.value("Price 1") == "" and not tab.screen().contains("4321")
  })
}

test "unsent prices can still be read once their tender has been canceled" with test_tabs {
  play(() => {
    (olga, ann) = (officer(), joined("ann"))
    id = published(olga)
    tab = ann.open_tab("/tenders/{id}/bid")
    tab.type("Price 1", "4321.99")
    wait(2s)
    olga.send(Server.running.cancel(id, "To be issued again"))
    tab.reload()
    expect tab.screen().contains("4321.99")
    tab.visit("/tenders/{id}")
    tab.click("See what you typed and didn't save")
    tab.click("Discard")
    tab.visit("/tenders/{id}")
    expect not tab.is_visible("See what you typed and didn't save")
  })
}
