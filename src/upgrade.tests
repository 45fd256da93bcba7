// Starts the server on data from before firms had to be approved. before_approval/ has the files
// that commit ef99583 saved in a scene, without the journal's trailing zeros.
//
// Olga has published the ditch, which is due in ten days. Birch and Cedar have bid, and Cedar was
// then made an officer. Dogwood hasn't bid, and Fir is disabled.
import test_tabs { css }
import server/scenarios { kill, start, wait }
import ./main { play_on }
import ./opening
import ./people
import ./running
import ./scenes { own_prices, seal }
import ./tenders
import ./users { id_of, invited, newcomer, signed_in, waiting }

with scenarios

const first_journal: [u8] = embed "before_approval/state.0"
const second_journal: [u8] = embed "before_approval/state.1"
const journal_end: [u8] = embed "before_approval/state.end"

// The scene is given the tender's id.
fn play_on_old_data(scene: fn(Text)) {
  files: [(Str, [u8])] = [
    ("data/state.0", first_journal),
    ("data/state.1", second_journal),
    ("data/state.end", journal_end),
  ]

  play_on(files, () => {
    // Every scene uses the same idempotency keys, which the server remembers for a day.
    wait(26h)
    scene(signed_in("olga").send(Server.tenders.list())[0].id)
  })
}

test "the builders in older data needn't wait, and nor need one who is then invited" {
  play_on_old_data(id => {
    (olga, birch) = (signed_in("olga"), signed_in("Birch"))
    olga.send(Server.people.set_disabled(id_of(olga, "Fir"), false))
    expect waiting(olga).is_empty() and own_prices(birch, id) == [13, 100]
    for builder in [birch, signed_in("Dogwood"), signed_in("Fir"), invited("elm").0] {
      seal(builder, id, [12, 120])
    }

    expect olga.send(Server.tenders.one(id)).bid_count == 5
    expect olga.send(Server.people.set_disabled(id_of(olga, "Birch"), true)) fails e
      and e.message.contains("A tender is taking bids")
  })
}

test "a later start approves nobody, and the officers in older data were never approved" {
  play_on_old_data(_ => {
    (admin, _) = (signed_in("admin"), newcomer("Ash"))
    admin.send(Server.people.set_role(id_of(admin, "olga"), :builder))
    kill()
    start([])
    expect waiting(admin) == ["olga@example.com", "Ash@example.com"]
  })
}

test "an officer whose bid is still sealed can't run its tender, and isn't told how many are in"
    with test_tabs {
  play_on_old_data(id => {
    (cedar, is_canceled) = (signed_in("Cedar"), each(false, true))
    if is_canceled {
      signed_in("olga").send(Server.running.cancel(id, "No grant"))
    }

    expect cedar.send(Server.tenders.one(id)).bid_count is none
    expect cedar.send(Server.tenders.list())[0].bid_count is none
    expect cedar.send(Server.opening.unit_prices(id)) fails e and e.kind is :forbidden
    expect cedar.send(Server.running.cancel(id, "I bid too low")) fails e
      and e.message.contains("You have a bid")
    tab = cedar.open_tab("/tenders/{id}")
    expect tab.count(css(".sealed-bids")) == 0
    expect tab.is_visible("Your bid is $15,100.00") == not is_canceled
  })
}

// ## From before lines had kinds

// Commit 4f58bda saved these in the same way. The water main has been opened, with the bids in
// scenes.tests.
const opened_journal: [u8] = embed "before_kinds/state.0"
const spare_journal: [u8] = embed "before_kinds/state.1"

test "older lines are measured, and keep their totals, flags and tipping points" with test_tabs {
  files: [(Str, [u8])] = [("data/state.0", opened_journal), ("data/state.1", spare_journal)]
  play_on(files, () => {
    wait(52h)
    tab = signed_in("olga").open_tab("/")
    tab.click("Water main")
    expect tab.texts(css(".lines tbody tr > :nth-child(2)")) == List.filled(4, Text("Measured"))
    expect tab.texts(css(".standings b")) == ["$34,000.00", "$35,250.00", "$37,600.00"]
    expect tab.is_visible("Ash is cheapest, but could cost $3,187.50 more than Birch")
    expect tab.is_visible("4 ranges are assumed.")

    tab.click("Unit prices")
    expect tab.texts(css(".price .badge")) == ["50% high", "44% low", "173% high"]
    tab.click("Tipping points")
    expect tab.texts(css(".point b")) == ["1.32 lump sum", "868.42 m³", "16.26 m³", "7.78 each"]
  })
}
