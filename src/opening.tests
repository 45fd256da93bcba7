import test_tabs
import test_tabs { css }
import server/scenarios { becomes_true, wait }
import ../share/money { Price }
import ./main { play }
import ./people
import ./running
import ./sample_jobs { ditch }
import ./scenes { opened_storm_drain, published, seal }
import ./screens { mill_road_tab, table_rows, verdict }
import ./tenders
import ./users { invited, joined, officer, signed_in }

with scenarios

test "the opening ranks the complete bids, and marks the incomplete one" with test_tabs {
  play(() => {
    id = opened_storm_drain(officer())
    expect table_rows(signed_in("Birch").open_tab("/tenders/{id}"), ".standings") == [
      "1 Ash | $93,536.00 | –",
      "2 Birch You | $94,698.18 | $1,162.18 (1.2%)",
      "3 Cedar | $97,520.95 | $3,984.95 (4.3%)",
      "4 Dale | $106,405.50 | $12,869.50 (13.8%)",
      "– Elm | Incomplete | Not ranked",
    ]
  })
}

test "the results appear by themselves at the deadline, and no sooner" with test_tabs {
  play(() => {
    (olga, ann) = (officer(), joined("ann"))
    id = published(olga)
    seal(ann, id, [10, 20, 30, 40])
    wait(24h - 10s)
    (tab, form) = (ann.open_tab("/tenders/{id}"), ann.open_tab("/tenders/{id}/bid"))
    expect olga.send(Server.opening.standings(id)).is_empty() and not tab.is_visible("Ranking")
    expect becomes_true(15s, () => table_rows(tab, ".standings") == ["1 ann You | $24,055.00 | –"])
    expect becomes_true(3s, () => not form.is_visible("Seal my bid"))
  })
}

test "a tender that nobody bid on says so" with test_tabs {
  play(() => {
    olga = officer()
    id = published(olga)
    wait(25h)
    expect olga.open_tab("/tenders/{id}").is_visible("Nobody bid on this job.")
  })
}

test "an officer sees the unit prices side by side, with the odd ones flagged" with test_tabs {
  play(() => {
    olga = officer()
    tab = olga.open_tab("/tenders/{opened_storm_drain(olga)}")
    expect table_rows(tab, ".standings")[0]
      == "1 Ash Ash@example.com | $93,536.00 | – | $5,928.34 Safest"
    tab.click("Unit prices")
    expect tab.texts(css(".prices thead th"))
      == ["Work", "Last awarded", "Ash", "Birch", "Cedar", "Dale", "Elm"]
    expect table_rows(tab, ".prices") == [
      "1 Digging in soil 1,200 m³ | – | 42% low $14.00 | $24.00 | $26.50 | $22.00 | $12.00",
      "2 Digging in rock 80 m³ | – | 107% high $310.00 | $140.00 | $155.00 | $150.00 | Missing",
      "3 Concrete pipe 340.5 m | – | $112.00 | $118.35 | $109.90 | $131.00 | $90.00",
      "4 Manholes 6 each | – | $2,300.00 | $2,400.00 | $2,650.00 | 63% high $3,900.00 | $1,800.00",
      "Total |  | $93,536.00 | $94,698.18 | $97,520.95 | $106,405.50 | Incomplete",
    ]

    expect tab.is_visible("3 prices are far from the other bids")
    tab.type("Flag beyond", "50%")
    expect tab.texts(css(".price .badge")) == ["107% high", "63% high"]
  })
}

test "the summary follows the chosen tolerance, and names three flags" with test_tabs {
  play(() => {
    usual: List<Price?> = [20, 100, 120, 2400]
    tab = mill_road_tab([("Ash", [10, 300, 100, 2000]), ("Birch", usual), ("Cedar", usual)])
    tab.click("Unit prices")
    expect tab.count(css(".price .badge")) == 2
    tab.type("Flag beyond", "10%")
    expect tab.count(css(".price .badge")) == 4
    expect tab.texts(css(".prices thead th"))[2] == "Ash"
    expect tab.count(css(".prices tr > :nth-child(3) .badge")) == 4
    tab.click("Summary")
    expect verdict(tab).last()
      == "Against the other bids, Ash is 50% low on “Digging”, 200% high on “Rock”, 17% low on “Pipe”, and flagged on 1 more."
  })
}

test "nothing is given as a percentage of a bid or a price of $0.00" with test_tabs {
  play(() => {
    tab = mill_road_tab([("Ash", [0, 0, 0, 0]), ("Birch", [20, 100, 120, 2400])])
    expect table_rows(tab, ".standings")[1]
      == "2 Birch Birch@example.com | $47,400.00 | $47,400.00 | $59,250.00"
    tab.click("Unit prices")
    expect table_rows(tab, ".prices")[0] == "1 Digging 1,000 m³ | – | 100% low $0.00 | high $20.00"
  })
}

test "the price that a flag is measured from can be read with the keyboard alone" with test_tabs {
  play(() => {
    olga = officer()
    tab = olga.open_tab("/tenders/{opened_storm_drain(olga)}?tab=prices")
    tab.focus("Download as CSV")
    expect becomes_true(10s, () => {
      tab.press("tab")
      tab.is_visible("The others' middle price is $24.00")
    })
  })
}

test "every tooltip on an opened tender is on something that Tab reaches" with test_tabs {
  play(() => {
    olga = officer()
    tab = olga.open_tab("/tenders/{opened_storm_drain(olga)}")
    for name in tab.texts(css("[role=tab]")) {
      tab.click(name)
      expect tab.count(css("[data-tip]:not(a[href], button, input, [tabindex='0'])")) == 0
    }
  })
}

test "a builder never gets the others' unit prices or addresses" with test_tabs {
  play(() => {
    (id, birch) = (opened_storm_drain(officer()), signed_in("Birch"))
    expect birch.send(Server.opening.unit_prices(id)) fails e and e.kind is :forbidden
    tab = birch.open_tab("/tenders/{id}?tab=prices")
    expect tab.received_text().contains("118.35") and not tab.received_text().contains("109.9")
    expect not tab.received_text().contains("@example.com")
  })
}

test "a bidder who is made an officer sees that tender as a builder, and any other as an officer"
    with test_tabs {
  play(() => {
    (olga, (ash, ash_id), birch) = (officer(), invited("ash", firm: "Ash"), joined("Birch"))
    (id, (cedar, cedar_id)) = (published(olga, job: ditch()), invited("cedar", firm: "Cedar"))
    seal(ash, id, [10, 300])
    seal(birch, id, [13, 100])
    seal(cedar, id, [14, 110])
    wait(25h)
    signed_in("admin").send(Server.people.set_role(cedar_id, each(:officer, :admin)))
    if each(false, true) { olga.send(Server.running.award(id, ash_id, none)) }

    expect cedar.send(Server.opening.unit_prices(id)) fails e and e.kind is :forbidden
    expect cedar.send(Server.tenders.one(id)).bid_count is none
    tab = cedar.open_tab("/tenders/{id}?tab=prices")
    expect table_rows(tab, ".standings") == [
      "1 Ash | $13,000.00 | –",
      "2 Birch | $14,000.00 | $1,000.00 (7.7%)",
      "3 Cedar You | $15,100.00 | $2,100.00 (16.2%)",
    ]
    expect table_rows(tab, ".lines")[..2] == [
      "1 Digging | Measured | 1,000 m³ | $14.00 | $14,000.00",
      "2 Rock | Measured | 10 m³ | $110.00 | $1,100.00",
    ]
    expect tab.count(css("[role=tab]")) == 0 and not tab.received_text().contains("@example.com")

    office = olga.open_tab("/tenders/{id}?tab=prices")
    expect table_rows(office, ".prices")[1]
      == "2 Rock 10 m³ | – | 173% high $300.00 | $100.00 | $110.00"

    later = published(olga, job: ditch())
    seal(ash, later, [10, 300])
    seal(birch, later, [13, 100])
    tab.visit("/")
    expect tab.texts(css("tbody tr > :last-child")) == ["2", "You bid"]
    for open in [tab, office] { open.close() }
    wait(25h)
    expect cedar.open_tab("/tenders/{later}").texts(css("main"))
      == olga.open_tab("/tenders/{later}").texts(css("main"))
    expect cedar.send(Server.opening.unit_prices(later)).map(offer => offer.prices)
      == [[10, 300], [13, 100]]
  })
}
