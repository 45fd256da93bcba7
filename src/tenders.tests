import test_tabs { css, open_tab }
import server/scenarios { anonymous }
import ./drafting
import ./main { play }
import ./opening
import ./sample_jobs { storm_drain }
import ./scenes { opened_storm_drain, published, seal }
import ./screens { table_rows }
import ./users { join_by_form, officer, signed_in }

with scenarios

test "a visitor sees no tenders until they have joined" with test_tabs {
  play(() => {
    expect anonymous().send(Server.tenders.list()) fails e and e.kind is :signed_out
    tab = open_tab("/")
    join_by_form(tab, "ann")
    expect tab.is_visible("There are no tenders yet.") and not tab.is_visible("People")
    open_tab("/").click("Sign out")
    expect tab.is_visible("Sign in")
  })
}

test "each tender has its own bids, in the list and at its opening" with test_tabs {
  play(() => {
    olga = officer()
    first = opened_storm_drain(olga)
    (ash, second) = (signed_in("Ash"), published(olga, job: Job { ..storm_drain(), title: "Quay" }))
    seal(ash, second, [1, 1, none, 1])
    _ = olga.send(Server.drafting.start(Job { title: "Roof" }))

    office = olga.open_tab("/")
    expect table_rows(office, "main") == [
      "Roof | Draft |  | 0 | ",
      "Quay | Taking bids | Mar 3, 2027, 9:00:01 AM UTC | 4 | 1",
      "Storm drain | Opened | Mar 2, 2027, 9:00:00 AM UTC | 4 | 5",
    ]

    expect ash.open_tab("/").texts(css(".status")) == ["Incomplete", "Complete"]
    expect olga.send(Server.opening.standings(first)).size == 5
    expect olga.send(Server.opening.unit_prices(second)).is_empty()
  })
}
