// The largest job and the largest figures, from the officer's form through to the opening.
import calls { Seen }
import test_tabs { css }
import server/scenarios { wait }
import ../share/job { Job, Line, max_lines }
import ../share/money { Price }
import ./bidding
import ./drafting
import ./main { play }
import ./scenes { correction, published, seal }
import ./users { joined, officer }

with scenarios

fn largest_job() -> Job {
  work = "🚧".repeat(200)
  Job {
    title: "Dam",
    lines: List.filled_by(max_lines, id => Line { id, work, quantity: 9_999_999.99, unit: "m³" }),
  }
}

test "the largest job is saved, priced and compared to the cent" with test_tabs {
  set_time_limit(3m)
  play(() => {
    olga = officer()
    id = published(olga, job: largest_job())
    _ = olga.send(Server.drafting.save(id, correction(largest_job(), largest_job())))
    var prices: List<Price?> = List.filled(max_lines, some(Price(9_999_999.99)))
    seal(joined("Ann"), id, prices)
    (prices[0], prices[299]) = (9_999_999.97, 10_000_000)
    seal(joined("Bo"), id, prices)
    wait(25h)

    tab = olga.open_tab("/tenders/{id}")
    expect tab.texts(css(".standings b"))
      == ["$29,999,999,939,900,000.00", "$29,999,999,940,000,000.00"]
    expect tab.texts(css(".standings tbody tr > :last-child")) == ["$0.00 Safest", "$175,000.00"]
    tab.click("Tipping points")
    expect tab.texts(css(".crossing")) == ["Ann at 4,999,999.83 m³"]
    expect tab.count(css(".tipping tbody tr")) == max_lines
  })
}

// Ann is $60,000 cheaper, but 10 cents a kilo dearer on steel. No other line is worth that lead.
test "a line that's estimated near the limit can still grow enough to tip the result"
    with test_tabs {
  play(() => {
    others = List.filled_by(20, at => Line { id: at + 1, work: "Pier", quantity: 1, unit: "each" })
    steel = Line { id: 0, work: "Steel", quantity: 9_500_000, unit: "kg" }
    olga = officer()
    id = published(olga, job: Job { title: "Bridge", lines: [steel] + others })
    seal(joined("Ann"), id, [some(Price(1.10))] + List.filled(20, some(Price(0))))
    seal(joined("Bo"), id, [some(Price(1))] + List.filled(20, some(Price(50_500))))
    wait(25h)

    tab = olga.open_tab("/tenders/{id}")
    expect tab.texts(css(".verdict h2"))
      == ["Ann is cheapest, but could cost $430,000.00 more than Bo"]
    tab.click("Tipping points")
    expect tab.texts(css(".point .warning")) == ["6.4% more"]
    tab.click("What if")
    tab.click("±25%")
    expect tab.is_visible("Choosing Ann would cost the town $430,000.00 more.")
  })
}

// The server remembers each save for a day, even one that changes nothing.
test "an account gets 1,000 saves a day, and using them up stops nobody else" {
  set_time_limit(3m)
  play(() => {
    (id, ann, bo) = (published(officer(), due_in: 72h), joined("ann"), joined("bo"))
    withdrawing = Server.bidding.withdraw(id, Seen.of(ann.send(Server.bidding.mine(id))))
    statuses = List.filled_by(
      1_001,
      n => ann.with_header("idempotency-key", "key-{n}").post_call(withdrawing).status(),
    )
    expect statuses.count(status => status == 200) == 1_000 and statuses.last() == 429

    seal(bo, id, [10, 20, 30, 40])
    wait(26h)
    seal(ann, id, [10, 20, 30, 40])
  })
}
