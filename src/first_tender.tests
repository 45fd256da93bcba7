// The walk-through in README.md, step by step. Change the two together.
import test_tabs { BrowserTab, css, open_tab }
import server/scenarios { wait }
import ./main { play }
import ./screens { add_line, type_prices, type_range, verdict }
import ./users { join_by_form, sign_in_by_form }

with scenarios, test_tabs

fn change_to(tab: BrowserTab, name: Str) {
  tab.click("Sign out")
  sign_in_by_form(tab, name, "a-password")
}

test "the first tender in README.md runs as it's shown" {
  play(() => {
    tab = open_tab("/")
    join_by_form(tab, "Ash")
    tab.click("Sign out")
    join_by_form(tab, "Birch")

    change_to(tab, "admin")
    tab.click("People")
    for firm in ["Ash", "Birch"] {
      tab.click("Approve {firm}@example.com")
      tab.click("Approve the firm")
    }

    for button in ["Tenders", "New tender"] { tab.click(button) }
    tab.type("Title", "Ditch")
    tab.click("Start a draft")
    add_line(tab, 1, "Digging", "1000", "m³")
    add_line(tab, 2, "Rock", "10", "m³")
    type_range(tab, 2, 5, 40)
    for button in ["Save", "Publish"] { tab.click(button) }
    tab.type("Deadline", "2027-03-01T09:05")
    tab.click("Publish the tender")

    for (firm, prices) in [("Ash", ["10", "300"]), ("Birch", ["13", "100"])] {
      change_to(tab, firm)
      for link in ["Ditch", "Price this job"] { tab.click(link) }
      type_prices(tab, prices)
      tab.click("Seal my bid")
    }

    change_to(tab, "admin")
    tab.click("Ditch")
    wait(5m)
    expect tab.texts(css(".standings b")) == ["$13,000.00", "$14,000.00"]
    expect verdict(tab)[0] == "Ash is cheapest, but could cost $5,750.00 more than Birch"
    tab.click("Tipping points")
    expect tab.texts(css(".crossing.warning")) == ["Birch at 15.01 m³"]

    tab.click("Award the job")
    tab.click(css(".choices label:nth-of-type(2) input"))
    tab.type(css("textarea"), "We expect more rock.")
    tab.click("Make the final award")
    expect tab.is_visible("Awarded to Birch for $14,000.00")
  })
}
