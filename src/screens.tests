// Opening, filling in and reading the screens that several features' tests share.
import test_tabs { BrowserTab, css }
import ../share/money { Price }
import ./plan { Plan }
import ./sample_jobs { water_plan }
import ./scenes { opened_mill_road, opened_storm_drain, opened_water_main }
import ./users { officer }

// Returns the text of each cell in the tables under `selector`, with a row's cells joined by " | ".
pub fn table_rows(tab: BrowserTab, selector: Str) -> List<Text> {
  count = tab.count(css("{selector} tbody tr"))
  List.filled_by(
    count,
    at => tab.texts(css("{selector} tbody tr:nth-child({at + 1}) > *")).join(" | "),
  )
}

// ## The forms

pub fn add_line(tab: BrowserTab, number: Int, work: Str, quantity: Str, unit: Str) {
  tab.click("Add a line")
  expect tab.is_focused("Work {number}")
  tab.type("Work {number}", work)
  tab.type("Quantity {number}", quantity)
  tab.type("Unit {number}", unit)
}

pub fn type_prices(tab: BrowserTab, prices: [Str]) {
  for at, price in prices { tab.type("Price {at + 1}", price) }
}

pub fn shown_prices(tab: BrowserTab) -> List<Text> {
  List.filled_by(tab.count(css(".lines tbody tr")), at => tab.value("Price {at + 1}"))
}

pub fn type_range(tab: BrowserTab, number: Int, lowest: Int, highest: Int) {
  tab.type("Lowest {number}", "{lowest}")
  tab.type("Highest {number}", "{highest}")
}

// ## The comparison

// An officer's page for the opened storm drain.
pub fn storm_drain_tab() -> BrowserTab {
  olga = officer()
  olga.open_tab("/tenders/{opened_storm_drain(olga)}")
}

// The same for the water main.
pub fn water_main_tab(planned: Plan = water_plan()) -> BrowserTab {
  olga = officer()
  olga.open_tab("/tenders/{opened_water_main(olga, planned)}")
}

// The same for Mill Road, with these bids.
pub fn mill_road_tab(bids: [(Text, List<Price?>)]) -> BrowserTab {
  olga = officer()
  olga.open_tab("/tenders/{opened_mill_road(olga, bids)}")
}

pub fn verdict(tab: BrowserTab) -> List<Text> { tab.texts(css(".verdict h2, .verdict p")) }

pub fn tried_ranking(tab: BrowserTab) -> List<Text> {
  tab.texts(css(".new-ranking :is(h3, p, li)"))
}

// Downloads the comparison from Unit prices, and returns its rows without their quotes.
pub fn download_rows(tab: BrowserTab) -> List<Text> {
  tab.click("Unit prices")
  tab.click("Download as CSV")
  tab.downloads()[0].text().replace("\"", "").lines().map(row => Text(row.trim()))
}
