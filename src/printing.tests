// What's on the paper when the bids are printed. These run in Chromium, which lays the page out at
// the paper's width, but doesn't split it into sheets.
import test_tabs { BrowserTab, css }
import server/scenarios { wait }
import ../share/job { Job }
import ../share/money { Price }
import ./main { play }
import ./people { invited }
import ./scenes { officer, published, round_mill_road, seal }

with scenarios, test_tabs

// The room between a browser's usual margins, in pixels.
table Paper | width: Int | height: Int {
  letter    | 739        | 979
  a4        | 717        | 1046
}

fn print_on(tab: BrowserTab, paper: Paper) {
  tab.resize(paper.width, paper.height)
  tab.set_printing(true)
}

// Reads the tables as a person would, and returns "line | heading | cell" for each cell, once.
fn comparison(tab: BrowserTab, line_count: Size) -> List<Text> {
  headings = tab.texts(css(".prices thead th"))
  cells = tab.texts(css(".prices tbody tr > *"))
  starts = List.filled_by(headings.size, at => at).filter(at => headings[at] == "Work")
  var found = Set<Text>()
  for number, start in starts {
    end = starts.get(number + 1) else headings.size
    for row in cells[start * (line_count + 1)..end * (line_count + 1)].chunks(end - start) {
      for at in 1..row.size { found.add("{row[0]} | {headings[start + at]} | {row[at]}") }
    }
  }

  var listed = List<Text>()
  for cell in found { listed.push(cell) }
  listed.sorted()
}

fn expect_nothing_cut(tab: BrowserTab, paper: Paper) {
  expect not tab.overflows_horizontally(css("html, .prices, .prices div, .prices th, .prices td"))
  boxes = tab.bounding_boxes(css(".prices th, .prices td"))
  expect boxes.all(box => box.x >= 0.0 and box.x + box.width <= F64(paper.width) + 0.5)
}

// Opens these bids, and returns an officer's Unit prices tab.
fn compared(job: Job, bids: [(Text, List<Price?>)]) -> BrowserTab {
  olga = officer()
  id = published(olga, job: job)
  for at, (name, prices) in bids { seal(invited("firm-{at}", firm: name).0, id, prices) }
  wait(25h)
  olga.open_tab("/tenders/{id}?tab=prices")
}

const eight_bids: List<(Text, List<Price?>)> = [
  ("Alder", [10, 300, 120, 2400]), ("Cedar", [21, 105, 120, 900]), ("Birch", [20, 100, 120, 2400]),
  ("Dale", [22, 50, 120, 2400]), ("Fir", [24, 100, 120, 2400]), ("Elm", [23, 110, 120, 4900]),
  ("Gum", [40, 100, 120, 2400]), ("Hazel", [45, 100, 120, 2400]),
]

test "eight bids are printed whole, and the screen is then as it was" {
  set_time_limit(2m)
  play(() => {
    tab = compared(round_mill_road(), eight_bids)
    on_screen = comparison(tab, 4)
    print_on(tab, :letter)
    expect_nothing_cut(tab, :letter)
    on_paper = comparison(tab, 4)
    expect on_paper == on_screen and on_paper.size == 5 * 9
    expect tab.count(css(".price")) == 32 and tab.count(css(".price .badge")) == 7
    expect on_paper.has("1 Digging 1,000 m³ | Hazel | 105% high $45.00")
    expect on_paper.filter(cell => cell.starts_with("Total")) == [
      "Total | Alder | $39,400.00", "Total | Birch | $47,400.00", "Total | Cedar | $39,450.00",
      "Total | Dale | $48,900.00", "Total | Elm | $65,500.00", "Total | Fir | $51,400.00",
      "Total | Gum | $67,400.00", "Total | Hazel | $72,400.00", "Total | Last awarded | ",
    ]

    tab.set_printing(false)
    expect tab.count(css(".prices table")) == 1 and comparison(tab, 4) == on_screen
  })
}
