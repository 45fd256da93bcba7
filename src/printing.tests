// What's on the paper when the bids are printed. These run in Chromium, which lays the page out at
// the paper's width, but doesn't split it into sheets.
import test_tabs { BrowserTab, css }
import server/scenarios { wait }
import ../share/job { Estimate, Job, Line, Work, max_lines }
import ../share/money { Money, Price }
import ./main { play }
import ./running
import ./sample_jobs { mill_road }
import ./scenes { published, seal }
import ./users { invited, officer }

with scenarios, test_tabs

// The room between a browser's usual margins, in pixels.
table Paper | width: Int | height: Int {
  letter    | 739        | 979
  a4        | 717        | 1046
}

fn print_on(tab: BrowserTab, paper: Paper) {
  tab.resize(paper.width, paper.height)
  tab.set_printing(true)
}

// Reads the tables as a person would, and returns "line | heading | cell" for each cell, once.
fn comparison(tab: BrowserTab, line_count: Size) -> List<Text> {
  headings = tab.texts(css(".prices thead th"))
  cells = tab.texts(css(".prices tbody tr > *"))
  starts = List.filled_by(headings.size, at => at).filter(at => headings[at] == "Work")
  var found = Set<Text>()
  for number, start in starts {
    end = starts.get(number + 1) else headings.size
    for row in cells[start * (line_count + 1)..end * (line_count + 1)].chunks(end - start) {
      for at in 1..row.size { found.add("{row[0]} | {headings[start + at]} | {row[at]}") }
    }
  }

  var listed = List<Text>()
  for cell in found { listed.push(cell) }
  listed.sorted()
}

fn expect_nothing_cut(tab: BrowserTab, paper: Paper) {
  expect not tab.overflows_horizontally(css("html, .prices div, .prices th, .prices td"))
  boxes = tab.bounding_boxes(css(".prices th, .prices td"))
  expect boxes.all(box => box.x >= 0.0 and box.x + box.width <= F64(paper.width) + 0.5)
}

// Opens these bids, and returns an officer's Unit prices tab. If the job was awarded before, that
// was at the first bid's prices.
fn compared(job: Job, bids: [(Text, List<Price?>)], was_awarded: Bool = false) -> BrowserTab {
  olga = officer()
  if was_awarded {
    (earlier, (winner, winner_id)) = (published(olga, job: job), invited("winner"))
    seal(winner, earlier, bids[0].1)
    wait(25h)
    olga.send(Server.running.award(earlier, winner_id, none))
  }

  id = published(olga, job: job)
  for at, (name, prices) in bids { seal(invited("firm-{at}", firm: name).0, id, prices) }
  wait(25h)
  olga.open_tab("/tenders/{id}?tab=prices")
}

const eight_bids: List<(Text, List<Price?>)> = [
  ("Alder", [10, 300, 120, 2400]), ("Cedar", [21, 105, 120, 900]), ("Birch", [20, 100, 120, 2400]),
  ("Dale", [22, 50, 120, 2400]), ("Fir", [24, 100, 120, 2400]), ("Elm", [23, 110, 120, 4900]),
  ("Gum", [40, 100, 120, 2400]), ("Hazel", [45, 100, 120, 2400]),
]

test "eight bids are printed whole, and the screen is then as it was" {
  set_time_limit(2m)
  play(() => {
    tab = compared(mill_road(), eight_bids)
    on_screen = comparison(tab, 4)
    print_on(tab, :letter)
    expect_nothing_cut(tab, :letter)
    on_paper = comparison(tab, 4)
    expect on_paper == on_screen and on_paper.size == 5 * 9
    expect tab.texts(css(".price")).size == 32 and tab.texts(css(".price .badge")).size == 7
    expect on_paper.has("1 Digging 1,000 m³ | Hazel | 105% high $45.00")
    expect on_paper.filter(cell => cell.starts_with("Total")) == [
      "Total | Alder | $39,400.00", "Total | Birch | $47,400.00", "Total | Cedar | $39,450.00",
      "Total | Dale | $48,900.00", "Total | Elm | $65,500.00", "Total | Fir | $51,400.00",
      "Total | Gum | $67,400.00", "Total | Hazel | $72,400.00", "Total | Last awarded | ",
    ]

    tab.set_printing(false)
    expect tab.count(css(".prices table")) == 1 and comparison(tab, 4) == on_screen
  })
}

test "the paper takes four bids at a time, or three once a total reaches $10 million" {
  set_time_limit(2m)
  play(() => {
    elms_digging = each(Price(9_999.99), Price(10_000))
    tab = compared(mill_road(), [
      ("Alder", [10, 300, 120, 2400]), ("Birch", [11, 300, 120, 2400]),
      ("Cedar", [12, 300, 120, 2400]), ("Dale", [13, 300, 120, 2400]),
      ("Elm", [elms_digging, 0, 0, 0]),
    ])

    print_on(tab, :letter)
    expect tab.texts(css(".on-paper h3"))
      == if elms_digging < 10_000 {
        ["Bids 1 to 4 of 5", "Bid 5 of 5"]
      } else {
        ["Bids 1 to 3 of 5", "Bids 4 to 5 of 5"]
      }
  })
}

// How large a job's figures are, and how long its words, none of which has a space to wrap at.
table Scale   | quantity: Estimate | top_price: Int | usual_price: Int | letters: Int {
  ordinary    | 100                | 900            | 100              | 5
  wordy       | 100                | 900            | 0                | 98
  dear        | 0.3                | 10_000_000     | 7_000_000        | 12
  costly      | 1_000              | 9_000_000      | 7_000_000        | 12
  largest     | 10_000_000         | 10_000_000     | 0                | 98
  all_largest | 10_000_000         | 10_000_000     | 7_000_000        | 98
}

fn Scale.job(self, line_count: Size) -> Job {
  lines = List.filled_by(line_count, id => Line {
    id,
    work: Work("W".repeat(2 * @letters) + "{id}"),
    quantity: @quantity,
    unit: "m",
  })

  Job { title: job.Title("W".repeat(@letters)), lines }
}

// No two prices are the same. The first bid's are far above the rest, and the fifth is incomplete.
fn Scale.bids(self, count: Size, line_count: Size) -> List<(Text, List<Price?>)> {
  List.filled_by(count, bid => {
    prices = List.filled_by(line_count, line => {
      cents = if bid == 0 {
        @top_price * 100 - line
      } else {
        @usual_price * 100 + bid * line_count + line
      }

      if bid == 4 and line == 0 { none } else { some(Price(Money.units(cents))) }
    })

    ("W".repeat(@letters) + "{bid}", prices)
  })
}

fn expect_printed_whole(tab: BrowserTab, bid_count: Size, line_count: Size) {
  on_screen = comparison(tab, line_count)
  expect on_screen.size == (line_count + 1) * (bid_count + 1)
  for paper in Paper.all {
    print_on(tab, paper)
    expect_nothing_cut(tab, paper)
    expect comparison(tab, line_count) == on_screen

    // Shrinking the table to fit wouldn't do.
    expect tab.bounding_boxes(css(".price")).all(box => box.height >= 13.0)
    tab.set_printing(false)
  }
}

test "the paper has every cell that the screen has, however many bids and however wide" {
  set_time_limit(3m)
  play(() => {
    (scale, count): (Scale, Size) = (Scale.all[each(0..Scale.all.size)], each(1, 4, 9))
    expect_printed_whole(compared(scale.job(3), scale.bids(count, 3), was_awarded: true), count, 3)
  })
}

test "30 bids on 300 lines are printed whole" {
  set_time_limit(5m)
  play(() => {
    tab = compared(Scale.ordinary.job(max_lines), Scale.ordinary.bids(30, max_lines))
    expect_printed_whole(tab, 30, max_lines)
  })
}

test "the other tabs' rankings are printed whole too, whichever way the paper is turned" {
  set_time_limit(3m)
  play(() => {
    scale: Scale = each(:ordinary, :largest, :all_largest)
    tab = compared(scale.job(3), scale.bids(30, 3))
    for (name, ranking, count) in [
      ("Summary", ".standings tbody tr", 30),
      ("What if", ".new-ranking li", 29),
    ] {
      tab.click(name)
      for (width, height) in [
        (Paper.a4.width, Paper.a4.height),
        (Paper.a4.height, Paper.a4.width),
      ] {
        tab.resize(width, height)
        tab.set_printing(true)
        (rows, panel) = (tab.bounding_boxes(css(ranking)), tab.bounding_box(css(".analysis")))
        expect rows.size == count and not tab.overflows_horizontally(css("html, {ranking}"))
        expect rows.all(row => row.x + row.width <= F64(width) + 0.5)
        expect rows.all(row => row.y + row.height <= panel.y + panel.height + 0.5)
        tab.set_printing(false)
      }
    }
  })
}
