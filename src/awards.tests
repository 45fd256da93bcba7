// The last awarded prices. The figures here were worked out by hand.
import test_tabs { css }
import server/scenarios { TestClient, becomes_true, kill, move_clock, start, wait }
import ../share/history { Award, Event, Happening }
import ../share/job { Job, Kind, Title }
import ./drafting
import ./main { play }
import ./people
import ./roles { Role }
import ./running
import ./sample_jobs { short_water_main }
import ./scenes { published, seal }
import ./screens { download_rows, table_rows }
import ./tender { Tender }
import ./users { id_of, joined, officer, signed_in }

with scenarios

fn elm_street() -> Job {
  Job {
    title: "Elm Street",
    lines: [
      Line { id: 1, work: "Mobilization", quantity: 1, unit: "lump sum", kind: :lump_sum },
      Line { id: 2, work: "Rock", quantity: 20, unit: "m³" },
      Line { id: 3, work: "Digging", quantity: 500, unit: "m³" },
      Line { id: 4, work: "Hydrants", quantity: 5, unit: "each", kind: :counted },
    ],
  }
}

fn oak_lane() -> Job {
  Job {
    title: "Oak Lane",
    lines: [
      Line { id: 1, work: "ROCK", quantity: 30, unit: "m³" },
      Line { id: 2, work: "Rock", quantity: 5, unit: "m³" },
      Line { id: 3, work: "Digging", quantity: 900, unit: "t" },
    ],
  }
}

fn award(by: TestClient, id: Str, firm: Str) {
  by.send(Server.running.award(id, id_of(by, firm), "Best value"))
}

// Omar runs the water main, and passes over Ash for Birch on March 2.
fn awarded_water_main(title: Title = "Water main") -> Text {
  omar = officer("omar")
  id = published(omar, job: Job { ..short_water_main(), title })
  seal(joined("Ash"), id, [9000, 10, 300])
  seal(joined("Birch"), id, [5000, 19.50, 100])
  wait(24h + 1s)
  award(omar, id, "Birch")
  id
}

// This takes two days.
fn opened_elm_street(by: TestClient) -> Text {
  id = published(by, job: elm_street(), due_in: 48h)
  seal(joined("Cedar"), id, [6000, 110, 18, 2500])  // $29,700.00
  seal(joined("Dale"), id, [8000, 320, 12, 2400])   // $32,400.00
  wait(48h + 1s)
  id
}

fn last_awarded(reader: TestClient, id: Str) -> List<Text> {
  reader.send(Server.awards.last_prices(id))
    .map(last => last.map(it => "{it.price} {it.title}") else "–")
}

const from_water_main: List<Text> = ["–", "100.00 Water main", "19.50 Water main", "–"]

test "the Unit prices tab shows each last awarded price, and every other figure stays as it was"
    with test_tabs {
  play(() => {
    (olga, has_award) = (officer(), each(true, false))
    if has_award { _ = awarded_water_main() }
    tab = olga.open_tab("/tenders/{opened_elm_street(olga)}")
    expect table_rows(tab, ".standings") == [
      "1 Cedar Cedar@example.com | $29,700.00 | – | $0.00 Safest",
      "2 Dale Dale@example.com | $32,400.00 | $2,700.00 (9.1%) | $4,600.00",
    ]

    tab.click("Tipping points")
    expect tab.texts(css(".point b")) == ["7.14 m³", "950.01 m³", "33 each"]

    tab.click("Unit prices")
    rock: Str = if has_award { "$100.00 Water main Mar 2, 2027" } else { "–" }
    digging: Str = if has_award { "$19.50 Water main Mar 2, 2027" } else { "–" }
    expect tab.texts(css(".prices thead th")) == ["Work", "Last awarded", "Cedar", "Dale"]
    expect table_rows(tab, ".prices") == [
      "1 Mobilization 1 lump sum | – | $6,000.00 | 33% high $8,000.00",
      "2 Rock 20 m³ | {rock} | 66% low $110.00 | 191% high $320.00",
      "3 Digging 500 m³ | {digging} | 50% high $18.00 | 33% low $12.00",
      "4 Hydrants 5 each | – | $2,500.00 | $2,400.00",
      "Total |  | $29,700.00 | $32,400.00",
    ]
  })
}

test "the download ends each row with the last awarded price and its tender" with test_tabs {
  play(() => {
    // A spreadsheet mustn't take a title for a formula or a date.
    title = each(Title("Water main"), Title("=1+1"), Title("3-4"))
    cell = if title == "Water main" { "{title}" } else { "'{title}" }
    (_, olga) = (awarded_water_main(title: title), officer())
    tab = olga.open_tab("/tenders/{opened_elm_street(olga)}?tab=prices")
    rows = download_rows(tab)
    expect rows.map(row => row.split(',').list()[16..].join(","))
      == ["Last awarded,Last awarded tender", ",", "100.00,{cell}", "19.50,{cell}", ",", ",", ","]
  })
}

test "prices that haven't come yet aren't shown or downloaded as missing" with test_tabs {
  play(() => {
    (_, olga) = (awarded_water_main(), officer())
    tab = olga.open_tab("/tenders/{opened_elm_street(olga)}")
    tab.set_network(:offline)
    tab.click("Unit prices")
    expect table_rows(tab, ".prices")[1] == "2 Rock 20 m³ |  | 66% low $110.00 | 191% high $320.00"
    expect tab.is_disabled("Download as CSV")
    tab.set_network(:ok)
    expect becomes_true(20s, () => tab.count(css(".last-price")) == 2)
    expect not tab.is_disabled("Download as CSV")
  })
}

test "the latest award counts, whenever it was published, and then its earlier line"
    with test_tabs {
  play(() => {
    (olga, rock) = (officer(), each(Price(140), Price(0)))
    oak = published(olga, job: oak_lane(), due_in: 1h)
    seal(joined("Fir"), oak, [rock, 155, 7])
    _ = awarded_water_main()
    wait(24h)
    award(olga, oak, "Fir")
    tab = olga.open_tab("/tenders/{opened_elm_street(olga)}?tab=prices")
    expect tab.texts(css(".prices tbody tr > :nth-child(2)"))[..4]
      == ["–", "${rock} Oak Lane Mar 3, 2027", "$19.50 Water main Mar 2, 2027", "–"]
  })
}

type Fate = taking_bids | canceled | undecided | rejected | awarded_late

test "a tender counts for nothing unless it was awarded before this one's deadline" {
  play(() => {
    (olga, fate) =
      (officer(), each(Fate.taking_bids, :canceled, :undecided, :rejected, :awarded_late))
    oak = published(
      olga,
      job: oak_lane(),
      due_in: if fate is :taking_bids | :canceled { 200h } else { 1h },
    )
    seal(joined("Fir"), oak, [140, 155, 7])
    _ = awarded_water_main()
    if fate is :canceled { olga.send(Server.running.cancel(oak, "No grant")) }
    if fate is :rejected { olga.send(Server.running.reject(oak, "Over budget")) }
    elm = opened_elm_street(olga)
    if fate is :awarded_late { award(olga, oak, "Fir") }
    expect last_awarded(olga, elm) == from_water_main
  })
}

test "a tender's own award changes nothing, even by a clock that's behind, and nor does a restart" {
  play(() => {
    (water, olga) = (awarded_water_main(), officer())
    elm = opened_elm_street(olga)
    if each(false, true) { move_clock(-1h) }
    award(olga, elm, "Cedar")
    kill()
    start([])
    expect last_awarded(olga, elm) == from_water_main
    expect last_awarded(olga, water) == ["–", "–", "–"]
  })
}

test "a draft has no deadline, and so no last awarded prices" {
  play(() => {
    (_, olga) = (awarded_water_main(), officer())
    expect last_awarded(olga, olga.send(Server.drafting.start(elm_street())))
      == ["–", "–", "–", "–"]
  })
}

test "an officer who lost the water main gets neither its prices nor older ones, and its winner does" {
  play(() => {
    olga = officer()
    oak = published(olga, job: oak_lane(), due_in: 1h)
    seal(joined("Fir"), oak, [140, 155, 7])
    wait(2h)
    award(olga, oak, "Fir")
    _ = awarded_water_main()
    elm = opened_elm_street(olga)
    for firm in ["Ash", "Birch"] {
      signed_in("admin").send(Server.people.set_role(id_of(olga, firm), :officer))
    }

    expect last_awarded(signed_in("Ash"), elm) == ["–", "–", "–", "–"]
    expect last_awarded(signed_in("Birch"), elm) == from_water_main
  })
}

test "a builder gets no last awarded price, and nor does an officer who bid" with test_tabs {
  play(() => {
    (water, olga) = (awarded_water_main(), officer())
    (elm, role) = (opened_elm_street(olga), each(Role.builder, :officer, :admin))
    signed_in("admin").send(Server.people.set_role(id_of(olga, "Dale"), role))
    refused: List<Text> = if role is :builder { [elm, water] } else { [elm] }
    for id in refused {
      expect last_awarded(signed_in("Dale"), id) fails e and e.kind is :forbidden
    }

    for screen in ["", "?tab=prices", "/bid"] {
      tab = signed_in("Dale").open_tab("/tenders/{elm}{screen}")
      expect not tab.screen().contains("Last awarded")
      expect not tab.received_text().contains("awarded_at")
    }

    expect olga.open_tab("/tenders/{elm}?tab=prices").received_text().contains("awarded_at")
  })
}

// ## Which line a price is taken from
// A scene can't make two awards at one moment, so these tenders are put straight into the tables.

// Spellings with the same `meaning` differ only in case or spacing.
table Spelling | typed: Str          | meaning: Int {
  plain        | "Béton armé"        | 1
  capitals     | "BÉTON ARMÉ"        | 1
  spaced       | " béton\u{a0} armé" | 1
  joined       | "Bétonarmé"         | 1
  no_accents   | "Beton arme"        | 2
}

data Sketch { work: Spelling, unit: Spelling, kind: Kind }

// The deadline is at 2 ms.
type Instant = Int where 0 <= it <= 3

type Sketches = List<Sketch> where it.size <= 4

data Past { lines: Sketches, decided_at: Instant, is_awarded: Bool }

type Town = List<Past> where it.size <= 6

fn Sketch.line(self, id: Int) -> Line {
  Line { id, work: @work.typed, quantity: 1, unit: @unit.typed, kind: @kind }
}

fn Past.tender(self) -> Tender {
  lines = List.filled_by(@lines.size, at => @lines[at].line(at))
  what: Happening = if @is_awarded {
    :awarded(Award { builder: "Ann", total: 0, reason: none })
  } else {
    :rejected("Over budget")
  }

  Tender {
    job: Job { title: "Wall", lines },
    officer_ids: [],
    stage: if @is_awarded { :awarded } else { :rejected },
    deadline: Moment.epoch(),
    winner_id: if @is_awarded { "ann" } else { none },
    history: [Event { at: Moment.epoch() + 1ms * @decided_at, officer: "Olga", what }],
  }
}

// The ticket's words, for tenders that are listed oldest first.
fn plain_search(town: [Past], wanted: Sketch) -> (Text, Int)? {
  if wanted.kind is :lump_sum { return none }
  for instant in reverse 0..2 {
    for number, past in reverse town {
      if not past.is_awarded or past.decided_at != instant { continue }
      for at, line in past.lines {
        if line.kind is not :lump_sum
            and line.work.meaning == wanted.work.meaning
            and line.unit.meaning == wanted.unit.meaning {
          return ("{number}", at)
        }
      }
    }
  }

  none
}

fn real_search(town: [Past], wanted: Sketch) -> (Text, Int)? {
  var db = State {}
  for number, past in town { db.tenders.insert("{number}", past.tender()) }
  latest = latest_lines(db, "own", Moment.epoch() + 2ms)
  found = try latest.get(try match_key(wanted.line(0)))
  (found.id, found.at)
}

test "a price is taken from the line that a plain search finds" (town: Town, wanted: Sketch) {
  expect real_search(town, wanted) == plain_search(town, wanted)
}

test "a tie goes to the newer tender's earlier line, and an award at the deadline is too late" {
  wanted = Sketch { work: :plain, unit: :plain, kind: :measured }
  lines: Sketches = [
    Sketch { ..wanted, kind: :lump_sum },
    Sketch { work: :spaced, unit: :capitals, kind: :counted },
    wanted,
  ]

  instants: [Instant] = [1, 1, 0, 2]
  town = instants.map(decided_at => Past { lines, decided_at, is_awarded: true })
  expect real_search(town, wanted) == ("1", 1)
  expect real_search(town, lines[0]) is none
}
