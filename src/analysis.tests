// What an officer is shown about the quantities. The figures here were worked out by hand.
import calls { Edit }
import test_tabs { css }
import server/scenarios { wait }
import ../share/job { Job, Line }
import ../share/money { Price }
import ./drafting
import ./main { play }
import ./plan { Plan }
import ./sample_jobs { bare_plan, short_water_main, storm_drain, water_main, water_plan }
import ./scenes { opened_storm_drain, published, seal }
import ./screens {
  download_rows, mill_road_tab, storm_drain_tab, table_rows, tried_ranking, verdict, water_main_tab,
}
import ./users { invited, joined, officer }

with scenarios, test_tabs

test "the officer is told what the cheapest bid risks, and sees every line's points" {
  play(() => {
    tab = storm_drain_tab()
    expect verdict(tab) == [
      "Ash is cheapest, but could cost $5,928.34 more than Birch",
      "The changes that add most are “Digging in rock” at 100 m³ ($3,400.00), “Digging in soil” at 900 m³ ($3,000.00), and “Concrete pipe” at 255.38 m ($540.52).",
      "4 ranges are assumed.",
      "Against the other bids, Ash is 42% low on “Digging in soil” and 107% high on “Digging in rock”.",
    ]

    expect tab.count(css(".verdict.caution")) == 1

    // At 157.48 m of pipe, rounding to the cent leaves Ash and Birch equal.
    tab.click("See every line")
    expect table_rows(tab, ".tipping") == [
      "1 Digging in soil 1,200 m³ | 900 to 1,500 m³ assumed | 1,083.78 m³ 9.7% less Birch is cheapest |  | No tipping point",
      "2 Digging in rock 80 m³ | 60 to 100 m³ assumed | No tipping point |  | 86.84 m³ 8.6% more Birch is cheapest",
      "3 Concrete pipe 340.5 m | 255.38 to 425.62 m assumed | 157.47 m 53.8% less Birch is cheapest |  | 2,238.1 m 557.3% more Cedar is cheapest",
      "4 Manholes 6 each | 4.5 to 7.5 each assumed | No tipping point |  | No tipping point",
    ]

    expect tab.texts(css(".point .warning")) == ["9.7% less", "8.6% more"]
    bar = tab.attribute(css(".tipping tr:nth-child(1) .safe-range > span"), "style") else ""
    expect bar.contains("start: 45.2%") and bar.contains("width: 54.8%")
  })
}

test "the chart starts on the weakest line, and draws each bid against the cheapest" {
  play(() => {
    tab = storm_drain_tab()
    tab.click("Tipping points")
    expect tab.texts(css(".legend li")) == ["Ash", "Birch", "Cedar", "Dale"]
    expect tab.texts(css(".ends span")) == ["59.48 m³", "100.52 m³"]
    expect tab.texts(css(".crossing")) == ["Birch at 86.84 m³"]
    expect tab.attribute(css(".crossing"), "style")?.contains("left: 66.7%") == true

    // The chart spans from Dale's $16,152.70 more to Birch's $2,326.22 less. Birch starts at
    // $4,650.58 more.
    expect tab.texts(css(".level")) == ["Same", "$16K more", "$2.3K less"]
    ends = ["y1", "y2"].map(name => tab.attribute(css("line.series-2"), name) else "")
    expect ends.map(end => end.to_float()) == [some(59.8), some(90.0)]
    expect tab.attribute(css("line.series-1"), "y1") == "79.9"

    tab.click("Chart line 4")
    expect tab.texts(css(".ends span")) == ["0 each", "12 each"]
      and tab.count(css(".crossing")) == 0
  })
}

test "the chart starts on a line that has a warning, before one that takes a smaller change" {
  play(() => {
    (olga, job, has_warning) = (officer(), short_water_main(), each(true, false))
    id = published(olga, job: job)
    lines = water_plan(if has_warning { 40 } else { 12 }).lines[..3]
    _ = olga.send(Server.drafting.save(id, Edit.of(bare_plan(job), Plan {
      title: job.title,
      lines,
    })))

    seal(joined("Ash"), id, [9000, 10, 300])
    seal(joined("Birch"), id, [5000, 19.50, 100])
    wait(25h)

    tab = olga.open_tab("/tenders/{id}?tab=tipping")
    expect tab.texts(css(".point b")) == ["631.57 m³", "27.51 m³"]
    expect tab.texts(css(".point .warning")).join("")
      == if has_warning { "175.1% more" } else { "" }
    expect tab.texts(css("#chart b")) == [if has_warning { "Rock:" } else { "Digging:" }]
  })
}

test "a line that tips both ways is charted round its nearer point" {
  play(() => {
    olga = officer()
    id = published(olga)
    var narrow = bare_plan(storm_drain())
    (narrow.lines[0].lowest, narrow.lines[0].highest) = (1150, 1250)
    _ = olga.send(Server.drafting.save(id, Edit.of(bare_plan(storm_drain()), narrow)))
    seal(joined("Ann"), id, [10, 0, 0, 100])
    seal(joined("Bo"), id, [9, 0, 0, 310])  // $60 more, and cheapest from 1,260.01 m³ of soil
    seal(joined("Cy"), id, [11, 0, 0, 0])   // $600 more, and cheapest at 599.99 m³
    wait(25h)
    tab = olga.open_tab("/tenders/{id}?tab=tipping")
    tab.click("Chart line 1")
    expect tab.texts(css(".crossing")) == ["Bo at 1,260.01 m³"]
    expect tab.texts(css(".ends span")) == ["1,019.97 m³", "1,380.03 m³"]
  })
}

test "the chart draws the first six bids, and a later one only if it takes over" {
  play(() => {
    tab = mill_road_tab([
      ("Alder", [10, 300, 120, 2400]), ("Birch", [11, 300, 120, 2400]),
      ("Cedar", [12, 300, 120, 2400]), ("Dale", [13, 300, 120, 2400]),
      ("Elm", [14, 300, 120, 2400]), ("Fir", [15, 300, 120, 2400]),
      ("Gum", [16, 300, 120, 2400]), ("Hazel", [20, 100, 120, 2400]),
    ])

    first_six: List<Text> = ["Alder", "Birch", "Cedar", "Dale", "Elm", "Fir"]
    expect table_rows(tab, ".standings")[7].starts_with("8 Hazel")
    tab.click("Tipping points")
    tab.click("Chart line 2")
    expect tab.texts(css(".crossing")) == ["Hazel at 50.01 m³"]
    expect tab.texts(css(".legend li")) == first_six + ["Hazel"]
    tab.click("Chart line 3")
    expect tab.texts(css(".legend li")) == first_six
  })
}

test "hydrants tip and are charted at whole numbers, and a lump sum has no point or chart" {
  play(() => {
    tab = water_main_tab()
    tab.click("Tipping points")
    expect tab.texts(css(".point b")) == ["868.42 m³", "16.26 m³", "8 each"]
    tab.click("Chart line 4")
    expect tab.texts(css(".ends span")) == ["0 each", "14 each"]
    expect not tab.is_visible("Chart line 1")
  })
}

test "the tables and the chart show each range, and only a point inside one is a warning" {
  play(() => {
    tab = water_main_tab()
    shown: List<Text> = ["Always 1", "950 to 1,100 m³", "5 to 40 m³", "4 to 6 each assumed"]
    expect tab.texts(css(".lines tbody tr > :last-child")) == shown
    tab.click("Tipping points")
    expect tab.texts(css(".tipping tbody tr > :nth-child(2)")) == shown
    expect tab.texts(css(".point .warning")) == ["62.6% more"]
    expect tab.count(css(".warns-above")) == 1 and tab.count(css(".warns-below")) == 0
    expect tab.texts(css(".crossing.warning")) == ["Birch at 16.26 m³"]
    expect tab.texts(css(".ends span, .band-key")) == ["0 m³", "40 m³", "Likely range: 5 to 40 m³"]
    band = tab.attribute(css(".band"), "style") else ""
    expect band.contains("left: 12.5%") and band.contains("right: 0")

    tab.click("Chart line 2")
    expect tab.texts(css(".crossing:not(.warning)")) == ["Birch at 868.42 m³"]
  })
}

test "a point far outside its range is still shown, as is the largest quantity that was tried" {
  play(() => {
    olga = officer()
    (id, bos_rock) = (published(olga), each(Price(0.99), Price(1)))
    seal(joined("Ann"), id, [1, 1, 1, 1])
    seal(joined("Bo"), id, [2, bos_rock, 2, 2])
    wait(25h)
    tab = olga.open_tab("/tenders/{id}")
    expect verdict(tab)[1] == "No bid is cheaper anywhere in the ranges."
    tab.click("See every line")
    expect tab.screen().contains("to any quantity up to 20,000,000")
    expect tab.texts(css(".point b")).join("") == if bos_rock == 1 { "" } else { "154,650.51 m³" }
  })
}

test "trying real quantities ranks the bids again, and tips just where the app said it would" {
  play(() => {
    tab = storm_drain_tab()
    tab.click("What if")
    tab.type("Real quantity 2", "86.83")
    expect tried_ranking(tab)[0] == "Ash stays cheapest"
    tab.type("Real quantity 2", "86.84")
    expect tried_ranking(tab)[0] == "Birch would be cheapest"

    tab.type("Change to line 2", "50")
    expect tried_ranking(tab) == [
      "Birch would be cheapest",
      "Choosing Ash would cost the town $5,637.82 more.",
      "1 Birch $100,298.18",
      "2 Cedar $103,720.95",
      "3 Ash $105,936.00",
      "4 Dale $112,405.50",
    ]

    tab.click("Reset")
    tab.type("Real quantity 3", "157.48")
    expect tried_ranking(tab)[0] == "Birch and Ash would tie"
  })
}

test "a real quantity that can't be read isn't taken for the estimate" {
  play(() => {
    tab = storm_drain_tab()
    tab.click("What if")
    tab.type("Real quantity 2", "120.125")
    expect not tab.is_visible("Ash stays cheapest") and tab.is_visible("Check line 2")
  })
}

// Rock is the only line that changes, and Ash's other lines come to $68,736.00.
test "the totals are for the quantity that's in the field, or else there are none" {
  play(() => {
    tab = storm_drain_tab()
    tab.click("What if")
    ashs: [(Str, Str?)] = [
      ("100", "$99,736.00"),
      ("100.005", none),
      ("", "$93,536.00"),
      ("-1", none),
      ("0", "$68,736.00"),
      ("100 m³", none),
      ("20,000,000", "$6,200,068,736.00"),
      ("20000000.01", none),
      ("12,5", none),
    ]

    for (typed, total) in ashs {
      tab.type("Real quantity 2", typed)
      shown = tab.texts(css(".new-ranking li")).first_where(row => row.contains("Ash"))
      expect shown?.cut_last(' ').1 == total
    }

    tab.click("Reset")
    expect tried_ranking(tab)[0] == "Ash stays cheapest" and tab.value("Real quantity 2") == ""
  })
}

test "quantities that were tried are kept through another tab, with no warning of lost typing" {
  play(() => {
    tab = storm_drain_tab()
    tab.click("What if")
    tab.type("Real quantity 2", "120")
    tab.click("Summary")
    expect not tab.screen().contains("You had typed")
    tab.click("What if")
    expect tried_ranking(tab)[0] == "Birch would be cheapest"
      and tab.address().ends_with("?tab=what_if")
  })
}

test "quantities that were tried for one tender aren't used for the next" {
  play(() => {
    olga = officer()
    quay = published(olga, job: Job { ..storm_drain(), title: "Quay" })
    seal(joined("Ann"), quay, [1, 1, 1, 1])
    seal(joined("Bo"), quay, [2, 2, 2, 2])
    tab = olga.open_tab("/tenders/{opened_storm_drain(olga)}?tab=what_if")
    tab.type("Real quantity 2", "120")
    for link in ["Tenders", "Quay", "What if"] { tab.click(link) }
    expect tab.value("Real quantity 2") == "" and tried_ranking(tab)[1] == "1 Ann $1,626.50"
  })
}

test "changes of 5%, which are each safe, tip the result together" {
  play(() => {
    tab = storm_drain_tab()
    tab.click("What if")
    tab.click("±5%")
    expect tab.texts(css(".slider > span")) == ["-5%", "+5%", "-5%", "-5%"]
    expect tried_ranking(tab)[2..4] == ["1 Birch $91,083.86", "2 Ash $91,339.76"]
  })
}

test "what if keeps a lump sum at 1, and hydrants at whole numbers" {
  play(() => {
    tab = water_main_tab()
    tab.click("What if")
    expect tab.count(css(".what-if tbody tr:first-child input")) == 0
    tab.type("Real quantity 4", "5.5")
    expect tried_ranking(tab) == ["Check line 4", "Enter a whole number up to 20,000,000."]

    for (percent, hydrants) in [("1", 5.0), ("39", 6.0), ("-50", 3.0)] {
      tab.type("Change to line 4", percent)
      expect tab.value("Real quantity 4").to_float() == hydrants
      expect tab.value("Change to line 4") == percent
    }

    tab.click("±10%")
    expect [2, 3, 4].filter_map(line => tab.value("Real quantity {line}").to_float())
      == [900.0, 11.0, 5.0]
    expect tried_ranking(tab)[..3]
      == ["Ash stays cheapest", "1 Ash $33,300.00", "2 Birch $33,400.00"]
  })
}

test "the download has every price, amount, total and tipping point" {
  play(() => {
    tab = storm_drain_tab()
    rows = download_rows(tab)
    expect rows[0].contains("Unit,Dale: unit price,Dale: amount,Elm: unit price,Elm: amount,Birch")
    expect rows[2]
      == "2,Digging in rock,80.00,m³,150.00,12000.00,Missing,,140.00,11200.00,310.00,24800.00,155.00,12400.00,,,86.84,Birch,Measured,60.00,100.00,Assumed,,"
    expect rows[5] == ",Total,,,,106405.50,,Incomplete,,94698.18,,93536.00,,97520.95,,,,,,,,,,"
  })
}

test "the download keeps a spreadsheet from taking a line's work or unit for a date" {
  play(() => {
    (olga, line) = (officer(), Line { id: 1, work: "3-4", quantity: 2, unit: "1-2" })
    id = published(olga, job: Job { title: "Wall", lines: [line] })
    seal(joined("Ann"), id, [5])
    wait(25h)
    expect download_rows(olga.open_tab("/tenders/{id}"))[1]
      .starts_with("1,'3-4,2.00,'1-2,5.00,10.00,")
  })
}

test "firms whose names read alike are never named to an officer without their addresses" {
  play(() => {
    olga = officer()
    (id, copied) = (published(olga), each("Quarry Co", "QUARRY co", " Quarry  Co "))
    seal(invited("ann", firm: "Quarry Co").0, id, [14, 310, 112, 2300])
    seal(invited("bo", firm: copied).0, id, [24, 140, 118.35, 2400])
    wait(25h)

    tab = olga.open_tab("/tenders/{id}")
    var shown = List<Text>()
    for button in ["Unit prices", "Download as CSV", "Tipping points", "What if", "Summary"] {
      tab.click(button)
      shown.append(tab.texts(css(".analysis")))
    }

    tab.click("Award the job")
    for text in shown + tab.texts(css("dialog")) + [tab.downloads()[0].text()] {
      after_names = text.lower_ascii().words().list().join("").split_text("quarryco").list()
      expect after_names.size > 2
      for rest in after_names[1..] { expect rest.first_bytes(5).contains("@") }
    }
  })
}

// Returns the headline when Ann and Bo have bid these prices.
fn headline(anns: [Price?], bos: [Price?]) -> Text {
  olga = officer()
  id = published(olga)
  seal(joined("Ann"), id, anns)
  seal(joined("Bo"), id, bos)
  wait(25h)
  tab = olga.open_tab("/tenders/{id}")
  said = copy verdict(tab)[0]

  // Every tab has to be able to draw these cases.
  for name in tab.texts(css("[role=tab]")) { tab.click(name) }
  said
}

test "no complete bid" {
  play(() => {
    expect headline([1, none, 1, 1], [none, 2, 2, 2]) == "No bid is complete"
  })
}

test "with no complete bid, the download still has every line" {
  play(() => {
    rows = download_rows(mill_road_tab([("Ash", [10, none, 100, 2000])]))
    expect rows[2] == "2,Rock,10.00,m³,Missing,,,,,,Measured,7.50,12.50,Assumed,,"
    expect rows[5..] == [",Total,,,,Incomplete,,,,,,,,,,", ",Risk,,,,,,,,,,,,,,"]
  })
}

test "one complete bid" {
  play(() => {
    expect headline([1, none, 1, 1], [2, 2, 2, 2]) == "Bo has the only complete bid"
  })
}

test "with one complete bid, no tab and no download has a risk or a tipping point" {
  play(() => {
    tab = mill_road_tab([("Ash", [10, 300, 100, 2000]), ("Birch", [20, none, 120, 2400])])
    expect tab.texts(css(".standings thead th")) == ["Builder", "Total", "Above the cheapest"]
    for name in ["Tipping points", "What if"] {
      tab.click(name)
      expect tab.is_visible("It takes two complete bids to compare.")
    }

    rows = download_rows(tab)
    expect rows == [
      "Line,Work,Quantity,Unit,Ash: unit price,Ash: amount,Birch: unit price,Birch: amount,Tips if it falls to,Cheapest then,Tips if it rises to,Cheapest then,Kind,Lowest likely,Highest likely,Range,Last awarded,Last awarded tender",
      "1,Digging,1000.00,m³,10.00,10000.00,20.00,20000.00,,,,,Measured,750.00,1250.00,Assumed,,",
      "2,Rock,10.00,m³,300.00,3000.00,Missing,,,,,,Measured,7.50,12.50,Assumed,,",
      "3,Pipe,100.00,m,100.00,10000.00,120.00,12000.00,,,,,Measured,75.00,125.00,Assumed,,",
      "4,Manholes,6.00,each,2000.00,12000.00,2400.00,14400.00,,,,,Measured,4.50,7.50,Assumed,,",
      ",Total,,,,35000.00,,Incomplete,,,,,,,,,,",
      ",Risk,,,,,,,,,,,,,,,,",
    ]

    expect rows.all(row => row.split(',').list().size == 18)
  })
}

test "a tie" {
  play(() => {
    expect headline([1, 15, 2, 2], [2, 0, 2, 2]) == "Ann and Bo are tied for cheapest"
  })
}

test "a bid that's cheapest on every line" {
  play(() => {
    expect headline([3, 3, 3, 3], [0, 0, 0, 0]) == "Bo stays cheapest"
  })
}

test "a job of nothing but lump sums" {
  play(() => {
    olga = officer()
    id = published(olga, job: Job { title: "Survey", lines: [copy water_main().lines[0]] })
    seal(joined("Ann"), id, [900])
    seal(joined("Bo"), id, [1000])
    wait(25h)
    tab = olga.open_tab("/tenders/{id}")
    expect verdict(tab)[1..]
      == ["No bid is cheaper anywhere in the ranges.", "No range is assumed."]
    for button in ["Tipping points", "What if", "±25%"] { tab.click(button) }
    expect tried_ranking(tab) == ["Ann stays cheapest", "1 Ann $900.00", "2 Bo $1,000.00"]
  })
}
