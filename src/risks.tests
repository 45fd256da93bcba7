// What an officer is shown of each bid's risk. The figures here were worked out by hand.
import test_tabs { css }
import server/scenarios { wait }
import ./drafting
import ./main { play }
import ./people
import ./running
import ./sample_jobs { ditch, water_plan }
import ./scenes { published, seal, widening }
import ./screens { download_rows, table_rows, tried_ranking, verdict, water_main_tab }
import ./tenders
import ./users { id_of, joined, officer, signed_in }

with scenarios, test_tabs

test "the ranking and the award dialog show each risk, and the safest bid still needs a reason" {
  play(() => {
    tab = water_main_tab()
    expect table_rows(tab, ".standings") == [
      "1 Ash Ash@example.com | $34,000.00 | – | $5,675.00",
      "2 Birch Birch@example.com | $35,250.00 | $1,250.00 (3.7%) | $3,650.00 Safest",
      "3 Cedar Cedar@example.com | $37,600.00 | $3,600.00 (10.6%) | $5,450.00",
      "– Dale Dale@example.com | Incomplete | Not ranked | –",
    ]

    tab.click("Award the job")
    expect tab.texts(css(".choices label")) == [
      "Ash (Ash@example.com), $34,000.00 Risk $5,675.00",
      "Birch (Birch@example.com), $35,250.00 Risk $3,650.00 Safest",
      "Cedar (Cedar@example.com), $37,600.00 Risk $5,450.00",
    ]

    tab.click(css(".choices label:nth-of-type(2) input"))
    tab.click("Make the final award")
    expect tab.is_visible("Say why the cheapest bid is being passed over.")
  })
}

test "the summary gives the cheapest bid's risk and its causes, and a button tries them" {
  play(() => {
    tab = water_main_tab()
    expect verdict(tab) == [
      "Ash is cheapest, but could cost $5,675.00 more than Birch",
      "The changes that add most are “Rock” at 40 m³ ($6,000.00), “Digging” at 950 m³ ($475.00), and “Hydrants” at 6 each ($450.00).",
      "1 range is assumed.",
      "Against the other bids, Ash is 50% high on “Mobilization”, 44% low on “Digging”, and 173% high on “Rock”.",
    ]

    tab.click("Try this worst case")
    expect tried_ranking(tab) == [
      "Birch would be cheapest",
      "Choosing Ash would cost the town $5,675.00 more.",
      "1 Birch $39,225.00",
      "2 Cedar $42,500.00",
      "3 Ash $44,900.00",
    ]
  })
}

test "lines that can't tip the result alone still have a risk together" {
  play(() => {
    tab = water_main_tab(water_plan(12))
    expect verdict(tab)[0] == "Ash is cheapest, but could cost $75.00 more than Birch"
    expect table_rows(tab, ".standings")[0].ends_with("| $75.00 Safest")
    tab.click("See every line")
    expect tab.count(css(".point")) == 3 and tab.count(css(".point .warning")) == 0
  })
}

test "a tie at the end of a range is no risk, and a hundredth more is" {
  play(() => {
    is_past = each(false, true)
    var planned = water_plan(if is_past { 16.26 } else { 16.25 })
    (planned.lines[1].lowest, planned.lines[1].highest) = (1000, 1000)
    (planned.lines[3].lowest, planned.lines[3].highest) = (5, 5)
    tab = water_main_tab(planned)
    if is_past {
      expect verdict(tab)[..2] == [
        "Ash is cheapest, but could cost $2.00 more than Birch",
        "The change that adds most is “Rock” at 16.26 m³ ($1,252.00).",
      ]
    } else {
      expect verdict(tab)[..3] == [
        "Ash stays cheapest",
        "No bid is cheaper anywhere in the ranges.",
        "No range is assumed.",
      ]
      expect table_rows(tab, ".standings")[0].ends_with("| $0.00 Safest")
    }

    expect tab.is_visible("Try this worst case") == is_past
    expect tab.is_visible(css(".verdict.caution")) == is_past
    tab.click("See every line")
    expect tab.count(css(".point .warning")) == if is_past { 1 } else { 0 }
  })
}

test "the summary of a tie still gives a risk" {
  play(() => {
    olga = officer()
    id = published(olga, job: ditch())
    seal(joined("Ann"), id, [10, 110])
    seal(joined("Bo"), id, [10.10, 100])
    wait(25h)
    expect verdict(olga.open_tab("/tenders/{id}")) == [
      "Ann and Bo are tied for cheapest",
      "The tipping points and this summary are measured from Ann's bid.",
      "It could cost $50.00 more than Bo.",
      "The changes that add most are “Digging” at 750 m³ ($25.00) and “Rock” at 12.5 m³ ($25.00).",
      "2 ranges are assumed.",
    ]
  })
}

test "the download has each line's kind and range, and each bid's risk" {
  play(() => {
    tab = water_main_tab()
    rows = download_rows(tab)
    expect rows[..5].map(row => row.split(',').list()[16..].join(",")) == [
      "Kind,Lowest likely,Highest likely,Range,Last awarded,Last awarded tender",
      "Lump sum,,,,,",
      "Measured,950.00,1100.00,Given,,",
      "Measured,5.00,40.00,Given,,",
      "Counted,4.00,6.00,Assumed,,",
    ]

    expect rows[6] == ",Risk,,,,5675.00,,3650.00,,5450.00,,,,,,,,,,,,"
  })
}

test "no builder, and no officer who bid, gets a range or a risk, even after the award" {
  play(() => {
    water_main_tab().close()
    (olga, cedar) = (signed_in("olga"), signed_in("Cedar"))
    id = copy olga.send(Server.tenders.list())[0].id
    signed_in("admin")
      .send(Server.people.set_role(id_of(olga, "Cedar"), each(:builder, :officer, :admin)))
    if each(false, true) {
      olga.send(Server.running.award(id, id_of(olga, "Ash"), none))
    }

    expect cedar.send(Server.tenders.likely_ranges(id)) is none
    for call in [
      Server.drafting.job_to_edit(id),
      Server.drafting.ranges_to_edit(id),
      widening(id),
    ] {
      expect cedar.send(call) fails e and e.kind is :forbidden
    }

    for screen in ["", "?tab=tipping", "/edit", "/ranges"] {
      tab = cedar.open_tab("/tenders/{id}{screen}")
      expect not ["Risk", "Safest", "Likely range", "assumed"].any(
        word => tab.screen().contains(word)
      )
      expect not tab.received_text().contains("\"highest\":")
    }

    expect olga.open_tab("/tenders/{id}").received_text().contains("\"highest\":")
  })
}
