// What an officer is shown of each bid's risk. The figures here were worked out by hand.
import test_tabs { css }
import server/scenarios
import ./account { signed_in }
import ./analysis { open_water_plan }
import ./drafting
import ./main { play }
import ./people { id_of }
import ./running
import ./scenes { table_rows }
import ./tenders

with scenarios, test_tabs

test "the ranking and the award dialog show each risk, and the safest bid still needs a reason" {
  play(() => {
    tab = open_water_plan()
    expect table_rows(tab, ".standings") == [
      "1 Ash Ash@example.com | $34,000.00 | – | $5,675.00",
      "2 Birch Birch@example.com | $35,250.00 | $1,250.00 (3.7%) | $3,650.00 Safest",
      "3 Cedar Cedar@example.com | $37,600.00 | $3,600.00 (10.6%) | $5,450.00",
      "– Dale Dale@example.com | Incomplete | Not ranked | –",
    ]

    tab.click("Award the job")
    expect tab.texts(css(".choices label")) == [
      "Ash (Ash@example.com), $34,000.00 Risk $5,675.00",
      "Birch (Birch@example.com), $35,250.00 Risk $3,650.00 Safest",
      "Cedar (Cedar@example.com), $37,600.00 Risk $5,450.00",
    ]

    tab.click(css(".choices label:nth-of-type(2) input"))
    tab.click("Make the final award")
    expect tab.is_visible("Say why the cheapest bid is being passed over.")
  })
}

test "the download has each line's kind and range, and each bid's risk" {
  play(() => {
    tab = open_water_plan()
    tab.click("Unit prices")
    tab.click("Download as CSV")
    rows = tab.downloads()[0].text().replace("\"", "").lines().map(row => Text(row.trim()))
    expect rows[..5].map(row => row.split(',').list()[16..].join(",")) == [
      "Kind,Lowest likely,Highest likely,Range",
      "Lump sum,,,",
      "Measured,950.00,1100.00,Given",
      "Measured,5.00,40.00,Given",
      "Counted,4.00,6.00,Assumed",
    ]

    expect rows[6] == ",Risk,,,,5675.00,,3650.00,,5450.00,,,,,,,,,,"
  })
}

test "no builder, and no officer who bid, gets a range or a risk, even after the award" {
  play(() => {
    open_water_plan().close()
    (olga, cedar) = (signed_in("olga"), signed_in("Cedar"))
    id = copy olga.send(Server.tenders.list())[0].id
    signed_in("admin")
      .send(Server.people.set_role(id_of(olga, "Cedar"), each(:builder, :officer, :admin)))
    if each(false, true) {
      olga.send(Server.running.award(id, id_of(olga, "Ash"), none))
    }

    expect cedar.send(Server.tenders.likely_ranges(id)) is none
    for call in [
      Server.drafting.job_to_edit(id),
      Server.drafting.ranges_to_edit(id),
      scenes.widening(id),
    ] {
      expect cedar.send(call) fails e and e.kind is :forbidden
    }

    for screen in ["", "?tab=tipping", "/edit", "/ranges"] {
      tab = cedar.open_tab("/tenders/{id}{screen}")
      expect not ["Risk", "Safest", "Likely range", "assumed"].any(
        word => tab.screen().contains(word)
      )
      expect not tab.received_text().contains("\"highest\":")
    }

    expect olga.open_tab("/tenders/{id}").received_text().contains("\"highest\":")
  })
}
