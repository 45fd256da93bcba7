import test_tabs
import server/scenarios { becomes_true, wait }
import ./account { joined, signed_in }
import ./main { play }
import ./scenes { officer, opened, published, seal, table_rows }

with scenarios

test "the opening ranks the complete bids, and marks the incomplete one" with test_tabs {
  play(() => {
    id = opened(officer())
    expect table_rows(signed_in("Birch").open_tab("/tenders/{id}"), ".standings") == [
      "1 Ash | $93,536.00 | –",
      "2 Birch You | $94,698.18 | $1,162.18 (1.2%)",
      "3 Cedar | $97,520.95 | $3,984.95 (4.3%)",
      "4 Dale | $106,405.50 | $12,869.50 (13.8%)",
      "– Elm | Incomplete | Not ranked",
    ]
  })
}

test "the results appear by themselves at the deadline, and no sooner" with test_tabs {
  play(() => {
    (olga, ann) = (officer(), joined("ann"))
    id = published(olga)
    seal(ann, id, [10, 20, 30, 40])
    wait(24h - 10s)
    (tab, form) = (ann.open_tab("/tenders/{id}"), ann.open_tab("/tenders/{id}/bid"))
    expect olga.send(Server.opening.standings(id)).is_empty() and not tab.is_visible("Ranking")
    expect becomes_true(15s, () => table_rows(tab, ".standings") == ["1 ann You | $24,055.00 | –"])
    expect becomes_true(3s, () => not form.is_visible("Seal my bid"))
  })
}

test "a tender that nobody bid on says so" with test_tabs {
  play(() => {
    olga = officer()
    id = published(olga)
    wait(25h)
    expect olga.open_tab("/tenders/{id}").is_visible("Nobody bid on this job.")
  })
}
