// What happens when people act at the same moment, or the server crashes as they do.
import calls { Edit }
import tasks
import test_tabs { css }
import server/scenarios { kill, start, wait }
import ./drafting
import ./main { play }
import ./opening
import ./people
import ./running
import ./sample_jobs { storm_drain, water_plan }
import ./scenes {
  more_rock, opened_storm_drain, own_prices, published, published_with, seal, sealing, widening,
}
import ./screens { type_prices }
import ./tenders
import ./users { id_of, joined, newcomer, officer }

with scenarios

test "of a correction and a first bid that are sent together, exactly one is saved" {
  play(() => {
    (olga, ann) = (officer(), joined("ann"))
    id = published(olga)
    bid = sealing(ann, id, [10, 20, 30, 40])
    simulate(only: [], () => {
      bid_goes_first = each(0, 1)
      _ = tasks.map_index(2, i => if i == bid_goes_first {
        olga.post_call(Server.drafting.save(id, more_rock()))
      } else {
        ann.post_call(bid)
      })

      notice = olga.send(Server.tenders.one(id))
      expect (notice.job == storm_drain()) == (notice.bid_count == 1)
    })
  })
}

test "builders who bid as the deadline strikes are ranked exactly if they were told yes" {
  play(() => {
    (olga, names) = (officer(), ["ann", "bo", "cy", "di"])
    (id, builders) = (published(olga), names.map(name => joined(name)))
    deadline = olga.send(Server.tenders.one(id)).deadline else panic("it's published")
    bids = builders.map(builder => sealing(builder, id, [10, 20, 30, 40]))
    early_by: [Duration] = [1s, 2ms, 1ms, -2ms]
    simulate(only: [], () => {
      replies = tasks.map_index(names.size, i => {
        wait(deadline - early_by[i] - Clock.now())
        builders[i].post_call(bids[i])
      })

      wait(2s)
      ranked = olga.send(Server.opening.standings(id)).map(standing => standing.builder.name)
      for i, name in names { expect ranked.has(name) == (replies[i].status() == 200) }
      expect ranked.has("ann") and not ranked.has("di")
    })
  })
}

test "of two changes to a range that are sent with a first bid, one is saved, and so is the bid" {
  play(() => {
    (olga, omar, ann) = (officer(), officer("omar"), joined("ann"))
    id = published_with(olga, water_plan(12))
    (bid, wider) = (sealing(ann, id, [10, 20, 30, 40]), widening(id))
    simulate(only: [], () => {
      first = each(0, 1, 2)
      replies = tasks.map_index(3, i => match (first + i) % 3 {
        0 => olga.post_call(wider)
        1 => omar.post_call(Server.drafting.save(id, Edit.of(water_plan(12), water_plan(20))))
        else => ann.post_call(bid)
      })

      saved = List.filled_by(3, call => replies[(call + 3 - first) % 3].status() == 200)
      expect saved[0] != saved[1] and saved[2]
      expect olga.send(Server.drafting.ranges_to_edit(id))
        == water_plan(if saved[0] { 40 } else { 20 })
    })
  })
}

test "of ranges and a line's removal that are sent together, one is saved, and nothing is undone" {
  play(() => {
    (olga, omar) = (officer(), officer("omar"))
    id = published_with(olga, water_plan(12))
    var shorter = water_plan(12)
    _ = shorter.lines.remove(2)
    wider = Server.drafting.save_ranges(id, Edit.of(water_plan(12), water_plan(40)))
    simulate(only: [], () => {
      ranger = each(0, 1)
      replies = tasks.map_index(2, i => if i == ranger {
        olga.post_call(wider)
      } else {
        omar.post_call(Server.drafting.save(id, Edit.of(water_plan(12), shorter)))
      })

      was_removed = replies[1 - ranger].status() == 200
      expect (replies[ranger].status() == 200) != was_removed
      expect olga.send(Server.drafting.ranges_to_edit(id))
        == if was_removed { shorter } else { water_plan(40) }
    })
  })
}

test "of two officers who decide at once, one does" {
  play(() => {
    officers = [officer(), officer("omar")]
    id = opened_storm_drain(officers[0])
    standings = officers[0].send(Server.opening.standings(id))
    simulate(only: [], () => {
      replies = tasks.map_index(
        2,
        i => officers[i].post_call(Server.running.award(id, standings[i].builder.id, "Best value")),
      )
      expect replies.count(reply => reply.status() == 200) == 1
      expect officers[0].send(Server.tenders.one(id)).history
          .count(event => event.what is :awarded(_))
        == 1
    })
  })
}

test "of an approval and a disabling that are sent together mid-tender, exactly one is saved" {
  play(() => {
    (olga, omar, ann) = (officer(), officer("omar"), newcomer("ann"))
    (id, ann_id) = (published(olga), id_of(olga, "ann"))
    bid = sealing(ann, id, [10, 20, 30, 40])
    simulate(only: [], () => {
      first = each(0, 1, 2)
      replies = tasks.map_index(3, i => match (first + i) % 3 {
        0 => olga.post_call(Server.people.approve(ann_id))
        1 => omar.post_call(Server.people.set_disabled(ann_id, true))
        else => ann.post_call(bid)
      })

      saved = List.filled_by(3, call => replies[(call + 3 - first) % 3].status() == 200)
      (is_approved, is_disabled, is_sealed) = (saved[0], saved[1], saved[2])
      expect is_approved != is_disabled and (is_approved or not is_sealed)
      expect olga.send(Server.tenders.one(id)).bid_count == if is_sealed { 1 } else { 0 }
    })
  })
}

test "a bid and its lock are saved together, even if the server crashes or its disk fails" {
  play(() => {
    (olga, ann) = (officer(), joined("ann"))
    id = published(olga)
    (bid, same_call) =
      (sealing(ann, id, [10, 20, 30, 40]), ann.with_header("idempotency-key", "k1"))
    _ = simulate(() => same_call.post_call(bid))
    notice = olga.send(Server.tenders.one(id))
    expect notice.may_edit == (notice.bid_count == 0)

    _ = same_call.send(bid)
    kill()
    start([])
    expect own_prices(ann, id) == [10, 20, 30, 40]
  })
}

test "an old bid from another device doesn't replace a newer one" {
  play(() => {
    (id, ann) = (published(officer()), joined("ann"))
    stale = sealing(ann, id, [1, 2, 3, 4])
    seal(ann, id, [10, 20, 30, 40])
    expect ann.send(stale) fails e and e.code == "changed_elsewhere"
    expect own_prices(ann, id) == [10, 20, 30, 40]
  })
}

test "a builder whose bid is held up past the deadline is told that it missed" with test_tabs {
  play(() => {
    (id, ann) = (published(officer()), joined("ann"))
    wait(24h - 20s)
    tab = ann.open_tab("/tenders/{id}/bid")
    type_prices(tab, ["10", "10", "10", "10"])
    tab.set_network(:offline)
    wait(15s)
    tab.click("Seal my bid")
    wait(10s)
    tab.set_network(:ok)
    wait(20s)
    expect tab.has_text(css("body"), "The deadline has passed.")
    expect not tab.is_visible("Your bid is sealed.")
      and own_prices(ann, id) == [none, none, none, none]
  })
}

test "an officer whose editor is open when the first bid comes is told that it's locked"
    with test_tabs {
  play(() => {
    olga = officer()
    id = published(olga)
    tab = olga.open_tab("/tenders/{id}/edit")
    tab.type("Quantity 2", "400")
    seal(joined("ann"), id, [10, 20, 30, 40])
    wait(3s)
    expect tab.has_text(css("body"), "A bid has come in, so the job and its quantities are locked.")
  })
}

test "an officer can still read a correction that the first bid has overtaken" with test_tabs {
  play(() => {
    olga = officer()
    id = published(olga)
    tab = olga.open_tab("/tenders/{id}/edit")
    tab.type("Work 2", "Blasting granite")
    wait(2s)
    seal(joined("ann"), id, [10, 20, 30, 40])
    tab.reload()
    expect tab.screen().contains("Blasting granite")
  })
}
