// What a form shows and saves when the job is corrected under its unsaved typing.
import test_tabs { BrowserTab, css }
import server/scenarios { TestClient, becomes_true, wait }
import ../share/money { Money, Price }
import ./bidding
import ./drafting
import ./main { play }
import ./plan { Plan, PlannedLine }
import ./running
import ./sample_jobs { bare_plan, mill_road }
import ./scenes { correct, own_prices, published, seal }
import ./screens { shown_prices, type_prices, type_range }
import ./tenders
import ./users { joined, officer }

with scenarios, test_tabs

// The first press may be stopped, to say that the job has changed. Nothing else is asked.
fn send_form(tab: BrowserTab, button: Str) {
  form = tab.address()
  for _ in 0..2 {
    if tab.address() == form { tab.click(button) }
    if tab.is_visible("Seal it anyway") { tab.click("Seal it anyway") }
    expect not tab.is_visible("Keep mine")
  }

  expect tab.address() != form
}

// A position among the lines that there are, which wraps around.
type Spot = Int where 0 <= it <= 3

type Correction =
  | remove(Spot)
  | insert(Spot)
  | replace(Spot)
  | move_to_top(Spot)
  | add_one(Spot)
  | make_lump_sum(Spot)

// A published job always keeps a line.
fn Correction.apply(self, edit plan: Plan, new_id: Int) {
  (count, added) =
    (plan.lines.size, PlannedLine { id: new_id, work: "Extra", quantity: 50, unit: "m" })
  match self {
    :remove(spot) => if count > 1 { _ = plan.lines.remove(spot % count) }
    :insert(spot) => plan.lines.insert(spot % count, added)
    :replace(spot) => plan.lines[spot % count] = added
    :move_to_top(spot) => {
      moved = plan.lines.remove(spot % count)
      plan.lines.insert(0, moved)
    }
    :add_one(spot) => if plan.lines[spot % count].kind is :measured {
      plan.lines[spot % count].quantity += 1
    }
    :make_lump_sum(spot) => {
      edit line = plan.lines[spot % count]
      (line.kind, line.quantity) = (:lump_sum, 1)
    }
  }
}

// ## The bid form

// Ash types these prices, and Rock is then removed, or replaced.
fn ash_loses_rock(
  typed: [Str],
  replacement: PlannedLine? = none,
) -> (TestClient, Text, BrowserTab) {
  (olga, ash) = (officer(), joined("Ash"))
  id = published(olga, job: mill_road())
  tab = ash.open_tab("/tenders/{id}/bid")
  type_prices(tab, typed)
  correct(olga, id, (edit plan) => {
    if replacement is some(line) { plan.lines[1] = line } else { _ = plan.lines.remove(1) }
  })

  (ash, id, tab)
}

test "prices stay with their lines if the job is corrected while a builder is typing" {
  play(() => {
    (olga, ann) = (officer(), joined("ann"))
    id = published(olga)
    tab = ann.open_tab("/tenders/{id}/bid")
    type_prices(tab, ["10", "20", "30", "40"])
    correct(olga, id, (edit plan) => plan.lines.reverse())

    tab.click("Seal my bid")
    expect ann.send(Server.bidding.mine(id)).sealed_at is none
    expect becomes_true(10s, () => {
      tab.click("Seal my bid")
      tab.address() == "/tenders/{id}"
    })

    expect own_prices(ann, id) == [40, 30, 20, 10]
  })
}

test "a builder whose lines are reversed is told that the bid isn't sealed yet" {
  play(() => {
    (olga, ash) = (officer(), joined("Ash"))
    id = published(olga, job: mill_road())
    tab = ash.open_tab("/tenders/{id}/bid")
    type_prices(tab, ["10", "20", "30", "40"])
    correct(olga, id, (edit plan) => plan.lines.reverse())
    expect shown_prices(tab) == ["40", "30", "20", "10"]
    expect tab.texts(css(".bid-total")) == ["Your total $13,440.00"]
    expect tab.is_visible(
      "The job's lines have changed, and your bid isn't sealed yet. Check your prices first."
    )
  })
}

test "a line that's added while a builder is typing is shown as still to price" {
  play(() => {
    (olga, ann) = (officer(), joined("ann"))
    id = published(olga)
    tab = ann.open_tab("/tenders/{id}/bid")
    type_prices(tab, ["10", "20", "30", "40"])
    fencing = PlannedLine { id: 5, work: "Fencing", quantity: 100, unit: "m" }
    correct(olga, id, (edit plan) => plan.lines[0] = fencing)
    expect tab.value("Price 1") == "" and tab.value("Price 2") == "20"
    expect tab.texts(css(".bid-total")) == ["1 line still to price"]
  })
}

test "once a line is removed, a pasted column goes down the lines that are left" {
  play(() => {
    typed: List<Str> = if each(false, true) { ["", "20"] } else { ["10", "20", "30", "40"] }
    (ash, id, tab) = ash_loses_rock(typed)
    tab.paste("Price 1", "11\n21\n31\n41")
    expect tab.is_visible("That's more prices than there are lines from here down.")
    tab.paste("Price 1", "11\n31\n41")
    expect shown_prices(tab) == ["11", "31", "41"]
    expect tab.texts(css(".bid-total")) == ["Your total $14,346.00"]
    send_form(tab, "Seal my bid")
    expect own_prices(ash, id) == [11, 31, 41] and tab.is_visible("Your bid is $14,346.00")
  })
}

test "a removed line's price is dropped with no question, even if it couldn't be read" {
  play(() => {
    (ash, id, tab) = ash_loses_rock(["10", each("20", "lots"), "30", "40"])
    if each(false, true) { tab.reload() }
    send_form(tab, "Seal my bid")
    expect own_prices(ash, id) == [10, 30, 40] and tab.is_visible("Your bid is $13,240.00")
  })
}

test "a line that takes a removed one's place starts blank, and takes a pasted price" {
  play(() => {
    topsoil = PlannedLine { id: 5, work: "Topsoil", quantity: 50, unit: "m³" }
    (ash, id, tab) = ash_loses_rock(["10", "20", "30", "40"], replacement: topsoil)
    expect shown_prices(tab) == ["10", "", "30", "40"]
    tab.paste("Price 1", "11\n21\n31\n41")
    send_form(tab, "Seal my bid")
    expect own_prices(ash, id) == [11, 21, 31, 41] and tab.is_visible("Your bid is $15,396.00")
  })
}

test "a correction stops one press, and one that's stopped for another reason doesn't count" {
  play(() => {
    (olga, ash) = (officer(), joined("Ash"))
    id = published(olga, job: mill_road())
    tab = ash.open_tab("/tenders/{id}/bid")
    type_prices(tab, ["10", "20", "30", each("lots", "")])
    change: Correction = each(:add_one(0), :remove(1))
    correct(olga, id, (edit plan) => change.apply(edit plan, 5))
    tab.click("Seal my bid")
    if tab.is_visible("Keep pricing") { tab.click("Keep pricing") }
    tab.type("Price {shown_prices(tab).size}", "40")
    tab.click("Seal my bid")
    expect tab.has_text(css(".form-error"), "this has changed since you opened it")

    correct(olga, id, (edit plan) => plan.lines[0].unit = "t")
    tab.click("Seal my bid")
    expect ash.send(Server.bidding.mine(id)).sealed_at is none
    tab.click("Seal my bid")
    expect own_prices(ash, id).last() == some(Price(40))
  })
}

test "a builder whose seal is overtaken by a line's removal is told so, and can seal again" {
  play(() => {
    (olga, ash) = (officer(), joined("Ash"))
    id = published(olga, job: mill_road())
    tab = ash.open_tab("/tenders/{id}/bid")
    is_being_asked = each(false, true)
    type_prices(tab, ["10", if is_being_asked { "" } else { "20" }, "30", "40"])
    if not is_being_asked { tab.set_network(:late_request(2s)) }
    tab.click("Seal my bid")
    expect not tab.screen().contains("isn't sealed yet")
    correct(olga, id, (edit plan) => _ = plan.lines.remove(1))
    tab.set_network(:ok)
    if is_being_asked { tab.click("Seal it anyway") }
    wait(9s)
    expect tab.screen().contains("isn't sealed yet") and own_prices(ash, id) == [none, none, none]
    tab.click("Seal my bid")
    expect own_prices(ash, id) == [10, 30, 40]
    expect not tab.is_visible("See what you typed and didn't save")
  })
}

type BidStep = type_in(Spot) | paste(Spot, is_long: Bool) | correct(Correction) | reload
type BidSteps = List<BidStep> where it.size <= 8

// No price is entered twice, so one that lands on another line is noticed.
test "each line shows and seals the last price entered beside it, whatever was corrected" (
  steps: BidSteps,
) {
  set_time_limit(5m)
  play(() => {
    (olga, ash) = (officer(), joined("Ash"))
    id = published(olga, job: mill_road())
    tab = ash.open_tab("/tenders/{id}/bid")
    type_prices(tab, ["1", "2", "3", "4"])
    var job = bare_plan(mill_road()), entered = Map.of(job.lines, line => (line.id, line.id))
    for number, step in steps + [BidStep.type_in(0)] {
      fresh = 10 * (number + 1)
      match step {
        :type_in(spot) => {
          at = spot % job.lines.size
          tab.type("Price {at + 1}", "{fresh}")
          entered[job.lines[at].id] = fresh
        }
        :paste(spot, is_long) => {
          first = spot % job.lines.size
          column = List.filled_by(if is_long { 3 } else { 2 }, offset => fresh + offset)
          tab.paste("Price {first + 1}", column.map(price => "{price}").join("\n"))
          if first + column.size <= job.lines.size {
            for offset, price in column { entered[job.lines[first + offset].id] = price }
          }
        }
        :correct(correction) => {
          correction.apply(edit job, fresh)
          correct(olga, id, (edit plan) => correction.apply(edit plan, fresh))
        }
        :reload => {
          wait(2s)
          tab.reload()
        }
      }

      expect shown_prices(tab)
        == job.lines.map(line => entered.get(line.id).map(price => "{price}") else "")
    }

    send_form(tab, "Seal my bid")
    expect own_prices(ash, id)
      == job.lines.map(line => entered.get(line.id).map(price => Price(Money.units(price * 100))))
  })
}

// ## The bid form, when it's opened again

test "a builder who comes back to unsent prices is told that a line's unit has changed" {
  play(() => {
    (olga, ann) = (officer(), joined("ann"))
    id = published(olga)
    tab = ann.open_tab("/tenders/{id}/bid")
    type_prices(tab, ["10", "20", "30", "40"])
    wait(2s)
    tab.visit("/")
    correct(olga, id, (edit plan) => (plan.lines[2].quantity, plan.lines[2].unit) = (0.34, "km"))
    tab.visit("/tenders/{id}/bid")
    expect tab.value("Price 3") == "30"
    expect tab.has_text(css("main"), "The town corrected this job on Mar 1, 2027, 9:00 AM")
  })
}

test "unsent prices come back with a warning exactly if the job has been corrected" {
  set_time_limit(2m)
  play(() => {
    (olga, ann) = (officer(), joined("ann"))
    id = published(olga)
    tab = ann.open_tab("/tenders/{id}/bid")
    type_prices(tab, ["10", "20", "30", "40"])
    wait(2s)
    (changed, is_closed) = (each("nothing", "scope", "work", "quantity"), each(false, true))
    if is_closed { tab.close() }
    correct(olga, id, then_wait: 0s, (edit plan) => match changed {
      "scope" => plan.scope = "Work only at night."
      "work" => plan.lines[2].work = "Steel pipe"
      "quantity" => plan.lines[2].quantity = 3
      else => {}
    })

    olga.send(Server.running.extend(id, Clock.now() + 48h))
    back = if is_closed { ann.open_tab("/tenders/{id}/bid") } else { tab }
    back.reload()
    expect back.value("Price 3") == "30"
    expect back.has_text(css("main"), "The town corrected this job") == (changed != "nothing")
  })
}

// ## The form for ranges

// Takes up each offer to keep what was typed, as there is for a range on a line that's new.
fn insist_on_saving(tab: BrowserTab) {
  tab.click("Save")
  while tab.is_visible("Keep mine") {
    tab.click(css(".form-error:not(.form-error:has(button) ~ *) button", text: "Keep mine"))
  }

  if tab.address().ends_with("/ranges") { tab.click("Save") }
}

test "ranges are saved for the lines that are left, and a removed line stays removed" {
  play(() => {
    (olga, omar) = (officer(), officer("omar"))
    id = published(olga, job: mill_road())
    tab = olga.open_tab("/tenders/{id}/ranges")
    type_range(tab, 1, 900, 1500)
    type_range(tab, 2, 5, 40)
    correct(omar, id, (edit plan) => _ = plan.lines.remove(1))
    if each(false, true) { seal(joined("Ash"), id, [10, 30, 40]) }
    send_form(tab, "Save")

    notice = olga.send(Server.tenders.one(id))
    expect notice.job.lines.map(line => line.work) == ["Digging", "Pipe", "Manholes"]
    expect notice.history.count(event => event.what is :corrected) == 1
    expect tab.texts(css(".likely"))
      == ["900 to 1,500 m³", "75 to 125 m assumed", "4.5 to 7.5 each assumed"]
  })
}

test "the first save after a correction is stopped to say so" {
  play(() => {
    (olga, omar) = (officer(), officer("omar"))
    id = published(olga, job: mill_road())
    tab = olga.open_tab("/tenders/{id}/ranges")
    type_range(tab, 1, 900, 1500)
    change: Correction = each(:add_one(0), :remove(1))
    correct(omar, id, (edit plan) => change.apply(edit plan, 5))
    tab.click("Save")
    expect tab.has_text(css(".form-error"), "this has changed since")
    tab.click("Save")
    expect tab.texts(css(".likely"))[0] == "900 to 1,500 m³"
  })
}

test "a range that was typed for what's now a lump sum doesn't stop the others" {
  play(() => {
    (olga, omar) = (officer(), officer("omar"))
    id = published(olga, job: mill_road())
    tab = olga.open_tab("/tenders/{id}/ranges")
    type_range(tab, 1, 900, 1500)
    type_range(tab, 2, 5, 40)
    correct(omar, id, (edit plan) => Correction.make_lump_sum(1).apply(edit plan, 5))
    send_form(tab, "Save")
    expect tab.texts(css(".likely"))[0] == "900 to 1,500 m³" and tab.is_visible("Always 1")
  })
}

test "an officer whose save is overtaken by a line's removal is told so, and can save again" {
  play(() => {
    (olga, omar) = (officer(), officer("omar"))
    id = published(olga, job: mill_road())
    tab = olga.open_tab("/tenders/{id}/ranges")
    type_range(tab, 1, 900, 1500)
    type_range(tab, 2, 5, 40)
    tab.set_network(:late_request(2s))
    tab.click("Save")
    correct(omar, id, (edit plan) => _ = plan.lines.remove(1))
    tab.set_network(:ok)
    wait(9s)
    expect tab.has_text(css(".form-error"), "this has changed since you saw it")
    send_form(tab, "Save")
    expect tab.texts(css(".likely"))[0] == "900 to 1,500 m³" and tab.count(css(".likely")) == 3
  })
}

type RangeStep = type_in(Spot) | correct(Correction) | reload
type RangeSteps = List<RangeStep> where it.size <= 6

test "the ranges that show are saved, and the job isn't touched, whatever was corrected" (
  steps: RangeSteps,
  gets_a_bid: Bool,
) {
  set_time_limit(5m)
  play(() => {
    (olga, omar) = (officer(), officer("omar"))
    id = published(olga, job: mill_road())
    tab = olga.open_tab("/tenders/{id}/ranges")
    var job = bare_plan(mill_road()), highest = Map<Int, Int>()
    for number, step in [RangeStep.type_in(0), RangeStep.type_in(1)] + steps {
      fresh = 2_000 + number
      match step {
        :type_in(spot) => {
          at = spot % job.lines.size
          if job.lines[at].kind is :lump_sum { continue }
          type_range(tab, at + 1, 0, fresh)
          highest[job.lines[at].id] = fresh
        }
        :correct(correction) => {
          correction.apply(edit job, fresh)
          correct(omar, id, (edit plan) => correction.apply(edit plan, fresh))
        }
        :reload => {
          wait(2s)
          tab.reload()
        }
      }
    }

    if gets_a_bid { seal(joined("Ash"), id, job.lines.map(_ => some(Price(1)))) }
    before = olga.send(Server.tenders.one(id))
    insist_on_saving(tab)
    expect olga.send(Server.tenders.one(id)) == before
    expect olga.send(Server.drafting.ranges_to_edit(id)).lines.map(line => line.highest?.units)
      == job.lines.map(line => {
        if line.kind is :lump_sum { none } else { highest.get(line.id).map(top => top * 100) }
      })
  })
}
