// Plays generated tenders on the server and on a plain model of NOTES.md. The rules about saved
// data would all hold if the server refused everything, and this is what says that it accepts the
// rest.
import calls { Edit }
import server/scenarios { TestClient, kill, start, wait }
import ../share/history { Happening, Reason }
import ../share/job { Estimate, Job, Line, Quantity }
import ../share/money { Money, Price }
import ../share/stage { Stage }
import ./drafting
import ./main { play }
import ./opening
import ./plan { Plan }
import ./running
import ./sample_jobs { bare_plan }
import ./scenes { own_prices, published, ranging, seal, take_back }
import ./tenders
import ./users { invited, officer }

type Firm = ann | bo | cy

// There are few prices, so that bids often tie.
type Cents = Int where 0 <= it <= 3

// The top of the first line's range, which starts at nothing.
type Top = Int where 1 <= it <= 4

type Step =
  | seal(Firm, Cents?, Cents)
  | withdraw(Firm)
  | correct
  | set_range(Top?, in_editor: Bool)
  | extend
  | cancel
  | award(Firm, has_reason: Bool)
  | reject
  | wait_an_hour
  | crash

type Steps = List<Step> where it.size <= 10

// The job has a line of some and a half units, and a line of one.
data Model {
  whole_units: Int = 1,
  top: Top? = none,
  hours_left: Int = 3,
  stage: Stage = :bidding,
  is_locked: Bool = false,
  bids: Map<Firm, (Int?, Int)> = Map(),
  history: List<Text> = ["published"],
}

fn Model.job(self) -> Job {
  quantity = Estimate(job.Hundredths.units(@whole_units * 100 + 50))
  Job {
    title: "Kerb",
    lines: [
      Line { id: 1, work: "Stone", quantity, unit: "m" },
      Line { id: 2, work: "Sweeping", quantity: 1, unit: "each" },
    ],
  }
}

fn Model.plan(self) -> Plan {
  var planned = bare_plan(@job())
  if @top is some(top) {
    planned.lines[0].lowest = 0
    planned.lines[0].highest = Quantity(job.Hundredths.units(top * 100))
  }

  planned
}

fn Model.total(self, firm: Firm) -> Int? {
  (some(first), second) = try @bids.get(firm) else return none
  @whole_units * first + (first + 1) / 2 + second
}

fn Model.place(self, firm: Firm) -> Int? {
  total = try @total(firm)
  1 + Firm.all.count(other => @total(other) is some(less) and less < total)
}

fn is_under(whole_units: Int, top: Top?) -> Bool { top.map(most => whole_units < most) else true }

fn Model.allows(self, step: Step) -> Bool {
  match step {
    :seal(_, _, _) | :withdraw(_) | :extend | :cancel => @stage is :bidding
    :correct => @stage is :bidding and not @is_locked and is_under(@whole_units + 1, @top)
    :set_range(top, _) => @stage is :bidding and is_under(@whole_units, top)
    :award(firm, has_reason) =>
      @stage is :opened and @place(firm) is some(place) and (place == 1 or has_reason)
    :reject => @stage is :opened
    :wait_an_hour | :crash => true
  }
}

fn Model.apply(edit self, step: Step) {
  match step {
    :seal(firm, first, second) => {
      @bids[firm] = (first, second)
      @is_locked = true
    }
    :withdraw(firm) => _ = @bids.swap_remove(firm)
    :correct => {
      @whole_units += 1
      @history.push("corrected")
    }
    :set_range(top, _) => @top = top
    :extend => {
      @hours_left += 1
      @history.push("extended")
    }
    :cancel => @enter(:canceled, "canceled")
    :award(firm, _) =>
      @enter(:awarded, "awarded to {firm.name} for {@total(firm) else panic("it's complete")}")
    :reject => @enter(:rejected, "rejected")
    :wait_an_hour => {
      @hours_left -= 1
      if @stage is :bidding and @hours_left == 0 { @enter(:opened, "opened") }
    }
    :crash => {}
  }
}

fn Model.enter(edit self, stage: Stage, event: Str) {
  @stage = stage
  @history.push(event)
}

// ## The real server

type Town { olga: TestClient, firms: List<(TestClient, Text)>, id: Text }

fn price(cents: Int?) -> Price? { Price(Money.units(try cents)) }

fn Town.take_step(self, step: Step, model: Model) {
  match step {
    :seal(firm, first, second) => seal(@firms[Int(firm)].0, @id, [price(first), price(second)])
    :withdraw(firm) => take_back(@firms[Int(firm)].0, @id)
    :correct => {
      corrected = Model { ..model, whole_units: model.whole_units + 1 }.plan()
      _ = @olga.send(Server.drafting.save(@id, Edit.of(model.plan(), corrected)))
    }
    :set_range(top, in_editor) =>
      _ = @olga.send(ranging(@id, model.plan(), Model { ..model, top }.plan(), in_editor))
    :extend => {
      deadline = @olga.send(Server.tenders.one(@id)).deadline else panic("it's published")
      @olga.send(Server.running.extend(@id, deadline + 1h))
    }
    :cancel => @olga.send(Server.running.cancel(@id, "No grant"))
    :award(firm, has_reason) => {
      reason: Reason? = if has_reason { "Best value" } else { none }
      @olga.send(Server.running.award(@id, @firms[Int(firm)].1, reason))
    }
    :reject => @olga.send(Server.running.reject(@id, "Over budget"))
    :wait_an_hour => wait(1h)
    :crash => {
      kill()
      start([])
    }
  }
}

fn describe(what: Happening) -> Text {
  match what {
    :published(_) => "published"
    :corrected => "corrected"
    :extended(_) => "extended"
    :canceled(_) => "canceled"
    :opened => "opened"
    :awarded(award) => "awarded to {award.builder} for {award.total.units}"
    :rejected(_) => "rejected"
  }
}

fn Town.check(self, model: Model) {
  notice = @olga.send(Server.tenders.one(@id))
  expect notice.stage == model.stage and notice.job == model.job()
  expect notice.bid_count == model.bids.size
  expect notice.history.map(event => describe(event.what)) == model.history

  stone = copy (@olga.send(Server.tenders.likely_ranges(@id)) else panic("she runs it"))[0]
  estimate = model.whole_units * 100 + 50
  expect stone.is_assumed == (model.top is none)
  expect (stone.span.lowest.units, stone.span.highest.units)
    == if model.top is some(top) {
      (0, top * 100)
    } else {
      (estimate - estimate / 4, estimate + estimate / 4)
    }

  standings = @firms[0].0.send(Server.opening.standings(@id))
  is_opened = model.history.has("opened")
  expect standings.size == if is_opened { model.bids.size } else { 0 }
  for firm in Firm.all {
    bid = model.bids.get(firm)
    expect own_prices(@firms[Int(firm)].0, @id) == [price(bid?.0), price(bid?.1)]
    row = standings.first_where(it => it.builder.name == firm.name) else continue
    expect row.total?.units == model.total(firm) and row.place == model.place(firm)
  }
}

// Few random lists get as far as an award, so each run also bids, and waits for the opening.
test "the server accepts and refuses just what a plain model does" (
  early: Steps,
  bids: [(Cents?, Cents); 3],
  late: Steps,
) with scenarios {
  set_time_limit(5m)
  play(() => {
    var model = Model {}
    (olga, firms) = (officer(), Firm.all.map(firm => invited(firm.name)))
    town = Town { id: published(olga, job: model.job(), due_in: 2.5h), olga, firms }
    sealing = Firm.all.map(firm => Step.seal(firm, bids[Int(firm)].0, bids[Int(firm)].1))
    waiting = List.filled(3 + early.count(step => step is :extend), Step.wait_an_hour)
    awarding = Firm.all.map(firm => Step.award(firm, false))
    for step in early + sealing + waiting + late + awarding {
      if model.allows(step) {
        town.take_step(step, model)
        model.apply(step)
      } else {
        expect town.take_step(step, model) fails e and e.kind is :forbidden | :invalid
      }

      town.check(model)
    }
  })
}
