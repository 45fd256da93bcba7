// Short ways to take a tender through its steps, by calling the server.
import calls { Edit, ExportCall, Seen }
import server/scenarios { TestClient, wait }
import ../share/job { Job }
import ../share/money { Price }
import ./bidding { Entry }
import ./drafting
import ./plan { Plan }
import ./running
import ./sample_jobs { bare_plan, mill_road, storm_drain, water_main, water_plan }
import ./tenders
import ./users { joined }

// ## Jobs and ranges

// Publishes the job, and returns the tender's id.
pub fn published(by: TestClient, job: Job = storm_drain(), due_in: Duration = 24h) -> Text {
  id = by.send(Server.drafting.start(job))
  by.send(Server.running.publish(id, Seen.of(job), Clock.now() + due_in))
  id
}

// Publishes the water main with these ranges, and returns the tender's id.
pub fn published_with(by: TestClient, planned: Plan) -> Text {
  id = published(by, job: water_main())
  _ = by.send(Server.drafting.save(id, Edit.of(bare_plan(water_main()), planned)))
  id
}

// The call that changes ranges, from the editor or else from "Change ranges".
pub fn ranging(id: Str, was: Plan, now: Plan, in_editor: Bool) -> ExportCall<Plan> {
  if in_editor { return Server.drafting.save(id, Edit.of(was, now)) }
  Server.drafting.save_ranges(id, Edit.of(was, now))
}

// The call that raises the top of rock's range from 12 to 40. A test runs once for each form.
pub fn widening(id: Str) -> ExportCall<Plan> {
  ranging(id, water_plan(12), water_plan(40), each(false, true))
}

// An edit of a job that has no ranges.
pub fn correction(was: Job, now: Job) -> Edit<Plan> { Edit.of(bare_plan(was), bare_plan(now)) }

// A correction of the storm drain, from 80 m³ of rock to 400.
pub fn more_rock() -> Edit<Plan> {
  var job = storm_drain()
  job.lines[1].quantity = 400
  correction(storm_drain(), job)
}

// Changes the job as it now stands, and gives the open pages time to hear of it.
pub fn correct(by: TestClient, id: Str, then_wait: Duration = 3s, change: fn(edit Plan)) {
  was = by.send(Server.drafting.job_to_edit(id))
  var now = copy was
  change(edit now)
  _ = by.send(Server.drafting.save(id, Edit.of(was, now)))
  wait(then_wait)
}

// ## Bids

// The call with which the builder would seal these prices, having just looked at the tender.
pub fn sealing(builder: TestClient, id: Str, prices: [Price?]) -> ExportCall<List<Entry>> {
  job = builder.send(Server.tenders.one(id)).job
  was = builder.send(Server.bidding.mine(id)).entries
  entries =
    List.filled_by(prices.size, at => Entry { line_id: job.lines[at].id, price: prices[at] })
  Server.bidding.seal(id, Seen.of(job), Edit.of(was, entries))
}

pub fn seal(builder: TestClient, id: Str, prices: [Price?]) {
  _ = builder.send(sealing(builder, id, prices))
}

pub fn own_prices(builder: TestClient, id: Str) -> List<Price?> {
  builder.send(Server.bidding.mine(id)).entries.map(entry => entry.price)
}

pub fn take_back(builder: TestClient, id: Str) {
  builder.send(Server.bidding.withdraw(id, Seen.of(builder.send(Server.bidding.mine(id)))))
}

// ## Opened tenders

// Five builders bid on the storm drain, and the deadline passes. Ash is cheapest, with a low price
// for soil and a high one for rock. Elm would be cheaper still, but has left a line out.
pub fn opened_storm_drain(by: TestClient) -> Text {
  id = published(by)
  seal(joined("Dale"), id, [22, 150, 131, 3900])  // $106,405.50
  seal(joined("Elm"), id, [12, none, 90, 1800])
  seal(joined("Birch"), id, [24, 140, 118.35, 2400])     // $94,698.18
  seal(joined("Ash"), id, [14, 310, 112, 2300])          // $93,536.00
  seal(joined("Cedar"), id, [26.50, 155, 109.90, 2650])  // $97,520.95
  wait(24h + 1s)
  id
}

// Four builders bid on the water main, and the deadline passes. Dale's bid is incomplete.
pub fn opened_water_main(by: TestClient, planned: Plan = water_plan()) -> Text {
  id = published_with(by, planned)
  seal(joined("Ash"), id, [9000, 10, 300, 2400])       // $34,000.00
  seal(joined("Birch"), id, [5000, 19.50, 100, 1950])  // $35,250.00
  seal(joined("Cedar"), id, [6000, 18, 110, 2500])     // $37,600.00
  seal(joined("Dale"), id, [1000, 5, none, 1000])
  wait(24h + 1s)
  id
}

// Each firm bids its prices on Mill Road, and the deadline passes.
pub fn opened_mill_road(by: TestClient, bids: [(Text, List<Price?>)]) -> Text {
  id = published(by, job: mill_road())
  for (firm, prices) in bids { seal(joined(firm), id, prices) }
  wait(24h + 1s)
  id
}
