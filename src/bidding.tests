import server/scenarios { TestClient, wait }
import ./account { joined, signed_in }
import ./main { play }
import ./people { invited }
import ./scenes { mill_road, officer, published, seal, sealing }
import ./tenders
import ./drafting
import ./running

with scenarios

pub fn own_prices(builder: TestClient, id: Str) -> List<Price?> {
  builder.send(Server.bidding.mine(id)).entries.map(entry => entry.price)
}

fn take_back(builder: TestClient, id: Str) {
  builder.send(Server.bidding.withdraw(id, Seen.of(builder.send(Server.bidding.mine(id)))))
}

pub fn more_rock() -> Edit<Job> {
  var job = mill_road()
  job.lines[1].quantity = 400
  Edit.of(mill_road(), job)
}

test "a builder changes and withdraws one bid, and the quantities stay locked" {
  play(() => {
    (olga, ann) = (officer(), joined("ann"))
    id = published(olga)
    seal(ann, id, [10, 20, 30, 40])
    seal(ann, id, [10, none, 30, 0])
    expect own_prices(ann, id) == [10, none, 30, 0]
    expect olga.send(Server.tenders.one(id)).bid_count == 1

    take_back(ann, id)
    expect olga.send(Server.tenders.one(id)).bid_count == 0
    expect olga.send(Server.drafting.save(id, more_rock())) fails e
      and e.message == "A bid has come in, so the job and its quantities are locked."
  })
}

test "a bid is refused if it's blank, short of lines, or for quantities that have since changed" {
  play(() => {
    (olga, ann) = (officer(), joined("ann"))
    id = published(olga)
    expect seal(ann, id, [none, none, none, none]) fails e
      and e.message == "Enter at least one price."
    expect seal(ann, id, [10, 20, 30]) fails e and e.message.contains("aren't for this job's lines")

    late = sealing(ann, id, [10, 20, 30, 40])
    _ = olga.send(Server.drafting.save(id, more_rock()))
    expect ann.send(late) fails e and e.message.contains("just corrected this job")
  })
}

test "no bid is made, changed or withdrawn after the deadline or a cancellation" {
  play(() => {
    (olga, ann, bo) = (officer(), joined("ann"), joined("bo"))
    (id, is_canceled) = (published(olga), each(false, true))
    seal(ann, id, [10, 20, 30, 40])
    if is_canceled { olga.send(Server.running.cancel(id, "No grant")) } else { wait(24h) }

    refusal = if is_canceled {
      "This tender has been canceled."
    } else {
      "The deadline has passed."
    }

    expect seal(ann, id, [1, 2, 3, 4]) fails e and e.message == refusal
    expect seal(bo, id, [1, 2, 3, 4]) fails e and e.message == refusal
    expect take_back(ann, id) fails e and e.message == refusal
    expect own_prices(ann, id) == [10, 20, 30, 40]
  })
}

test "changing someone's role doesn't let them both run a tender and bid on it" {
  play(() => {
    (admin, (omar, omar_id), (ann, ann_id)) =
      (signed_in("admin"), invited("omar", :officer), invited("ann"))
    id = published(admin)
    expect seal(omar, id, [1, 2, 3, 4]) fails e and e.kind is :forbidden
    omar.send(Server.running.extend(id, Clock.now() + 48h))
    admin.send(Server.people.set_role(omar_id, :builder))
    expect seal(omar, id, [1, 2, 3, 4]) fails e and e.kind is :forbidden

    seal(ann, id, [10, 20, 30, 40])
    admin.send(Server.people.set_role(ann_id, :officer))
    expect not ann.send(Server.tenders.one(id)).may_run
    expect ann.send(Server.running.cancel(id, "I bid too low")) fails e
      and e.message.contains("You have a bid")
  })
}
