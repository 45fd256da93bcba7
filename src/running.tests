import calls { Edit }
import server/scenarios { kill, start, wait }
import ./account { joined }
import ./main { play }
import ./scenes { mill_road, officer, published }
import ./drafting
import ./tenders

with scenarios

test "publishing takes a line, and a deadline within the coming year" {
  play(() => {
    (olga, bare) = (officer(), Job { title: "Bare" })
    id = olga.send(Server.drafting.start(bare))
    expect olga.send(Server.running.publish(id, Seen.of(bare), Clock.now() + 1h)) fails e
      and e.message == "Builders need at least one line to price."

    _ = olga.send(Server.drafting.save(id, Edit.of(bare, mill_road())))
    expect olga.send(Server.running.publish(id, Seen.of(bare), Clock.now() + 1h)) fails e
      and e.code == "changed_elsewhere"
    seen = Seen.of(mill_road())
    expect olga.send(Server.running.publish(id, seen, Clock.now() - 1ms)) fails e
      and e.message == "That time has already passed."
    expect olga.send(Server.running.publish(id, seen, Clock.now() + 367 * 24h)) fails e
      and e.message == "Choose a deadline within a year."

    olga.send(Server.running.publish(id, seen, Clock.now() + 1h))
    expect joined("ann").send(Server.tenders.one(id)).job == mill_road()
    expect olga.send(Server.running.publish(id, seen, Clock.now() + 1m)) fails e
      and e.message == "This tender has already been published."
    expect olga.send(Server.drafting.delete(id, seen)) fails e
      and e.message == "A published tender stays on the record."
  })
}

test "a tender opens at its extended deadline, which then can't move" {
  play(() => {
    olga = officer()
    id = published(olga)
    expect olga.send(Server.running.extend(id, Clock.now() + 23h)) fails e
      and e.message == "A deadline can only be moved later."
    olga.send(Server.running.extend(id, Clock.now() + 25h))
    wait(25h - 2s)
    expect olga.send(Server.tenders.one(id)).stage is :bidding
    wait(3s)
    expect olga.send(Server.tenders.one(id)).stage is :opened
    expect olga.send(Server.running.extend(id, Clock.now() + 1h)) fails e
      and e.message == "The deadline has passed."
    expect olga.send(Server.running.cancel(id, "Too late")) fails e
      and e.message == "The deadline has passed."
  })
}

test "a tender opens even if the server was down at its deadline, unless it was canceled" {
  play(() => {
    olga = officer()
    (kept, canceled) = (published(olga), published(olga))
    olga.send(Server.running.cancel(canceled, "No grant"))
    kill()
    wait(25h)
    start([])
    wait(1s)
    expect olga.send(Server.tenders.one(kept)).stage is :opened
    expect olga.send(Server.tenders.one(canceled)).stage is :canceled
  })
}
