// A firm that joins by itself waits until an officer approves it.
import calls { Edit }
import server/scenarios
import ../share/job { Job }
import ./account { newcomer }
import ./drafting
import ./main { play }
import ./scenes { ditch, officer, published, seal }
import ./tenders

with scenarios

test "a firm that has just joined can read a tender, but can't bid on it or lock it" {
  play(() => {
    olga = officer()
    (id, ash) = (published(olga, job: ditch()), newcomer("Ash"))
    expect ash.send(Server.tenders.one(id)).job == ditch()
    expect seal(ash, id, [10, 300]) fails e and e.message.contains("waiting for approval")
    expect olga.send(Server.tenders.one(id)).bid_count == 0

    corrected = Job { ..ditch(), title: "Long ditch" }
    expect olga.send(Server.drafting.save(id, Edit.of(ditch(), corrected))) == corrected
  })
}
