// The buttons with which an officer runs a tender.
import calls
import router
import widgets/dialog
import ../../src/tenders { Notice }
import ../../src/drafting

pub view OfficerActions(notice: Notice) {
  live decision = calls.deciding_on(notice.job)

  fn delete() {
    if await dialog.confirm("Delete this draft?", accept: "Delete it", is_destructive: true) {
      await Server.drafting.delete(notice.id, @decision.seen)
      router.push("/")
    }
  }

  <div class="row actions">
    <button class="ghost" on.click={await delete()}>"Delete"</button>
    <a class="button" href="/tenders/{notice.id}/edit">"Edit"</a>
  </div>
}
