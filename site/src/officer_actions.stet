// The buttons with which an officer runs a tender, and their dialogs.
import calls
import locale
import router
import widgets/dialog
import ../../src/drafting
import ../../src/opening { Standing }
import ../../src/running
import ../../src/tenders { Notice }
import ./comparison { Comparison }
import ./deciding { DecisionActions }
import ./figures
import ./form_dialog { FormButtons, FormDialog, ReasonField }
import ./layout { Field }

pub view OfficerActions(notice: Notice, standings: List<Standing>, compared: Comparison? = none) {
  <div class="row actions">
    if notice.stage is :draft {
      <DraftActions notice={notice}/>
    } else {
      <CopyButton id={notice.id}/>
    }
    if notice.stage is :bidding { <BiddingActions notice={notice}/> }
    if notice.stage is :opened {
      <DecisionActions id={notice.id} standings={standings} compared={compared}/>
    }
  </div>
}

pub view CopyButton(id: Text) {
  fn copy_to_draft() {
    draft_id = await Server.drafting.start_from(id)
    router.push("/tenders/{draft_id}/edit")
  }

  <button class="ghost" on.click={await copy_to_draft()}>"Copy to a new draft"</button>
}

view DraftActions(notice: Notice) {
  live decision = calls.deciding_on(notice.job)
  var is_publishing = false

  fn delete() {
    if await dialog.confirm("Delete this draft?", accept: "Delete it", is_destructive: true) {
      await Server.drafting.delete(notice.id, @decision.seen)
      router.push("/")
    }
  }

  <button class="ghost" on.click={await delete()}>"Delete"</button>
  <a class="button" href="/tenders/{notice.id}/edit">"Edit"</a>
  <button class="primary" on.click={@is_publishing = true}>"Publish"</button>
  if @is_publishing {
    <FormDialog title="Ask for bids" on.close={@is_publishing = false}>
      <form on.submit={await Server.running.publish(notice.id, @decision.seen, form)}>
        <p>
          "Check the quantities, since they lock at the first bid. You can extend the deadline later, but never bring it forward."
        </p>
        <DeadlineField label="Deadline"/>
        <FormButtons accept="Publish the tender" on.close={@is_publishing = false}/>
      </form>
    </FormDialog>
  }
}

view BiddingActions(notice: Notice) {
  var is_extending = false
  var is_canceling = false

  <button class="ghost" on.click={@is_canceling = true}>"Cancel tender"</button>
  if notice.may_edit {
    <a class="button" href="/tenders/{notice.id}/edit">"Edit"</a>
  }
  <a class="button" href="/tenders/{notice.id}/ranges">"Change ranges"</a>
  <button on.click={@is_extending = true}>"Extend deadline"</button>
  if @is_extending {
    <FormDialog title="Give builders more time" on.close={@is_extending = false}>
      <form
        on.submit={
          await Server.running.extend(notice.id, form)
          @is_extending = false
        }
      >
        if notice.deadline is some(deadline) {
          <p>"Bids are now due on {figures.with_zone(deadline)}."</p>
        }
        <DeadlineField label="New deadline"/>
        <FormButtons accept="Extend" on.close={@is_extending = false}/>
      </form>
    </FormDialog>
  }
  if @is_canceling {
    <FormDialog title="Cancel this tender?" on.close={@is_canceling = false}>
      <form on.submit={await Server.running.cancel(notice.id, form)}>
        <p>"This can't be undone. Any bids stay sealed for good."</p>
        <ReasonField/>
        <FormButtons accept="Cancel the tender" is_destructive on.close={@is_canceling = false}/>
      </form>
    </FormDialog>
  }
}

view DeadlineField(label: Str) {
  <Field label={label} name="deadline" type="datetime-local" required/>
  if locale.zone_name() is some(zone) { <small class="muted">"In your time zone, {zone}."</small> }
}
