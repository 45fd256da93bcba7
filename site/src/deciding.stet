// How an opened tender is decided, and how a tender's end is announced.
import icons { Icon }
import ../../share/history { Event }
import ../../src/opening { Standing }
import ../../src/running
import ./comparison { Comparison }
import ./figures { dollars }
import ./firm_names
import ./form_dialog { FormButtons, FormDialog, ReasonField }
import ./standings_view { RiskAmount }

// Opened bids never change, so these need no check that the screen is up to date.
pub view DecisionActions(id: Text, standings: List<Standing>, compared: Comparison?) {
  var is_awarding = false
  var is_rejecting = false

  <button class="ghost" on.click={@is_rejecting = true}>"Award to nobody"</button>
  if standings.any(standing => standing.total is not none) {
    <button class="primary" on.click={@is_awarding = true}>"Award the job"</button>
  }
  if @is_awarding {
    <AwardDialog id={id} standings={standings} compared={compared} on.close={@is_awarding = false}/>
  }
  if @is_rejecting {
    <FormDialog title="Reject every bid?" on.close={@is_rejecting = false}>
      <form on.submit={await Server.running.reject(id, form)}>
        <p>"This can't be undone, but you can copy the job to a new draft."</p>
        <ReasonField/>
        <FormButtons accept="Reject every bid" is_destructive on.close={@is_rejecting = false}/>
      </form>
    </FormDialog>
  }
}

view AwardDialog(id: Text, standings: List<Standing>, compared: Comparison?, on.close) {
  <FormDialog title="Who gets the job?" on.close={on.close()}>
    <form on.submit={await Server.running.award(id, form)}>
      <fieldset name="builder_id" class="choices">
        for standing in standings key standing.builder.id {
          total = standing.total else continue
          <label>
            <input type="radio" name="builder_id" value={standing.builder.id} required/>
            <span>
              "{firm_names.with_address(standing)}, {dollars(total)}"
              if compared?.risk_of(standing.builder.id) is some(found) {
                " " <small>"Risk "<RiskAmount risk={found}/></small>
              }
            </span>
          </label>
        }
      </fieldset>
      <ReasonField label="Reason, if it isn't the cheapest bid"/>
      <FormButtons accept="Make the final award" on.close={on.close()}/>
    </form>
  </FormDialog>
}

// `last` is the last event in a tender's history.
pub view Outcome(last: Event) {
  match last.what {
    :awarded(award) => <div class="panel settled outcome">
      <Icon name={icons.award}/>
      <div>
        <h2>"Awarded to {award.builder} for {dollars(award.total)}"</h2>
        if award.reason is some(reason) { <p>{reason}</p> }
      </div>
    </div>
    :rejected(reason) => <CalledOff title="The job went to nobody" reason={reason}/>
    :canceled(reason) => <CalledOff title="Canceled, with no bids opened" reason={reason}/>
    else => {}
  }
}

view CalledOff(title: Str, reason: Str) {
  <div class="panel caution outcome">
    <Icon name={icons.ban}/>
    <div><h2>{title}</h2><p>{reason}</p></div>
  </div>
}
