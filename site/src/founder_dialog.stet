// The lab head's dialog for naming a founding operator, moving their day, or taking them off.
import calls
import time
import widgets/dialog
import ../../src/founders { FounderPreview }
import ../../src/people
import ../../src/rigs { ListedRig }
import ./impact_view { ImpactView }
import ./layout { Field }
import ./person_options { PersonOption, PersonOptions }

pub view FounderDialog(rig: ListedRig, today: time.Date, on.close) {
  live accounts = Server.people.list()
  live founding = rig.standings.filter(it => it.founder_since is not none)
  live others =
    (@accounts else []).filter(person => not @founding.any(it => it.person.id == person.id))
  var person_id = ""
  var since: time.Date? = today
  var is_removing = false
  live saved_since = @founding.first_where(it => it.person.id == @person_id)?.founder_since

  <dialog.Dialog aria-label="Founding operators" on.close={on.close()}>
    <div class="stack">
      <hgroup>
        <h2>"Founding operators"</h2>
        <p>"A founder may supervise on this rig without having trained on it here."</p>
      </hgroup>
      <label>
        "Person"
        <select
          value={edit @person_id}
          on.change={(@since, @is_removing) = (@saved_since else today, false)}
          autofocus
        >
          <option value="">"Choose someone"</option>
          if not @founding.is_empty() {
            <optgroup label="Already founders">
              for it in @founding key it.person.id {
                account = (@accounts else []).first_where(person => person.id == it.person.id)
                <PersonOption id={it.person.id} name={it.person.name} status={account?.status}/>
              }
            </optgroup>
          }
          <PersonOptions accounts={@others}/>
        </select>
      </label>
      <Field label="Qualified from" type="date" value={edit @since} disabled={@is_removing}/>
      if @saved_since is not none {
        <label>
          <input type="checkbox" checked={edit @is_removing}/>"They were named by mistake"
        </label>
      }
      wanted = if @is_removing { none } else { @since }
      if @person_id != "" and (@is_removing or @since is not none) and wanted != @saved_since {
        <Proposal rig_id={rig.id} person_id={@person_id} since={wanted} on.close={on.close()}/>
      } else {
        <footer class="row buttons"><button on.click={on.close()}>"Cancel"</button></footer>
      }
    </div>
  </dialog.Dialog>
}

view Proposal(rig_id: Text, person_id: Text, since: time.Date?, on.close) {
  live preview = Server.founders.preview(rig_id, person_id, since)

  // The key starts the decision afresh for each proposal, which is the person's own change.
  if @preview is some(loaded) {
    <Decision key={(person_id, since)} preview={loaded} on.close={on.close()}/>
  } else {
    <p class="skeleton">"Working out what that would do…"</p>
  }
}

view Decision(preview: FounderPreview, on.close) {
  live decision = calls.deciding_on(preview)

  <form
    on.submit={
      await Server.founders.set(@decision.seen)
      await on.close()
    }
  >
    <ImpactView impact={preview.impact}/>
    <footer>
      <button type="button" on.click={on.close()}>"Cancel"</button>
      if preview.founding.becomes is none {
        <button class="danger">"Remove founder"</button>
      } else if preview.founding.was is none {
        <button class="primary">"Name founder"</button>
      } else {
        <button class="primary">"Move founding day"</button>
      }
    </footer>
  </form>
}
