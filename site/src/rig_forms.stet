// The lab head's forms for a rig.
import editing { Draft }
import widgets/dialog
import ../../src/rigs { RigDetails }
import ./layout { Field }

pub view NewRigDialog(on.close) {
  var draft = Draft<RigDetails>.blank()

  <dialog.Dialog aria-label="Add a rig" on.close={on.close()}>
    <form
      edits={edit @draft}
      key={1}
      on.submit={
        _ = await Server.rigs.add(form)
        form.reset()
        on.close()
      }
    >
      <h2>"Add a rig"</h2>
      <RigFields rig={edit @draft}/>
      <footer>
        <button type="button" on.click={on.close()}>"Cancel"</button>
        <button class="primary">"Add rig"</button>
      </footer>
    </form>
  </dialog.Dialog>
}

view RigFields(edit rig: Draft<RigDetails>) {
  <Field label="Name" value={edit @rig.name} required autofocus/>
  <div><label>"Description" <textarea value={edit @rig.description}></textarea></label></div>
  <Field
    label="Hours to qualify"
    hint="This is fixed once an entry on the rig has been signed."
    inputmode="numeric"
    value={edit @rig.required_hours}
    required
  />
}
