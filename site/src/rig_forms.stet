// The lab head's forms for a rig.
import editing { Draft }
import router
import widgets/dialog
import ../../src/rigs { ListedRig, RigDetails }
import ./layout { Field }

pub view NewRigDialog(on.close) {
  var draft = Draft<RigDetails>.blank()

  <dialog.Dialog aria-label="Add a rig" on.close={on.close()}>
    <form
      edits={edit @draft}
      key={1}
      on.submit={
        id = await Server.rigs.add(form)
        form.reset()
        router.push("/rigs/{id}")
      }
    >
      <h2>"Add a rig"</h2>
      <RigFields rig={edit @draft}/>
      <footer>
        <button type="button" on.click={on.close()}>"Cancel"</button>
        <button class="primary">"Add rig"</button>
      </footer>
    </form>
  </dialog.Dialog>
}

pub view EditRigDialog(rig: ListedRig, on.close) {
  var draft = Draft.of(rig.details)

  <dialog.Dialog aria-label="Edit this rig" on.close={on.close()}>
    <form
      edits={edit @draft}
      key={rig.id}
      on.submit={
        await Server.rigs.update(rig.id, form)
        on.close()
      }
    >
      <h2>"Edit this rig"</h2>
      <RigFields rig={edit @draft}/>
      <label>
        <input type="checkbox" checked={edit @draft.is_retired}/>
        "Retired: keep its log, but take no new hours"
      </label>
      <footer>
        <button type="button" on.click={on.close()}>"Cancel"</button>
        <button class="primary">"Save"</button>
      </footer>
    </form>
  </dialog.Dialog>
}

view RigFields(edit rig: Draft<RigDetails>) {
  <Field label="Name" value={edit @rig.name} required autofocus/>
  <div><label>"Description" <textarea value={edit @rig.description}></textarea></label></div>
  <Field
    label="Hours to qualify"
    hint="This is fixed once any entry on the rig has been signed, even if that's later struck."
    inputmode="numeric"
    value={edit @rig.required_hours}
    required
  />
}
