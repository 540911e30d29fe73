// A user's own account, and for a lab head, the lab's time zone.
import editing { Draft }
import widgets/toasts
import ../../src/account
import ../../src/calendar
import ../../src/lab_time { LabZone }
import ./layout { Field, Shell }

view AccountScreen() at "/account" in Shell {
  live me = await Server.account.me()
  live zone = await Server.calendar.zone()
  var is_changed = false

  <title>"Your account"</title>
  <h1>"Your account"</h1>
  <form
    class="card narrow-card"
    on.submit={
      @is_changed = false
      await Server.account.change_password(form)
      form.reset()
      @is_changed = true
    }
  >
    <Field
      label="Current password"
      name="old_password"
      type="password"
      required
      autocomplete="current-password"
    />
    <Field
      label="New password"
      name="new_password"
      type="password"
      required
      autocomplete="new-password"
    />
    <button class="primary">"Change password"</button>
    <p role="status">
      if @is_changed { "Your password has been changed." }
    </p>
  </form>
  if @me.is_lab_head { <ZoneForm zone={@zone}/> }
}

view ZoneForm(zone: LabZone) {
  var draft = Draft.of(zone)

  <form
    class="card narrow-card"
    edits={edit @draft}
    key={1}
    on.submit={
      await Server.calendar.set_zone(form)
      toasts.show("The time zone is saved.", kind: :success)
    }
  >
    <div>
      <label>
        "The lab's time zone"
        <select value={edit @draft}>
          for choice in LabZone.all {
            <option value={choice.name}>
              "{choice.name[..1].upper_ascii()}{choice.name[1..]}"
            </option>
          }
        </select>
      </label>
      <small class="muted">"It says when a day begins, for everyone in the lab."</small>
    </div>
    <button>"Save time zone"</button>
  </form>
}
