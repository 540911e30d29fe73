// The form in which a trainee hands in hours, or replaces some that haven't been signed.
import calls
import router
import time
import widgets/toasts
import ../../src/account
import ../../src/entries { Hours }
import ../../src/people
import ../../src/reading { FullEntry }
import ../../src/records { Minutes, Remark }
import ../../src/rigs { ListedRig }
import ../../src/shown { Named }
import ./durations
import ./layout { Field, Shell }
import ./why_void

// `rig` is the id of the rig to start with.
view HandInScreen(rig: Text = "") at "/hand-in" in Shell {
  live me = await Server.account.me()
  live all_rigs = await Server.rigs.list()
  live colleagues = await Server.people.colleagues()
  live in_use = @all_rigs.filter(it => not it.details.is_retired)

  <title>"Hand in hours"</title>
  <h1>"Hand in hours"</h1>
  if @in_use.is_empty() {
    <p class="empty">"There's no rig to train on yet. The lab head adds them."</p>
  } else {
    <HoursForm
      rigs={@in_use}
      colleagues={@colleagues}
      start={Start {
        rig_id: if @in_use.any(it => it.id == rig) { rig } else { "" },
        day: @me.today,
      }}
      on.save={go_to(await Server.entries.hand_in(value))}
    />
  }
}

view CorrectScreen(id: Text) at "/entries/{id}/correct" in Shell {
  live entry = await Server.reading.entry(id)
  live all_rigs = await Server.rigs.list()
  live colleagues = await Server.people.colleagues()

  <title>"Correct an entry"</title>
  <h1>"Correct an entry"</h1>
  if @entry.history.last_where(event => event.step is :returned) is some(returning) {
    <blockquote class="narrow-card">"{returning.author.name}: {returning.remark}"</blockquote>
  }
  <HoursForm
    rigs={@all_rigs.filter(it => not it.details.is_retired or it.id == @entry.row.rig.id)}
    colleagues={@colleagues}
    start={start_from(@entry, @colleagues)}
    on.save={go_to(await Server.entries.correct(id, value))}
  />
}

fn go_to(entry_id: Text) {
  toasts.show("Your hours are handed in.", kind: :success)
  router.replace("/entries/{entry_id}")
}

// What the form's fields begin with.
data Start {
  rig_id: Text,
  day: time.Date,
  length: Text = "",
  supervisor_id: Text = "",
  note: Text = "",
}

fn start_from(entry: FullEntry, colleagues: [Named]) -> Start {
  row = entry.row
  Start {
    rig_id: row.rig.id,
    day: row.day,
    length: durations.text(row.minutes),
    supervisor_id: colleagues.first_where(it => it.id == row.supervisor.id)?.id else "",
    note: entry.history.first()?.remark else "",
  }
}

view HoursForm(rigs: List<ListedRig>, colleagues: List<Named>, start: Start, on.save: Hours) {
  var rig_id = start.rig_id
  var day: time.Date? = start.day
  var length = start.length
  var supervisor_id = start.supervisor_id
  var note = start.note
  live rig = rigs.first_where(it => it.id == @rig_id)
  live minutes = durations.read(@length)

  fn filled_in() -> Hours {
    Hours {
      rig_id: @rig_id,
      day: @day else fail calls.invalid("Enter the day that you worked.", field: "day"),
      minutes: Minutes.of(@minutes else 0) else fail calls.invalid(
        "Enter a time of up to 24 hours, such as 2.5 or 2:30.",
        field: "minutes",
      ),
      supervisor_id: @supervisor_id,
      note: Remark.of(@note) else fail calls.invalid("Keep it to 1,000 characters.", field: "note"),
    }
  }

  <form class="card narrow-card" on.submit={await on.save(filled_in())}>
    <div>
      <label>
        "Rig"
        <select name="rig_id" value={edit @rig_id} required>
          <option value="">"Choose a rig"</option>
          for choice in rigs { <option value={choice.id}>{choice.details.name}</option> }
        </select>
      </label>
    </div>
    <div class="pair">
      <Field label="Day worked" name="day" type="date" value={edit @day} required/>
      <Field
        label="Time on the rig"
        hint={
          @minutes.map(it => "That's {durations.text(it)}.") else "In hours, such as 2.5 or 2:30."
        }
        name="minutes"
        autocomplete="off"
        value={edit @length}
        required
      />
    </div>
    <SupervisorField
      colleagues={colleagues}
      rig={@rig}
      day={@day else start.day}
      chosen_id={edit @supervisor_id}
    />
    <div>
      <label>"What you did" <textarea name="note" value={edit @note}></textarea></label>
      <small class="muted">"Optional. Only your supervisor and the lab head can read it."</small>
    </div>
    <footer>
      <button type="button" on.click={router.return_to("/")}>"Cancel"</button>
      <button class="primary">"Hand in"</button>
    </footer>
  </form>
}

view SupervisorField(
  colleagues: List<Named>,
  rig: ListedRig?,
  day: time.Date,
  edit chosen_id: Text,
) {
  live qualified = colleagues.filter(person => why_void.under(person, rig, day) is none)
  live others = colleagues.filter(person => why_void.under(person, rig, day) is not none)

  <div>
    <label>
      "Supervisor"
      <select name="supervisor_id" value={edit @chosen_id} required>
        <option value="">"Choose who supervised you"</option>
        <PeopleOptions
          label={if rig is none { "Colleagues" } else { "Qualified on that day" }}
          people={@qualified}
        />
        <PeopleOptions label="Not qualified on that day" people={@others}/>
      </select>
    </label>
  </div>
  if @others.first_where(person => person.id == @chosen_id) is some(chosen) {
    <p class="alert warning" role="status">
      "{why_void.under(chosen, rig, day) else ""} You can hand these hours in, but they'll only count if {chosen.name} turns out to have been qualified that day."
    </p>
  }
}

view PeopleOptions(label: Str, people: List<Named>) {
  if not people.is_empty() {
    <optgroup label={label}>
      for person in people { <option value={person.id}>{person.name}</option> }
    </optgroup>
  }
}
