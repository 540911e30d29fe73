// The lab head's dialogs for suspending someone, and for changing or cancelling a suspension.
import calls
import time
import widgets/dialog
import ../../src/people
import ../../src/records { Lasting, RefresherHours, Terms }
import ../../src/shown { Named }
import ../../src/standings { ShownSuspension }
import ../../src/suspensions { SuspensionPreview }
import ./impact_view { ImpactView }
import ./layout { Field }
import ./person_options { PersonOptions }
import ./terms

table Kind       | label: Str {
  further_notice | "Until further notice"
  through        | "Through a last day"
  refresher      | "Until they've done a refresher"
}

// What's in the fields for the terms.
data Entered {
  first_day: time.Date?,
  kind: Kind = :further_notice,
  last_day: time.Date? = none,
  hours: Text = "",
}

fn entered_from(saved: Terms) -> Entered {
  first_day = saved.first_day
  match saved.lasting {
    :through(last_day) => Entered { first_day, kind: :through, last_day }
    :refresher(hours) => Entered { first_day, kind: :refresher, hours: "{hours}" }
    :further_notice => Entered { first_day }
  }
}

// Terms to preview, where none cancels, or else what's still to be done in the form.
type Wish = ready(Terms?) | unready(Text)

fn Entered.wish(self, today: time.Date) -> Wish {
  first_day = @first_day else return :unready("Enter the first day.")
  if first_day > today { return :unready("The first day has to be today or earlier.") }
  lasting: Lasting = match @kind {
    :further_notice => :further_notice
    :through => {
      last_day = @last_day else return :unready("Enter the last day.")
      if last_day < first_day { return :unready("The last day can't be before the first.") }
      :through(last_day)
    }
    :refresher => {
      hours = RefresherHours.of(@hours.trim().to_int() else 0)
      :refresher(hours else return :unready("Enter a whole number of hours from 1 to 5,000."))
    }
  }

  :ready(Terms { first_day, lasting })
}

pub view NewSuspensionDialog(rig_id: Text, today: time.Date, on.close) {
  live accounts = Server.people.list()
  var person_id = ""
  var entered = Entered { first_day: today }

  <dialog.Dialog aria-label="Suspend someone" on.close={on.close()}>
    <div class="stack">
      <hgroup>
        <h2>"Suspend someone"</h2>
        <p>"Hours that they supervise on this rig while they're suspended don't count."</p>
      </hgroup>
      <label>
        "Person"
        <select value={edit @person_id} autofocus>
          <option value="">"Choose someone"</option>
          <PersonOptions accounts={@accounts else []}/>
        </select>
      </label>
      <TermsFields entered={edit @entered}/>
      <Proposal
        rig_id={rig_id}
        id={none}
        person_id={@person_id}
        wish={
          if @person_id == "" { :unready("Choose whom to suspend.") } else { @entered.wish(today) }
        }
        on.close={on.close()}
      />
    </div>
  </dialog.Dialog>
}

pub view ChangeSuspensionDialog(
  rig_id: Text,
  person: Named,
  saved: ShownSuspension,
  today: time.Date,
  on.close,
) {
  var entered = entered_from(saved.terms)
  var is_cancelling = false
  live wish: Wish = if @is_cancelling { :ready(none) } else { @entered.wish(today) }

  <dialog.Dialog aria-label="Change this suspension" on.close={on.close()}>
    <div class="stack">
      <hgroup>
        <h2>"Change {person.name}'s suspension"</h2>
        <p>"As it stands, it runs {terms.text(saved.terms)}."</p>
      </hgroup>
      if not @is_cancelling { <TermsFields entered={edit @entered}/> }
      <label>
        <input type="checkbox" checked={edit @is_cancelling}/>
        "It was a mistake, and should cover no day"
      </label>
      <Proposal
        rig_id={rig_id}
        id={saved.id}
        person_id={person.id}
        wish={
          if @wish == :ready(saved.terms) {
            :unready("Those are its terms already.")
          } else {
            @wish
          }
        }
        on.close={on.close()}
      />
    </div>
  </dialog.Dialog>
}

view TermsFields(edit entered: Entered) {
  <Field label="First day" type="date" value={edit @entered.first_day}/>
  <div class="pair">
    <div>
      <label>
        "Lasts"
        <select value={edit @entered.kind}>
          for kind in Kind.all { <option value={kind.name}>{kind.label}</option> }
        </select>
      </label>
    </div>
    if @entered.kind is :through {
      <Field label="Last day" type="date" value={edit @entered.last_day}/>
    } else if @entered.kind is :refresher {
      <Field
        label="Refresher hours"
        hint="Counted hours, worked after the first day."
        inputmode="numeric"
        value={edit @entered.hours}
      />
    }
  </div>
}

view Proposal(rig_id: Text, id: Text?, person_id: Text, wish: Wish, on.close) {
  var reason = ""  // It's kept here so that it outlasts each preview.

  // The key starts the decision afresh for each proposal, which is the person's own change.
  match wish {
    :ready(wanted) => <Preview
      key={(person_id, wanted.map(terms.text))}
      rig_id={rig_id}
      id={id}
      person_id={person_id}
      wanted={wanted}
      reason={edit @reason}
      on.close={on.close()}
    />
    :unready(why) => {
      <p class="muted" role="status">{why}</p>
      <footer class="row buttons"><button on.click={on.close()}>"Close"</button></footer>
    }
  }
}

view Preview(
  rig_id: Text,
  id: Text?,
  person_id: Text,
  wanted: Terms?,
  edit reason: Text,
  on.close,
) {
  live preview = Server.suspensions.preview(rig_id, id, person_id, wanted)

  if @preview is some(loaded) {
    <Decision preview={loaded} reason={edit @reason} on.close={on.close()}/>
  } else {
    <p class="skeleton">"Working out what that would do…"</p>
  }
}

view Decision(preview: SuspensionPreview, edit reason: Text, on.close) {
  live decision = calls.deciding_on(preview)

  // The device may be one that the whole lab uses.
  <form
    data-never-store=""
    on.submit={
      _ = await Server.suspensions.set(@decision.seen, form)
      await on.close()
    }
  >
    <ImpactView impact={preview.impact}/>
    <div>
      <label>"Reason" <textarea name="reason" value={edit @reason} required></textarea></label>
      <small class="muted">"Only {preview.person.name} and lab heads can read it."</small>
    </div>
    <footer>
      <button type="button" on.click={on.close()}>"Close"</button>
      if preview.becomes is none {
        <button class="danger">"Cancel suspension"</button>
      } else if preview.was is none {
        <button class="danger">"Suspend {preview.person.name}"</button>
      } else {
        <button class="primary">"Change suspension"</button>
      }
    </footer>
  </form>
}
