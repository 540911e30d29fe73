// A rig's suspensions, past and present.
import icons { Icon }
import locale
import time
import ../../src/corrections { ShownCorrection }
import ../../src/rigs { RigPage }
import ../../src/shown { Named }
import ../../src/standings { ShownSuspension }
import ./parts { PersonLink }
import ./suspension_dialog { ChangeSuspensionDialog }
import ./terms

pub view SuspensionList(page: RigPage, today: time.Date, may_change: Bool) {
  // Those in force come first, and then the latest.
  live listed = page.rig.standings
    .flat_map(standing => standing.suspensions.map(it => (standing.person, it)))
    .sorted_by(((_, it)) => (not terms.is_in_force(it, today), -it.days.first.day_number(), it.id))

  if @listed.is_empty() {
    <p class="empty">"There are no suspensions on this rig."</p>
  }
  <ul class="queue suspensions">
    for (person, it) in @listed key it.id {
      <SuspensionCard
        rig_id={page.rig.id}
        person={person}
        it={it}
        today={today}
        may_change={may_change}
      >
        for i, reason in reasons_for(it.id, page.corrections) key i {
          <blockquote>{reason}</blockquote>
        }
      </SuspensionCard>
    }
  </ul>
}

// Oldest first. They're only sent to the suspended person and to lab heads.
fn reasons_for(id: Str, corrections: [ShownCorrection]) -> List<Text> {
  reasons = corrections.filter_map(correction => {
    :ruling(ruling) = correction.change else return none
    if ruling.suspension_id == id { ruling.reason } else { none }
  })

  reasons.reversed()
}

view SuspensionCard(
  rig_id: Text,
  person: Named,
  it: ShownSuspension,
  today: time.Date,
  may_change: Bool,
  children: view(),
) {
  var is_changing = false

  <li class="card stack">
    <div class="row">
      <hgroup>
        <h2><PersonLink person={person}/></h2>
        <p class="muted">"Suspended {terms.text(it.terms)}"</p>
      </hgroup>
      if it.days.last is some(last_day) and last_day < today {
        <span class="badge">"Ended on {locale.date(last_day)}"</span>
      } else {
        <span class="badge danger">{terms.outlook(it)}</span>
      }
      if may_change {
        <button
          class="ghost"
          aria-label="Change {person.name}'s suspension {terms.text(it.terms)}"
          on.click={@is_changing = true}
        >
          <Icon name={icons.pencil}/>"Change"
        </button>
      }
    </div>
    children()
    if @is_changing {
      <ChangeSuspensionDialog
        rig_id={rig_id}
        person={person}
        saved={it}
        today={today}
        on.close={@is_changing = false}
      />
    }
  </li>
}
