// A rig's suspensions, past and present.
import locale
import time
import ../../src/corrections { ShownCorrection }
import ../../src/rigs { RigPage }
import ../../src/shown { Named }
import ../../src/standings { ShownSuspension }
import ./parts { PersonLink }
import ./terms

pub view SuspensionList(page: RigPage, today: time.Date) {
  // Those in force come first, and then the latest.
  live listed = page.rig.standings
    .flat_map(standing => standing.suspensions.map(it => (standing.person, it)))
    .sorted_by(((_, it)) => (not terms.is_in_force(it, today), -it.days.first.day_number(), it.id))

  if @listed.is_empty() {
    <p class="empty">"There are no suspensions on this rig."</p>
  }
  <ul class="queue suspensions">
    for (person, it) in @listed key it.id {
      <SuspensionCard person={person} it={it} today={today}>
        for i, reason in reasons_for(it.id, page.corrections) key i {
          <blockquote>{reason}</blockquote>
        }
      </SuspensionCard>
    }
  </ul>
}

// Oldest first. They're only sent to the suspended person and to lab heads.
fn reasons_for(id: Str, corrections: [ShownCorrection]) -> List<Text> {
  reasons = corrections.filter_map(correction => {
    :ruling(ruling) = correction.change else return none
    if ruling.suspension_id == id { ruling.reason } else { none }
  })

  reasons.reversed()
}

view SuspensionCard(person: Named, it: ShownSuspension, today: time.Date, children: view()) {
  <li class="card stack">
    <div class="row">
      <hgroup>
        <h2><PersonLink person={person}/></h2>
        <p class="muted">"Suspended {terms.text(it.terms)}"</p>
      </hgroup>
      if it.days.last is some(last_day) and last_day < today {
        <span class="badge">"Ended on {locale.date(last_day)}"</span>
      } else {
        <span class="badge danger">{terms.outlook(it)}</span>
      }
    </div>
    children()
  </li>
}
