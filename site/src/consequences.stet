// What a correction of the lab head's did, or would do.
import locale
import time
import ../../src/corrections { ShownChange, ShownCorrection }
import ../../src/impact { ShownShift }
import ../../src/shown { EntryRow }
import ./durations
import ./parts { PersonLink }

pub type Effect = undone | delayed | sooner | gained

pub fn effect_of(shift: ShownShift) -> Effect {
  match (shift.was, shift.becomes) {
    (_, none) => :undone
    (none, _) => :gained
    (some(was), some(becomes)) => if becomes > was { :delayed } else { :sooner }
  }
}

pub view EffectBadge(effect: Effect) {
  match effect {
    :undone => <span class="badge danger">"Undone"</span>
    :delayed => <span class="badge warning">"Delayed"</span>
    :sooner => <span class="badge success">"Sooner"</span>
    :gained => <span class="badge success">"Qualified"</span>
  }
}

fn shift_text(shift: ShownShift) -> Text {
  match (shift.was, shift.becomes) {
    (some(was), some(becomes)) => {
      days = time.days_between(was, becomes).abs().with_noun("day", "days")
      "by {days}, from {locale.date(was)} to {locale.date(becomes)}"
    }
    (some(was), none) => "was qualified from {locale.date(was)}"
    (none, some(becomes)) => "from {locale.date(becomes)}"
    (none, none) => ""
  }
}

pub view ShiftList(shifts: List<ShownShift>) {
  <ul class="shifts">
    for shift in shifts key shift.person.id {
      <li>
        <PersonLink person={shift.person}/>" "<EffectBadge effect={effect_of(shift)}/>" "
        <span class="muted">{shift_text(shift)}</span>
      </li>
    }
  </ul>
}

pub view CorrectionList(corrections: List<ShownCorrection>) {
  <ol class="timeline corrections">
    for correction in corrections {
      <li>
        <p class="deed">"{correction.author.name} "<Deed change={correction.change}/></p>
        <small class="muted">"{correction.rig.name} · {locale.date_time(correction.at)}"</small>
        <ShiftList shifts={correction.shifts}/>
      </li>
    }
  </ol>
}

view Deed(change: ShownChange) {
  match change {
    :struck(entry) => { "struck " <EntryLink entry={entry}/> }
    :reinstated(entry) => { "reinstated " <EntryLink entry={entry}/> }
    :founding(shift) => "{founding_text(shift)}"
  }
}

fn founding_text(shift: ShownShift) -> Text {
  name = shift.person.name
  since = shift.becomes else return "took {name} off the founding operators"
  if shift.was is none {
    "named {name} a founding operator from {locale.date(since)}"
  } else {
    "moved {name}'s founding day to {locale.date(since)}"
  }
}

pub view EntryLink(entry: EntryRow) {
  <a href="/entries/{entry.id}">
    "{entry.trainee.name}'s {durations.text(entry.minutes)} on {locale.date(entry.day)}"
  </a>
}
