// What a correction of the lab head's did, or would do.
import locale
import time
import ../../src/corrections { ShownChange, ShownCorrection, ShownRuling }
import ../../src/founders { ShownFounding }
import ../../src/impact { ShownShift }
import ../../src/records { Span }
import ../../src/shown { EntryRow }
import ./durations
import ./parts { PersonLink }
import ./terms

// With the last three, the first day stays, and later days are lost, won or both.
pub type Effect = undone | delayed | sooner | gained | interrupted | restored | changed

pub fn effect_of(shift: ShownShift) -> Effect {
  match (shift.was.first()?.first, shift.becomes.first()?.first) {
    (_, none) => :undone
    (none, _) => :gained
    (some(was), some(becomes)) if becomes > was => :delayed
    (some(was), some(becomes)) if becomes < was => :sooner
    _ if are_within(shift.becomes, shift.was) => :interrupted
    _ if are_within(shift.was, shift.becomes) => :restored
    else => :changed
  }
}

fn are_within(days: [Span], others: [Span]) -> Bool {
  days.all(span => others.any(other => other.first <= span.first and end_of(span) <= end_of(other)))
}

fn end_of(span: Span) -> Int { span.last?.day_number() else Int.max_value() }

pub view EffectBadge(effect: Effect) {
  match effect {
    :undone => <span class="badge danger">"Undone"</span>
    :delayed => <span class="badge warning">"Delayed"</span>
    :sooner => <span class="badge success">"Sooner"</span>
    :gained => <span class="badge success">"Qualified"</span>
    :interrupted => <span class="badge warning">"Interrupted"</span>
    :restored => <span class="badge success">"Restored"</span>
    :changed => <span class="badge warning">"Changed"</span>
  }
}

fn shift_text(shift: ShownShift) -> Text {
  match (shift.was[..], shift.becomes[..]) {
    ([], becomes) => days_text(becomes)
    (was, []) => "was qualified {days_text(was)}"
    ([was], [becomes]) if was.last is none and becomes.last is none => {
      days = time.days_between(was.first, becomes.first).abs().with_noun("day", "days")
      "by {days}, from {locale.date(was.first)} to {locale.date(becomes.first)}"
    }
    (was, becomes) => "was qualified {days_text(was)}; now {days_text(becomes)}"
  }
}

fn days_text(days: [Span]) -> Text {
  spans = days.map(span => {
    if span.last == span.first { return "on {locale.date(span.first)}" }
    ending = span.last.map(last => " through {locale.date(last)}") else ""
    "from {locale.date(span.first)}{ending}"
  })

  only = if days.last()?.last is none { "" } else { "only " }
  only + spans.join(" and again ")
}

pub view ShiftList(shifts: List<ShownShift>) {
  <ul class="shifts">
    for shift in shifts key shift.person.id {
      <li>
        <PersonLink person={shift.person}/>" "<EffectBadge effect={effect_of(shift)}/>" "
        <span class="muted">{shift_text(shift)}</span>
      </li>
    }
  </ul>
}

pub view CorrectionList(corrections: List<ShownCorrection>) {
  <ol class="timeline corrections">
    for correction in corrections {
      <li>
        <p class="deed">"{correction.author.name} "<Deed change={correction.change}/></p>
        <small class="muted">"{correction.rig.name} · {locale.date_time(correction.at)}"</small>
        if correction.change is :ruling(ruling) and ruling.reason is some(reason) {
          <blockquote>{reason}</blockquote>
        }
        <ShiftList shifts={correction.shifts}/>
      </li>
    }
  </ol>
}

view Deed(change: ShownChange) {
  match change {
    :struck(entry) => { "struck " <EntryLink entry={entry}/> }
    :reinstated(entry) => { "reinstated " <EntryLink entry={entry}/> }
    :founding(founding) => "{founding_text(founding)}"
    :ruling(ruling) => "{ruling_text(ruling)}"
  }
}

fn ruling_text(ruling: ShownRuling) -> Text {
  name = ruling.person.name
  match (ruling.was.map(terms.text), ruling.becomes.map(terms.text)) {
    (none, some(becomes)) => "suspended {name} {becomes}"
    (some(was), some(becomes)) => "changed {name}'s suspension, which was {was}, to run {becomes}"
    (some(was), none) => "cancelled {name}'s suspension {was}"
    (none, none) => panic("a ruling that changes nothing isn't listed")
  }
}

fn founding_text(founding: ShownFounding) -> Text {
  name = founding.person.name
  since = founding.becomes else return "took {name} off the founding operators"
  if founding.was is none {
    "named {name} a founding operator from {locale.date(since)}"
  } else {
    "moved {name}'s founding day to {locale.date(since)}"
  }
}

pub view EntryLink(entry: EntryRow) {
  <a href="/entries/{entry.id}">
    "{entry.trainee.name}'s {durations.text(entry.minutes)} on {locale.date(entry.day)}"
  </a>
}
