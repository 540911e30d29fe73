// Small pieces that several screens draw.
import locale
import time
import ../../share/verdicts { Verdict }
import ../../src/shown { Named }

table verdict_tone(verdict: Verdict) -> Literal {
  :counts                  => "success"
  :void or :struck         => "danger"
  :waiting                 => "primary"
  :returned                => "warning"
  :withdrawn or :corrected => ""
}

pub view VerdictBadge(verdict: Verdict) {
  <span class="badge verdict {verdict_tone(verdict)}">{verdict.label}</span>
}

pub view PersonLink(person: Named) { <a href="/people/{person.id}">{person.name}</a> }

// Says why hours under `name` on some day don't count, or returns none if they do.
pub fn why_void(
  name: Str,
  qualified_from: time.Date?,
  was_suspended: Bool,
  day: time.Date,
) -> Text? {
  if was_suspended { return "{name} was suspended on this rig that day." }
  first = qualified_from else return "{name} isn't qualified on this rig."
  if first <= day { return none }
  "{name} is only qualified on this rig from {locale.date(first)}."
}
