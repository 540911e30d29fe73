// Small pieces that several screens draw.
import ../../share/verdicts { Verdict }
import ../../src/shown { Named }

table verdict_tone(verdict: Verdict) -> Literal {
  :counts                  => "success"
  :void or :struck         => "danger"
  :waiting                 => "primary"
  :returned                => "warning"
  :withdrawn or :corrected => ""
}

pub view VerdictBadge(verdict: Verdict) {
  <span class="badge verdict {verdict_tone(verdict)}">{verdict.label}</span>
}

pub view PersonLink(person: Named) { <a href="/people/{person.id}">{person.name}</a> }
