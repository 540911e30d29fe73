// A preview of a lab head's correction: whose qualification would move, and which hours flip.
import ../../src/impact { Impact }
import ../../src/shown { EntryRow }
import ./consequences { Effect, EntryLink, ShiftList }
import ./durations

pub view ImpactView(impact: Impact) {
  <div class="impact stack">
    <p class="headline">{headline(impact)}</p>
    <ShiftList shifts={impact.shifts}/>
    // A change to a suspension can push both ways at once.
    <Flips entries={impact.flipped.filter(entry => entry.verdict is not :counts)} verb="stop"/>
    <Flips entries={impact.flipped.filter(entry => entry.verdict is :counts)} verb="start"/>
  </div>
}

view Flips(entries: List<EntryRow>, verb: Str) {
  if not entries.is_empty() {
    total = durations.text(entries.sum(entry => entry.minutes))
    <details>
      <summary>
        "{total} in {entries.size.with_noun("signed entry", "signed entries")} would {verb} counting"
      </summary>
      <ul class="flipped">
        for entry in entries {
          <li><EntryLink entry={entry}/>", signed by {entry.supervisor.name}"</li>
        }
      </ul>
    </details>
  }
}

fn count_of(impact: Impact, effect: Effect) -> Int {
  impact.shifts.count(shift => consequences.effect_of(shift) == effect)
}

fn headline(impact: Impact) -> Text {
  if impact.shifts.is_empty() { return "Nobody's qualification would change." }
  clauses = Effect.all.filter(effect => count_of(impact, effect) > 0).map(effect => {
    "{verb_for(effect)} {count_of(impact, effect).with_noun("qualification", "qualifications")}"
  })

  last = clauses.size - 1
  if last == 0 { return "This would {clauses[0]}." }
  "This would {clauses[..last].join(", ")} and {clauses[last]}."
}

table verb_for(effect: Effect) -> Str {
  :undone      => "undo"
  :delayed     => "delay"
  :sooner      => "bring forward"
  :gained      => "grant"
  :interrupted => "interrupt"
  :restored    => "restore days to"
  :changed     => "change the days of"
}
