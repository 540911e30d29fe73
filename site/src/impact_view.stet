// The preview of a correction: whose qualification would move, and which hours would flip.
import ../../src/impact { Impact }
import ./consequences { Effect, EntryLink, ShiftList }
import ./durations

pub view ImpactView(impact: Impact) {
  <div class="impact stack">
    <p class="headline">{headline(impact)}</p>
    <ShiftList shifts={impact.shifts}/>
    // A correction only ever pushes one way, so the entries either all stop or all start counting.
    if not impact.flipped.is_empty() {
      total = durations.text(impact.flipped.sum(entry => entry.minutes))
      verb = if impact.flipped[0].verdict is :counts { "start" } else { "stop" }
      <details>
        <summary>
          "{total} in {impact.flipped.size.with_noun("signed entry", "signed entries")} would {verb} counting"
        </summary>
        <ul class="flipped">
          for entry in impact.flipped {
            <li><EntryLink entry={entry}/>", signed by {entry.supervisor.name}"</li>
          }
        </ul>
      </details>
    }
  </div>
}

fn count_of(impact: Impact, effect: Effect) -> Int {
  impact.shifts.count(shift => consequences.effect_of(shift) == effect)
}

fn headline(impact: Impact) -> Text {
  if impact.shifts.is_empty() { return "Nobody's qualification would change." }
  clauses = Effect.all.filter(effect => count_of(impact, effect) > 0).map(effect => {
    "{verb_for(effect)} {count_of(impact, effect).with_noun("qualification", "qualifications")}"
  })

  "This would {clauses.join(" and ")}."
}

table verb_for(effect: Effect) -> Str {
  :undone  => "undo"
  :delayed => "delay"
  :sooner  => "bring forward"
  :gained  => "grant"
}
