// Naming a rig's founding operators, moving their day, and taking a mistaken one off. Each of those
// can reach every later generation, so each has a preview.
import calls { Seen }
import time
import server/backend { Staff, Tx, User }
import ./access
import ./impact { Impact }
import ./ledger { Ledger }
import ./records { Founding }
import ./saved_log
import ./shown { Named }
import ./state { State }

// A move of someone's founding day, where none means that they aren't a founder.
pub data ShownFounding { person: Named, was: time.Date?, becomes: time.Date? }

pub data FounderPreview { rig_id: Text, founding: ShownFounding, impact: Impact }

export query preview(
  head: Staff,
  db: State,
  rig_id: Text,
  person_id: Text,
  since: time.Date?,
) -> FounderPreview {
  claim if succeeds and access.ledger(db, User.of_staff(head), rig_id) returns now {
    moved = now.with_founder(person_id, since)
    (result.rig_id, result.founding.person.id, result.founding.becomes)
        == (rig_id, person_id, since)
      and impact.lists_shifts(result.impact.shifts, now, moved)
      and impact.lists_flips(result.impact.flipped, now, moved)
  }

  before = access.ledger(db, User.of_staff(head), rig_id)
  describe(db, before, before.with_founder(person_id, since), person_id)
}

// The founder's day moves as was previewed, nothing else in any log changes, and the consequences
// are just those that were shown.
spec fn does_as_shown(shown: FounderPreview, was: State, now: State) -> Bool {
  opaque

  key = (shown.rig_id, shown.founding.person.id)
  was.founders.row(key) == shown.founding.was
    and now.founders.row(key) == shown.founding.becomes
    and every other: (Text, Text) {
      other == key or now.founders.row(other) == was.founders.row(other)
    }
    and identical(
      (now.rigs, now.entries, now.suspensions),
      (was.rigs, was.entries, was.suspensions),
    )
    and impact.is_recorded_as(shown.impact.shifts, was, now)
    and saved_log.came_true(shown.impact, was, now, shown.rig_id)
}

export mutation set(head: Staff, edit db: State, edit tx: Tx, seen: Seen<FounderPreview>) {
  claim if succeeds { does_as_shown(seen.value, old db, db) }

  (rig_id, person_id, since) =
    (seen.value.rig_id, seen.value.founding.person.id, seen.value.founding.becomes)
  if not db.names.has(person_id) { fail calls.invalid("Choose someone from the lab.") }
  if since is some(day) and day > db.today(tx.now) {
    fail calls.invalid("That day hasn't come yet.")
  }

  before = access.ledger(db, User.of_staff(head), rig_id)
  after = before.with_founder(person_id, since)
  seen.check_unchanged(describe(db, before, after, person_id), message: impact.changed_meanwhile)
  founding = founding_between(before, after, person_id)
  if founding.was != founding.becomes {
    if since is some(day) {
      db.founders.put((rig_id, person_id), day)
    } else {
      db.founders.remove((rig_id, person_id))
    }

    _ = impact.record(edit db, edit tx, :founding(founding), before, after)
  }

  proof saved_log.one_reader_is_enough(seen.value.impact, old db, db, rig_id, before, after)
}

fn describe(db: State, before: Ledger, after: Ledger, person_id: Str) -> FounderPreview {
  proved require before.lines_up_with(after)
  claim impact.lists_shifts(result.impact.shifts, before, after)
  claim impact.lists_flips(result.impact.flipped, before, after)
  claim impact.are_shown_as(before.shifts_to(after), result.impact.shifts)

  FounderPreview {
    rig_id: before.log.rig_id,
    founding: show(db, founding_between(before, after, person_id)),
    impact: impact.between(db, before, after),
  }
}

fn founding_between(before: Ledger, after: Ledger, person_id: Str) -> Founding {
  Founding {
    person_id,
    was: before.log.founders.get(person_id),
    becomes: after.log.founders.get(person_id),
  }
}

pub fn show(db: State, founding: Founding) -> ShownFounding {
  Founding { person_id, was, becomes } = founding
  ShownFounding { person: shown.person(db, person_id), was, becomes }
}
