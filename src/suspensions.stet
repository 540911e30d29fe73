// Suspending someone on a rig, changing the terms, and cancelling a mistaken suspension. Each of
// those can reach every later generation, so each has a preview.
import calls { Seen }
import server/backend { Staff, Tx, User }
import server/private_rows { Private }
import ./access
import ./impact { Impact }
import ./ledger { Ledger }
import ./records { Reason, Ruling, Suspension, Terms }
import ./saved_log
import ./shown { Named }
import ./state { State }

// A new suspension has no id yet, and one that's cancelled `becomes` none.
pub data SuspensionPreview {
  rig_id: Text,
  suspension_id: Text?,
  person: Named,
  was: Terms?,
  becomes: Terms?,
  impact: Impact,
}

// What a new suspension goes by in a preview.
const unsaved_id = ""

export query preview(
  head: Staff,
  db: State,
  rig_id: Text,
  suspension_id: Text?,
  person_id: Text,
  terms: Terms?,
) -> SuspensionPreview {
  claim if succeeds and access.ledger(db, User.of_staff(head), rig_id) returns now {
    ruled = now.with_suspension(suspension_id else unsaved_id, suspension_of(person_id, terms))
    (result.rig_id, result.suspension_id, result.person.id, result.becomes)
        == (rig_id, suspension_id, person_id, terms)
      and impact.lists_shifts(result.impact.shifts, now, ruled)
      and impact.lists_flips(result.impact.flipped, now, ruled)
  }

  before = access.ledger(db, User.of_staff(head), rig_id)
  after = before.with_suspension(suspension_id else unsaved_id, suspension_of(person_id, terms))
  describe(db, before, after, suspension_id, person_id, terms)
}

// One suspension goes from the terms that were shown to those that were proposed, nothing else in
// any log changes, and the consequences are just those that were shown.
spec fn does_as_shown(plan: SuspensionPreview, was: State, now: State, id: Str) -> Bool {
  opaque

  key = (plan.rig_id, Text(id))
  (plan.suspension_id is none or plan.suspension_id == id)
    and was.suspensions.row(key) == suspension_of(plan.person.id, plan.was)
    and now.suspensions.row(key) == suspension_of(plan.person.id, plan.becomes)
    and now.suspensions.differs_only_at(was.suspensions, key)
    and identical((now.rigs, now.entries, now.founders), (was.rigs, was.entries, was.founders))
    and impact.is_recorded_as(plan.impact.shifts, was, now)
    and saved_log.came_true(plan.impact, was, now, plan.rig_id)
}

// Returns the suspension's id.
export mutation set(
  head: Staff,
  edit db: State,
  edit tx: Tx,
  seen: Seen<SuspensionPreview>,
  reason: Reason,
) -> Text {
  claim if succeeds { does_as_shown(seen.value, old db, db, result) }

  SuspensionPreview { rig_id, suspension_id, person, was, becomes, impact: _ } = seen.value
  if not db.names.has(person.id) { fail calls.invalid("Choose someone from the lab.") }
  if becomes is some(terms) and terms.first_day > db.today(tx.now) {
    fail calls.invalid("That first day hasn't come yet.")
  }

  id = suspension_id else tx.new_id()
  key = (rig_id, id)
  if suspension_id is none and db.suspensions.has(key) { panic("a new id is never in use") }

  before = access.ledger(db, User.of_staff(head), rig_id)
  after = before.with_suspension(id, suspension_of(person.id, becomes))
  current = describe(db, before, after, suspension_id, person.id, becomes)
  seen.check_unchanged(current, message: impact.changed_meanwhile)
  if was != becomes {
    if suspension_of(person.id, becomes) is some(suspension) {
      db.suspensions.put(key, suspension)
    } else {
      db.suspensions.remove(key)
    }

    ruling = Ruling { suspension_id: id, person_id: person.id, was, becomes }
    listed_as = impact.record(edit db, edit tx, :ruling(ruling), before, after)
    db.reasons.insert(listed_as, Private(person.id, reason))
  }

  proof saved_log.one_reader_is_enough(seen.value.impact, old db, db, rig_id, before, after)
  id
}

fn suspension_of(person_id: Str, terms: Terms?) -> Suspension? {
  Suspension { person_id, terms: try terms }
}

fn describe(
  db: State,
  before: Ledger,
  after: Ledger,
  suspension_id: Text?,
  person_id: Str,
  becomes: Terms?,
) -> SuspensionPreview {
  proved require before.lines_up_with(after)
  claim if succeeds {
    impact.lists_shifts(result.impact.shifts, before, after)
      and impact.lists_flips(result.impact.flipped, before, after)
      and impact.are_shown_as(before.shifts_to(after), result.impact.shifts)
  }

  SuspensionPreview {
    rig_id: before.log.rig_id,
    suspension_id,
    person: shown.person(db, person_id),
    was: saved_terms(before, suspension_id, person_id),
    becomes,
    impact: impact.between(db, before, after),
  }
}

fn saved_terms(ledger: Ledger, suspension_id: Text?, person_id: Str) -> Terms? {
  if ledger.log.suspensions.get(try suspension_id) is some(saved) and saved.person_id == person_id {
    return saved.terms
  }

  fail calls.not_found("There's no such suspension. It may have been cancelled.")
}
