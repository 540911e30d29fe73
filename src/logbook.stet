// One person's training, across all the rigs.
import calls
import server/backend { User }
import ./access
import ./corrections { ShownCorrection }
import ./ledger { Ledger }
import ./shown { EntryRow, Named }
import ./standings { Standing }
import ./state { State }

// `waiting_minutes` is 0 for a reader who may not see all of this person's unsigned entries.
pub data Progress {
  rig: Named,
  required_hours: Int,
  is_retired: Bool,
  standing: Standing,
  waiting_minutes: Int,
  trainees: List<Named>,
}

// `corrections` has those that changed this person's qualified days or suspensions, newest first.
pub data Logbook {
  person: Named,
  is_mine: Bool,
  rigs: List<Progress> = [],
  entries: List<EntryRow> = [],
  corrections: List<ShownCorrection> = [],
}

export query mine(user: User, db: State) -> Logbook { gather(db, user, user.id) }

export query of(user: User, db: State, person_id: Text) -> Logbook {
  if not db.names.has(person_id) { fail calls.not_found("There's no such person.") }
  gather(db, user, person_id)
}

fn gather(db: State, user: User, person_id: Str) -> Logbook {
  var book = Logbook { person: shown.person(db, person_id), is_mine: person_id == user.id }
  for ledger in access.ledgers(db, user) {
    theirs = ledger.log.lines.filter(line => line.entry.work.trainee_id == person_id)
    book.entries += theirs.map(line => shown.entry_row(db, ledger, line.id, line.entry))
    book.corrections += corrections.on_rig(db, user, ledger)
      .filter(correction => concerns(correction, person_id))

    // People's own logbooks also show the rigs that they could start on.
    if ledger.people().has(person_id) or (book.is_mine and not ledger.log.rig.is_retired) {
      book.rigs.push(progress(db, user, ledger, person_id))
    }
  }

  book.corrections.sort_by(correction => correction.id)
  book.corrections.reverse()
  book
}

fn concerns(correction: ShownCorrection, person_id: Str) -> Bool {
  (correction.change is :ruling(ruling) and ruling.person.id == person_id)
    or correction.shifts.any(shift => shift.person.id == person_id)
}

fn progress(db: State, user: User, ledger: Ledger, person_id: Str) -> Progress {
  sees_all = access.sees_all_entries_of(user, person_id)
  Progress {
    rig: shown.rig(ledger),
    required_hours: ledger.log.rig.required_hours,
    is_retired: ledger.log.rig.is_retired,
    standing: standings.of(db, ledger, person_id),
    waiting_minutes: if sees_all { ledger.minutes_of(person_id, :waiting) } else { 0 },
    trainees: ledger.trainees_of(person_id).map(id => shown.person(db, id)),
  }
}
