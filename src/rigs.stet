// The test rigs that people train on.
import calls { Edit }
import time
import server/backend { Staff, Tx, User }
import ./access
import ./corrections { ShownCorrection }
import ./ledger { Ledger }
import ./naming
import ./records { RequiredHours, Rig, RigDescription, RigName }
import ./shown { EntryRow }
import ./standings { Standing }
import ./state { State }

// What the lab head says about a rig.
pub data RigDetails {
  name: RigName,
  description: RigDescription,
  required_hours: RequiredHours,
  is_retired: Bool = false,
}

pub data ListedRig {
  key id: Text,
  details: RigDetails,
  retired_on: time.Date?,
  standings: List<Standing>,
}

export query list(user: User, db: State) -> List<ListedRig> {
  access.ledgers(db, user).map(ledger => listed(db, ledger))
}

pub data RigPage { rig: ListedRig, entries: List<EntryRow>, corrections: List<ShownCorrection> }

export query one(user: User, db: State, id: Text) -> RigPage {
  claim if succeeds and access.ledger(db, user, id) returns saved {
    standings.are_true(result.rig.standings, saved)
      and result.entries.size == saved.log.lines.size
      and every i, line in saved.log.lines {
        shown.is_row_of(result.entries[i], line.id, line.entry, saved)
      }
  }

  ledger = access.ledger(db, user, id)
  RigPage {
    rig: listed(db, ledger),
    entries: ledger.log.lines.map(line => shown.entry_row(db, ledger, line.id, line.entry)),
    corrections: corrections.on_rig(db, user, ledger),
  }
}

export query of_entry(user: User, db: State, entry_id: Text) -> ListedRig {
  listed(db, access.ledger(db, user, access.entry(db, user, entry_id).work.rig_id))
}

fn listed(db: State, ledger: Ledger) -> ListedRig {
  claim standings.are_true(result.standings, ledger)

  ListedRig {
    id: ledger.log.rig_id,
    details: details_of(ledger.log.rig),
    retired_on: ledger.log.rig.retired_on,
    standings: standings.on_rig(db, ledger),
  }
}

export mutation add(_: Staff, edit db: State, edit tx: Tx, details: RigDetails) -> Text {
  id = tx.new_id()
  check_name(db, id, details.name)
  db.rigs.insert(id, rig_with(details, db.today(tx.now)))
  id
}

export mutation update(
  _: Staff,
  edit db: State,
  edit tx: Tx,
  id: Text,
  change: Edit<RigDetails>,
) -> RigDetails {
  saved = db.rigs.get(id) else fail calls.not_found("There's no such rig.")
  details = change.over(details_of(saved))
  if details.name != saved.name { check_name(db, id, details.name) }
  if details.required_hours != saved.required_hours and db.has_signed_entries(id) {
    why = "Hours have been signed on this rig, so a new number would rewrite who was qualified."
    fail calls.invalid(
      "{why} For a new syllabus, retire it and add another.",
      field: "required_hours",
    )
  }

  retired_on = if saved.is_retired { saved.retired_on } else { some(db.today(tx.now)) }
  db.rigs.put(id, rig_with(details, retired_on))
  details
}

fn check_name(db: State, rig_id: Str, name: Str) {
  rows = db.rigs.all().to_list()
  in_use = rows.filter_map(((id, rig)) => if id == rig_id { none } else { some(Text(rig.name)) })
  naming.check_new_name(name, in_use, "There's already a rig with that name.")
}

fn details_of(rig: Rig) -> RigDetails {
  Rig { name, description, required_hours, is_retired, retired_on: _ } = rig
  RigDetails { name, description, required_hours, is_retired }
}

// `retired_on` is only kept if the details say that it's retired.
fn rig_with(details: RigDetails, retired_on: time.Date?) -> Rig {
  RigDetails { name, description, required_hours, is_retired } = details
  Rig {
    name,
    description,
    required_hours,
    is_retired,
    retired_on: if is_retired { retired_on } else { none },
  }
}
