// The people and entries that several screens show.
import fields
import time
import ../share/verdicts { Verdict }
import ./account
import ./ledger { Ledger }
import ./records { Entry }
import ./state { State }

// A person or a rig.
pub data Named { key id: Text, name: Text }

pub Named is fields.Fields

pub fn person(db: State, id: Str) -> Named { Named { id, name: account.name_of(db, id) } }

pub fn rig(ledger: Ledger) -> Named { Named { id: ledger.log.rig_id, name: ledger.log.rig.name } }

pub data EntryRow {
  key id: Text,
  rig: Named,
  trainee: Named,
  supervisor: Named,
  day: time.Date,
  minutes: Int,
  verdict: Verdict,
}

pub EntryRow is fields.Fields

// The row has the entry's own people, day and hours, and says rightly whether those count.
pub spec fn is_row_of(row: EntryRow, id: Str, entry: Entry, ledger: Ledger) -> Bool {
  row.id == id
    and (row.trainee.id, row.supervisor.id) == (entry.work.trainee_id, entry.work.supervisor_id)
    and (row.day, row.minutes) == (entry.work.day, entry.work.minutes)
    and (row.verdict is :counts) == ledger.is_counted(entry)
}

pub fn entry_row(db: State, ledger: Ledger, id: Str, entry: Entry) -> EntryRow {
  claim is_row_of(result, id, entry, ledger)

  EntryRow {
    id,
    rig: rig(ledger),
    trainee: person(db, entry.work.trainee_id),
    supervisor: person(db, entry.work.supervisor_id),
    day: entry.work.day,
    minutes: entry.work.minutes,
    verdict: ledger.verdict(entry),
  }
}
