// Reading entries in full: one by itself, or those that wait for a supervisor.
import time
import server/backend { User }
import ./access { EntryAction }
import ./ledger { Ledger }
import ./records { Step }
import ./shown { EntryRow, Named }
import ./state { State }

pub data ShownEvent { step: Step, author: Named, at: Moment, remark: Text }

// `same_day` has the trainee's other entries on this rig and day, in case one is a double.
pub data FullEntry {
  row: EntryRow,
  supervisor_qualified_from: time.Date?,
  history: List<ShownEvent>,
  same_day: List<EntryRow>,
  corrects_id: Text?,
  corrected_by_id: Text?,
  actions: List<EntryAction>,
}

export query entry(user: User, db: State, id: Text) -> FullEntry {
  rig_id = access.entry(db, user, id).work.rig_id
  in_full(db, user, access.ledger(db, user, rig_id), id)
}

// The longest wait comes first.
export query to_sign(user: User, db: State) -> List<FullEntry> {
  var ledgers = Map<Text, Ledger>(), found = List<FullEntry>()
  for id in access.ids_to_sign(db, user) {
    rig_id = access.entry(db, user, id).work.rig_id
    if not ledgers.has(rig_id) { ledgers[rig_id] = access.ledger(db, user, rig_id) }
    found.push(in_full(db, user, ledgers[rig_id], id))
  }

  found
}

export query count_to_sign(user: User, db: State) -> Int { access.ids_to_sign(db, user).size }

fn in_full(db: State, user: User, ledger: Ledger, id: Str) -> FullEntry {
  saved = access.entry(db, user, id)
  theirs = ledger.log.lines.filter(it => it.entry.work.trainee_id == saved.work.trainee_id)
  FullEntry {
    row: shown.entry_row(db, ledger, id, saved),
    supervisor_qualified_from: ledger.qualified_from(saved.work.supervisor_id),
    history: access.history(db, user, id).map(event => ShownEvent {
      step: event.step,
      author: shown.person(db, event.author_id),
      at: event.at,
      remark: event.remark,
    }),
    same_day: theirs
      .filter(it => it.id != id and it.entry.work.day == saved.work.day and it.entry.is_standing())
      .map(it => shown.entry_row(db, ledger, it.id, it.entry)),
    corrects_id: access.predecessor_id(db, user, saved),
    corrected_by_id: access.successor_id(db, user, id),
    actions: access.allowed(user, saved),
  }
}
