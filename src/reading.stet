// Reading entries in full: one by itself, or those that wait for a supervisor.
import time
import server/backend { User }
import ./access { EntryAction }
import ./ledger { Ledger, Line }
import ./records { Step, Work }
import ./shown { EntryRow, Named }
import ./state { State }

pub data ShownEvent { step: Step, author: Named, at: Moment, remark: Text }

// A day can have over a thousand entries, and a queue can have all of them.
const most_same_day = 5

// `same_day` has the first few of the trainee's other entries on this rig and day, in case one is a
// double, and `unlisted_same_day` counts the rest.
pub data FullEntry {
  row: EntryRow,
  supervisor_qualified_from: time.Date?,
  was_supervisor_suspended: Bool,
  history: List<ShownEvent>,
  same_day: List<EntryRow>,
  unlisted_same_day: Int,
  corrects_id: Text?,
  corrected_by_id: Text?,
  actions: List<EntryAction>,
}

export query entry(user: User, db: State, id: Text) -> FullEntry {
  rig_id = access.entry(db, user, id).work.rig_id
  in_full(db, user, day_book(access.ledger(db, user, rig_id)), id)
}

// The longest wait comes first.
export query to_sign(user: User, db: State) -> List<FullEntry> {
  claim if succeeds {
    every id: Text {
      (any it in result { it.row.id == id }) == access.waits_for(user, db.entries.row(id))
    }
  }

  var books = Map<Text, DayBook>(), found = List<FullEntry>()
  ids = access.ids_to_sign(db, user)
  for done, id in ids {
    invariant found.size == done and every i, it in found { it.row.id == ids[i] }

    rig_id = access.entry(db, user, id).work.rig_id
    if not books.has(rig_id) { books[rig_id] = day_book(access.ledger(db, user, rig_id)) }
    found.push(in_full(db, user, books[rig_id], id))
  }

  found
}

export query count_to_sign(user: User, db: State) -> Int { access.ids_to_sign(db, user).size }

// A ledger with its standing entries by trainee and day, so that a queue searches the log only
// once.
data DayBook { ledger: Ledger, days: Map<(Text, time.Date), List<Line>> }

fn day_book(take ledger: Ledger) -> DayBook {
  var days = Map<(Text, time.Date), List<Line>>()
  for line in ledger.log.lines {
    work = line.entry.work
    if line.entry.is_standing() {
      days.get_or_insert((work.trainee_id, work.day), []).push(line)
    }
  }

  DayBook { ledger, days }
}

// The first few that share a trainee and a day with this entry, and how many more there are.
fn DayBook.same_day(self, id: Str, work: Work) -> (List<Line>, Int) {
  var listed = List<Line>(), unlisted = 0
  for line in @days.get((work.trainee_id, work.day)) else [] {
    if line.id == id { continue }
    if listed.size < most_same_day { listed.push(line) } else { unlisted += 1 }
  }

  (listed, unlisted)
}

fn in_full(db: State, user: User, book: DayBook, id: Str) -> FullEntry {
  claim if succeeds { result.row.id == id }

  saved = access.entry(db, user, id)
  ledger = book.ledger
  (same_day, unlisted_same_day) = book.same_day(id, saved.work)
  FullEntry {
    row: shown.entry_row(db, ledger, id, saved),
    supervisor_qualified_from: ledger.qualified_from(saved.work.supervisor_id),
    was_supervisor_suspended: ledger.was_suspended(saved.work.supervisor_id, saved.work.day),
    history: access.history(db, user, id).map(event => ShownEvent {
      step: event.step,
      author: shown.person(db, event.author_id),
      at: event.at,
      remark: event.remark,
    }),
    same_day: same_day.map(it => shown.entry_row(db, ledger, it.id, it.entry)),
    unlisted_same_day,
    corrects_id: access.predecessor_id(db, user, saved),
    corrected_by_id: access.successor_id(db, user, id),
    actions: access.allowed(user, saved),
  }
}
