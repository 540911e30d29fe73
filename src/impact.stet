// What a change of the lab head's would do to a rig, for them to see before they make it.
import time
import server/backend { Tx }
import ./ledger { Ledger }
import ./records { Change, Correction, Shift }
import ./shown { EntryRow, Named }
import ./state { State }

pub data ShownShift { person: Named, was: time.Date?, becomes: time.Date? }

// `flipped` has the other signed entries that would stop counting or start to, as they would be.
// Both lists are in the order of their days, so that causes come before their effects.
pub data Impact { shifts: List<ShownShift>, flipped: List<EntryRow> }

pub fn between(db: State, before: Ledger, after: Ledger) -> Impact {
  var flipped = List<EntryRow>()
  for i, line in after.log.lines {
    is_untouched = line.entry == before.log.lines[i].entry
    if is_untouched and after.verdict(line.entry) != before.verdict(line.entry) {
      flipped.push(shown.entry_row(db, after, line.id, line.entry))
    }
  }

  Impact {
    shifts: show_shifts(db, before.shifts_to(after)),
    flipped: flipped.sorted_by(row => row.day),
  }
}

pub fn show_shift(db: State, shift: Shift) -> ShownShift {
  ShownShift { person: shown.person(db, shift.person_id), was: shift.was, becomes: shift.becomes }
}

pub fn show_shifts(db: State, shifts: [Shift]) -> List<ShownShift> {
  shifts
    .map(shift => show_shift(db, shift))
    .sorted_by(shift => (first_day_in(shift), shift.person.name[..]))
}

fn first_day_in(shift: ShownShift) -> time.Date {
  shift.was else shift.becomes else panic("a shift has at least one day")
}

// Adds the change to the rig's corrections, which the whole lab can read.
pub fn record(edit db: State, edit tx: Tx, change: Change, before: Ledger, after: Ledger) {
  correction = Correction {
    change,
    author_id: tx.user_id,
    at: tx.now,
    shifts: before.shifts_to(after),
  }

  db.corrections.insert((before.log.rig_id, tx.new_id()), correction)
}

pub const changed_meanwhile =
  "The log has changed since you saw this preview, so nothing was saved. Look at it again."
