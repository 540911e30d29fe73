// What a change of the lab head's would do to a rig, for them to see before they make it.
import time
import server/backend { Tx }
import ./ledger { Ledger, Line }
import ./records { Change, Correction, Shift, Span }
import ./shown { EntryRow, Named }
import ./state { State }

pub data ShownShift { person: Named, was: List<Span>, becomes: List<Span> }

// `flipped` has the other signed entries that would stop counting or start to, as they would be.
// Both lists are in the order of their days, so that causes come before their effects.
pub data Impact { shifts: List<ShownShift>, flipped: List<EntryRow> }

// ## What a preview has to say

// Everyone whose qualified days differ is listed with both sets of days, and nobody else.
pub spec fn lists_shifts(shifts: [ShownShift], before: Ledger, after: Ledger) -> Bool {
  opaque

  misses_nobody = every id: Text {
    if before.qualified_days(id) != after.qualified_days(id) {
      any shift in shifts { shift.person.id == id }
    }
  }

  misses_nobody and every shift in shifts {
    shift.was == before.qualified_days(shift.person.id)
      and shift.becomes == after.qualified_days(shift.person.id)
      and shift.was != shift.becomes
  }
}

spec fn shift_in(row: ShownShift) -> Shift {
  Shift { person_id: row.person.id, was: row.was, becomes: row.becomes }
}

pub spec fn are_shown_as(shifts: [Shift], rows: [ShownShift]) -> Bool {
  is_permutation(rows.map(shift_in), shifts)
}

// Whatever is added to the corrections keeps these consequences.
pub spec fn is_recorded_as(rows: [ShownShift], was: State, now: State) -> Bool {
  opaque

  every key: (Text, Text) {
    if was.corrections.row(key) is none and now.corrections.row(key) is some(added) {
      are_shown_as(added.shifts, rows)
    }
  }
}

// The entry is the same in both logs, and yet its hours count in only one.
pub spec fn is_flipped(line: Line, before: Ledger, after: Ledger) -> Bool {
  before.log.lines.has(line)
    and after.log.lines.has(line)
    and before.is_counted(line.entry) != after.is_counted(line.entry)
}

// Each such entry is listed once, as it would be, and no other is.
pub spec fn lists_flips(rows: [EntryRow], before: Ledger, after: Ledger) -> Bool {
  opaque

  misses_none = every line in after.log.lines {
    if is_flipped(line, before, after) {
      any row in rows { row.id == line.id }
    }
  }

  misses_none and rows.all_distinct(row => row.id) and every row in rows {
    any line in after.log.lines {
      is_flipped(line, before, after) and shown.is_row_of(row, line.id, line.entry, after)
    }
  }
}

// ## Working it out

pub fn between(db: State, before: Ledger, after: Ledger) -> Impact {
  proved require before.lines_up_with(after)
  claim lists_shifts(result.shifts, before, after)
  claim lists_flips(result.flipped, before, after)
  claim are_shown_as(before.shifts_to(after), result.shifts)

  Impact {
    shifts: show_shifts(db, before.shifts_to(after)),
    flipped: flips_between(db, before, after).sorted_by(row => row.day),
  }
}

fn flips_between(db: State, before: Ledger, after: Ledger) -> List<EntryRow> {
  proved require before.lines_up_with(after)
  claim lists_flips(result, before, after)

  var flipped = List<EntryRow>()
  for i, line in after.log.lines {
    invariant every done in after.log.lines[..i] {
      if is_flipped(done, before, after) {
        any row in flipped { row.id == done.id }
      }
    }

    invariant every row in flipped {
      any done in after.log.lines[..i] {
        is_flipped(done, before, after) and shown.is_row_of(row, done.id, done.entry, after)
      }
    }

    invariant flipped.all_distinct(row => row.id)

    is_untouched = line.entry == before.log.lines[i].entry
    if is_untouched and after.verdict(line.entry) != before.verdict(line.entry) {
      flipped.push(shown.entry_row(db, after, line.id, line.entry))
    }
  }

  flipped
}

fn show_shift(db: State, shift: Shift) -> ShownShift {
  ShownShift { person: shown.person(db, shift.person_id), was: shift.was, becomes: shift.becomes }
}

pub fn show_shifts(db: State, shifts: [Shift]) -> List<ShownShift> {
  claim are_shown_as(shifts, result)

  rows = shifts.map(shift => show_shift(db, shift))
  spec unsorted = rows
  in_order = rows.sorted_by(shift => (first_day_in(shift), shift.person.name[..]))
  proof permutation_map(in_order, unsorted, shift_in)
  in_order
}

fn first_day_in(shift: ShownShift) -> time.Date {
  shift.was.first()?.first
    else shift.becomes.first()?.first
    else panic("a shift has at least one day")
}

// Adds the change to the rig's corrections, which the whole lab can read, and returns its key.
pub fn record(
  edit db: State,
  edit tx: Tx,
  change: Change,
  before: Ledger,
  after: Ledger,
) -> (Text, Text) {
  claim tx.user_id == old tx.user_id and tx.now == old tx.now
  claim identical(db, State { ..old db, corrections: db.corrections })
  claim every key: (Text, Text) {
    if (old db).corrections.row(key) is none and db.corrections.row(key) is some(added) {
      identical(added.shifts, before.shifts_to(after))
    }
  }

  correction = Correction {
    change,
    author_id: tx.user_id,
    at: tx.now,
    shifts: before.shifts_to(after),
  }

  key = (before.log.rig_id, tx.new_id())
  db.corrections.insert(key, correction)
  key
}

pub const changed_meanwhile =
  "The log has changed since you saw this preview, so nothing was saved. Look at it again."
