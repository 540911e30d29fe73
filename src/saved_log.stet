// What it means for a ledger to be a rig's log as it's saved, and what follows from that. It's all
// for proofs, so none of it runs.
import time
import ./impact { Impact }
import ./ledger { Ledger, Line }
import ./records { Entry, Suspension }
import ./state { State }

// It has all of this rig's founders, suspensions and signed entries, and nothing that isn't saved
// on this rig. It may leave out unsigned entries, as it does for a member whom they don't concern.
pub spec fn is_saved(it: Ledger, db: State, rig_id: Str) -> Bool {
  it.log.rig_id == rig_id
    and db.rigs.row(rig_id) == it.log.rig
    and are_its_founders(it.log.founders, db, rig_id)
    and are_its_suspensions(it.log.suspensions, db, rig_id)
    and are_its_lines(it.log.lines, db, rig_id)
}

pub spec fn are_its_founders(founders: Map<Text, time.Date>, db: State, rig_id: Str) -> Bool {
  every person: Text { founders.get(person) == db.founders.row((rig_id, person)) }
}

pub spec fn are_its_suspensions(
  suspensions: Map<Text, Suspension>,
  db: State,
  rig_id: Str,
) -> Bool {
  every id: Text { suspensions.get(id) == db.suspensions.row((rig_id, id)) }
}

pub spec fn are_its_lines(lines: [Line], db: State, rig_id: Str) -> Bool {
  has_no_others = every line in lines {
    db.entries.row(line.id) == line.entry and line.entry.work.rig_id == rig_id
  }

  misses_none = every id: Text {
    if db.entries.row(id) is some(saved)
        and saved.work.rig_id == rig_id
        and saved.status is :signed {
      any line in lines { line.id == id }
    }
  }

  has_no_others and misses_none
}

// Whoever is asking, the same people are qualified from the same days, and the same hours count.
pub proof fn every_reader_agrees(mine: Ledger, yours: Ledger, db: State, rig_id: Str) {
  require is_saved(mine, db, rig_id) and is_saved(yours, db, rig_id)
  claim mine.agrees_with(yours)

  ledger.same_log_same_answers(mine, yours)
}

// The log that a strike saves is the one that its preview was worked out from.
pub proof fn a_strike_is_saved(
  before: Ledger,
  after: Ledger,
  was: State,
  now: State,
  rig_id: Str,
  id: Str,
  is_struck: Bool,
) {
  require is_saved(before, was, rig_id) and after.log.is_with_strike(before.log, id, is_struck)
  require was.entries.row(id) is some(entry) and now.entries.row(id) == Entry { ..entry, is_struck }
  require now.entries.differs_only_at(was.entries, id)
  require identical(
    (now.rigs, now.founders, now.suspensions),
    (was.rigs, was.founders, was.suspensions),
  )
  claim is_saved(after, now, rig_id)
}

// Anyone who compares the rig as it `was` with how it is `now` finds just what `shown` said.
pub spec fn came_true(shown: Impact, was: State, now: State, rig_id: Str) -> Bool {
  opaque

  every before: Ledger, after: Ledger {
    if is_saved(before, was, rig_id) and is_saved(after, now, rig_id) {
      impact.lists_shifts(shown.shifts, before, after)
        and impact.lists_flips(shown.flipped, before, after)
    }
  }
}

pub proof fn one_reader_is_enough(
  shown: Impact,
  was: State,
  now: State,
  rig_id: Str,
  before: Ledger,
  after: Ledger,
) {
  require is_saved(before, was, rig_id) and is_saved(after, now, rig_id)
  require impact.lists_shifts(shown.shifts, before, after)
    and impact.lists_flips(shown.flipped, before, after)
  claim came_true(shown, was, now, rig_id)

  prove every first: Ledger, second: Ledger {
    if is_saved(first, was, rig_id) and is_saved(second, now, rig_id) {
      impact.lists_shifts(shown.shifts, first, second)
        and impact.lists_flips(shown.flipped, first, second)
    }
  } by {
    every_reader_agrees(before, first, was, rig_id)  // before the change
    every_reader_agrees(after, second, now, rig_id)  // after it
    same_impact(shown, before, after, first, second)
  }
}

proof fn same_impact(shown: Impact, before: Ledger, after: Ledger, first: Ledger, second: Ledger) {
  require before.agrees_with(first) and after.agrees_with(second)
  require impact.lists_shifts(shown.shifts, before, after)
    and impact.lists_flips(shown.flipped, before, after)
  claim impact.lists_shifts(shown.shifts, first, second)
  claim impact.lists_flips(shown.flipped, first, second)

  prove every line: Line {
    impact.is_flipped(line, before, after) == impact.is_flipped(line, first, second)
  }
}
