// Striking out a mistaken entry, and reinstating one that was struck by mistake.
import calls { Seen }
import server/backend { Staff, Tx, User }
import ../share/limits { minutes_in_a_day }
import ../share/verdicts { Verdict }
import ./access
import ./entries
import ./impact { Impact }
import ./ledger { Ledger }
import ./records { Entry, Reason, Step }
import ./saved_log
import ./state { State }

// What striking the entry would do, or for one whose verdict is `struck`, reinstating it. `round`
// counts its strikes and reinstatements so far, so each of them ends the previews from before it,
// even if the next puts the entry back as it was. It's 0 for anyone who can't read the history.
pub data StrikePreview { entry_id: Text, round: Int, verdict: Verdict, impact: Impact }

// Anyone who can see an entry may ask what rests on it, since that follows from the signed log.
export query preview(user: User, db: State, id: Text) -> StrikePreview {
  // A decision acts on the entry that its preview names, and the verdict picks the page's button.
  claim if succeeds {
    result.entry_id == id and (result.verdict is :struck) == db.entries.row(id)?.is_struck
  }

  claim if succeeds
      and db.entries.row(id) is some(saved)
      and access.ledger(db, user, saved.work.rig_id) returns now {
    flipped = now.with_strike(id, not saved.is_struck)
    impact.lists_shifts(result.impact.shifts, now, flipped)
      and impact.lists_flips(result.impact.flipped, now, flipped)
  }

  entry = access.entry(db, user, id)
  before = access.ledger(db, user, entry.work.rig_id)
  describe(
    db,
    id,
    round_of(db, user, id),
    entry,
    before,
    before.with_strike(id, not entry.is_struck),
  )
}

// The entry that was previewed is struck or reinstated, nothing else in any log changes, and the
// consequences are just those that were shown.
spec fn does_as_shown(shown: StrikePreview, was: State, now: State, is_struck: Bool) -> Bool {
  opaque

  entry = was.entries.row(shown.entry_id) else return false
  entry.is_struck != is_struck
    and now.entries.row(shown.entry_id) == Entry { ..entry, is_struck }
    and now.entries.differs_only_at(was.entries, shown.entry_id)
    and identical(
      (now.rigs, now.founders, now.suspensions),
      (was.rigs, was.founders, was.suspensions),
    )
    and impact.is_recorded_as(shown.impact.shifts, was, now)
    and saved_log.came_true(shown.impact, was, now, entry.work.rig_id)
}

export mutation strike(
  head: Staff,
  edit db: State,
  edit tx: Tx,
  seen: Seen<StrikePreview>,
  reason: Reason,
) {
  claim if succeeds { does_as_shown(seen.value, old db, db, is_struck: true) }

  user = User.of_staff(head)
  entry = access.entry_to(:strike, db, user, seen.value.entry_id)
  flip(user, edit db, edit tx, entry, seen, reason)
}

export mutation reinstate(
  head: Staff,
  edit db: State,
  edit tx: Tx,
  seen: Seen<StrikePreview>,
  reason: Reason,
) {
  claim if succeeds { does_as_shown(seen.value, old db, db, is_struck: false) }

  user = User.of_staff(head)
  entry = access.entry_to(:reinstate, db, user, seen.value.entry_id)
  work = entry.work
  would_stand = Entry { ..entry, is_struck: false }.is_standing()
  if would_stand and db.minutes_on(work.trainee_id, work.day) + work.minutes > minutes_in_a_day {
    fail calls.invalid("With their other entries, that would be over 24 hours in one day.")
  }

  flip(user, edit db, edit tx, entry, seen, reason)
}

// Strikes the entry or reinstates it, if that still does what the lab head was shown.
fn flip(
  user: User,
  edit db: State,
  edit tx: Tx,
  entry: Entry,
  seen: Seen<StrikePreview>,
  reason: Reason,
) {
  proved require db.entries.row(seen.value.entry_id) == entry
  claim if succeeds {
    does_as_shown(seen.value, old db, db, is_struck: not entry.is_struck)
  }

  (id, is_struck) = (seen.value.entry_id, not entry.is_struck)
  before = access.ledger(db, user, entry.work.rig_id)
  after = before.with_strike(id, is_struck)
  seen.check_unchanged(
    describe(db, id, round_of(db, user, id), entry, before, after),
    message: impact.changed_meanwhile,
  )

  step = if is_struck { Step.struck } else { Step.reinstated }
  entries.save(edit db, edit tx, id, Entry { ..entry, is_struck }, step, reason)

  // The whole lab reads the corrections, and mustn't learn there of an entry that was never signed.
  if entry.status is :signed {
    _ = impact.record(
      edit db,
      edit tx,
      if is_struck { :struck(id) } else { :reinstated(id) },
      before,
      after,
    )
  }

  proof saved_log.a_strike_is_saved(before, after, old db, db, entry.work.rig_id, id, is_struck)
  proof saved_log.one_reader_is_enough(
    seen.value.impact,
    old db,
    db,
    entry.work.rig_id,
    before,
    after,
  )
}

fn round_of(db: State, user: User, id: Str) -> Int {
  access.history(db, user, id).count(event => event.step is :struck | :reinstated)
}

fn describe(
  db: State,
  id: Str,
  round: Int,
  entry: Entry,
  before: Ledger,
  after: Ledger,
) -> StrikePreview {
  proved require before.lines_up_with(after)
  claim result.entry_id == id and (result.verdict is :struck) == entry.is_struck
  claim impact.lists_shifts(result.impact.shifts, before, after)
  claim impact.lists_flips(result.impact.flipped, before, after)
  claim impact.are_shown_as(before.shifts_to(after), result.impact.shifts)

  StrikePreview {
    entry_id: id,
    round,
    verdict: before.verdict(entry),
    impact: impact.between(db, before, after),
  }
}
