// Striking out a mistaken entry, and reinstating one that was struck by mistake.
import calls { Seen }
import server/backend { Staff, Tx, User }
import ../share/limits { minutes_in_a_day }
import ./access
import ./entries
import ./impact { Impact }
import ./ledger { Ledger, Verdict }
import ./records { Entry, Reason, Step }
import ./state { State }

// What striking the entry would do, or for one whose verdict is `struck`, reinstating it.
pub data StrikePreview { entry_id: Text, verdict: Verdict, impact: Impact }

// Anyone who can see an entry may ask what rests on it, since that follows from the signed log.
export query preview(user: User, db: State, id: Text) -> StrikePreview {
  entry = access.entry(db, user, id)
  before = access.ledger(db, user, entry.work.rig_id)
  describe(db, id, entry, before, before.with_strike(id, not entry.is_struck))
}

export mutation strike(
  head: Staff,
  edit db: State,
  edit tx: Tx,
  seen: Seen<StrikePreview>,
  reason: Reason,
) {
  user = User.of_staff(head)
  entry = access.entry_to(:strike, db, user, seen.value.entry_id)
  flip(user, edit db, edit tx, entry, seen, reason)
}

export mutation reinstate(
  head: Staff,
  edit db: State,
  edit tx: Tx,
  seen: Seen<StrikePreview>,
  reason: Reason,
) {
  user = User.of_staff(head)
  entry = access.entry_to(:reinstate, db, user, seen.value.entry_id)
  work = entry.work
  would_stand = Entry { ..entry, is_struck: false }.is_standing()
  if would_stand and db.minutes_on(work.trainee_id, work.day) + work.minutes > minutes_in_a_day {
    fail calls.invalid("With their other entries, that would be over 24 hours in one day.")
  }

  flip(user, edit db, edit tx, entry, seen, reason)
}

// Strikes the entry or reinstates it, if that still does what the lab head was shown.
fn flip(
  user: User,
  edit db: State,
  edit tx: Tx,
  entry: Entry,
  seen: Seen<StrikePreview>,
  reason: Reason,
) {
  (id, is_struck) = (seen.value.entry_id, not entry.is_struck)
  before = access.ledger(db, user, entry.work.rig_id)
  after = before.with_strike(id, is_struck)
  seen.check_unchanged(describe(db, id, entry, before, after), message: impact.changed_meanwhile)

  step = if is_struck { Step.struck } else { Step.reinstated }
  entries.save(edit db, edit tx, id, Entry { ..entry, is_struck }, step, reason)

  // The whole lab reads the corrections, and mustn't learn there of an entry that was never signed.
  if entry.status is :signed {
    impact.record(
      edit db,
      edit tx,
      if is_struck { :struck(id) } else { :reinstated(id) },
      before,
      after,
    )
  }
}

fn describe(db: State, id: Str, entry: Entry, before: Ledger, after: Ledger) -> StrikePreview {
  proved require before.lines_up_with(after)

  StrikePreview {
    entry_id: id,
    verdict: before.verdict(entry),
    impact: impact.between(db, before, after),
  }
}
