// An entry's life, from being handed in to being signed. What an entry says never changes, so its
// id is all that a decision needs: a screen that's behind can't sign hours that it didn't show.
import calls
import time
import zone
import server/backend { Tx, User }
import server/private_rows { Private }
import ../share/limits { minutes_in_a_day }
import ./access
import ./records { Entry, Event, Minutes, Reason, Remark, Step, Work }
import ./state { State }

// What a trainee fills in.
pub data Hours { rig_id: Text, day: time.Date, minutes: Minutes, supervisor_id: Text, note: Remark }

// The rules would hold if every call were refused, or saved other hours than it was sent. So these
// mutations claim what they save, and all but `correct` claim just when they're accepted, and that
// they touch no other entry.
export mutation hand_in(user: User, edit db: State, edit tx: Tx, hours: Hours) -> Text {
  claim succeeds
    == (old db.rigs.row(hours.rig_id)?.is_retired == false
      and are_possible(hours, user, old db, old tx))
  claim if succeeds { is_saved_as(db.entries.row(result), hours, user, none) }
  claim if succeeds { db.entries.differs_only_at(old db.entries, result) }

  check_rig_takes_hours(db, hours.rig_id)
  add(user, edit db, edit tx, hours, none)
}

// Hands in `hours` as the replacement of an entry that hasn't been signed. It's named for the
// page's button, and has nothing to do with a lab head's corrections.
export mutation correct(user: User, edit db: State, edit tx: Tx, id: Text, hours: Hours) -> Text {
  claim if succeeds { is_saved_as(db.entries.row(result), hours, user, id) }

  earlier = access.entry_to(:correct, db, user, id)
  check_may_move(db, earlier.work, hours)
  save(edit db, edit tx, id, Entry { ..earlier, status: :corrected }, :corrected, "")
  add(user, edit db, edit tx, hours, id)
}

export mutation withdraw(user: User, edit db: State, edit tx: Tx, id: Text) {
  claim succeeds
    == (old db.entries.row(id) is some(was)
      and was.work.trainee_id == user.id
      and was.status is :waiting | :returned
      and not was.is_struck)
  claim if succeeds { db.entries.row(id)?.status == :withdrawn }
  claim db.entries.differs_only_at(old db.entries, id)

  entry = access.entry_to(:withdraw, db, user, id)
  save(edit db, edit tx, id, Entry { ..entry, status: :withdrawn }, :withdrawn, "")
}

export mutation sign(user: User, edit db: State, edit tx: Tx, id: Text) {
  claim succeeds == access.waits_for(user, old db.entries.row(id))
  claim if succeeds { db.entries.row(id)?.status == :signed }
  claim db.entries.differs_only_at(old db.entries, id)

  entry = access.entry_to(:sign, db, user, id)
  save(edit db, edit tx, id, Entry { ..entry, status: :signed }, :signed, "")
}

export mutation give_back(user: User, edit db: State, edit tx: Tx, id: Text, reason: Reason) {
  claim succeeds == access.waits_for(user, old db.entries.row(id))
  claim if succeeds { db.entries.row(id)?.status == :returned }
  claim db.entries.differs_only_at(old db.entries, id)

  entry = access.entry_to(:give_back, db, user, id)
  save(edit db, edit tx, id, Entry { ..entry, status: :returned }, :returned, reason)
}

spec fn are_possible(hours: Hours, user: User, db: State, tx: Tx) -> Bool {
  hours.supervisor_id != user.id
    and tx.members.get(hours.supervisor_id)?.disabled == false
    and hours.day <= db.today(tx.now)
    and db.minutes_on(user.id, hours.day) + hours.minutes <= 24 * 60
}

spec fn is_saved_as(row: Entry?, hours: Hours, user: User, corrects_id: Text?) -> Bool {
  row is some(Entry { work, .. })
    and row?.corrects_id == corrects_id
    and (work.trainee_id, work.supervisor_id) == (user.id, hours.supervisor_id)
    and (work.rig_id, work.day, work.minutes) == (hours.rig_id, hours.day, hours.minutes)
}

fn add(user: User, edit db: State, edit tx: Tx, hours: Hours, corrects_id: Text?) -> Text {
  Hours { rig_id, day, minutes, supervisor_id, note } = hours
  if supervisor_id == user.id {
    fail calls.invalid("You can't supervise yourself.", field: "supervisor_id")
  }

  if tx.members.get(supervisor_id)?.disabled != false {
    fail calls.invalid(
      "That person isn't in the lab any more, so they couldn't sign.",
      field: "supervisor_id",
    )
  }

  if day > db.today(tx.now) {
    fail calls.invalid("That day hasn't come yet.", field: "day")
  }

  if db.minutes_on(user.id, day) + minutes > minutes_in_a_day {
    fail calls.invalid(
      "With your other entries, that would be over 24 hours in one day.",
      field: "minutes",
    )
  }

  id = tx.new_id()
  if db.entries.has(id) { panic("a new id is never in use") }
  work = Work { rig_id, trainee_id: user.id, supervisor_id, day, minutes }
  save(edit db, edit tx, id, Entry { work, corrects_id }, :handed_in, note)
  id
}

fn check_rig_takes_hours(db: State, rig_id: Str) {
  rig = db.rigs.get(rig_id) else fail calls.invalid("Choose a rig.", field: "rig_id")
  if rig.is_retired {
    fail calls.invalid("That rig has been retired, and takes no new hours.", field: "rig_id")
  }
}

// On its own retired rig, work moves later only as far as the day of retirement, if that's known.
fn check_may_move(db: State, work: Work, hours: Hours) {
  claim succeeds
    == (db.rigs.row(hours.rig_id) is some(target)
      and (not target.is_retired
        or (hours.rig_id == work.rig_id
          and (hours.day <= work.day or (target.retired_on is some(last) and hours.day <= last)))))

  if hours.rig_id != work.rig_id { return check_rig_takes_hours(db, hours.rig_id) }
  rig = db.rigs.get(work.rig_id) else panic("an entry's rig exists")
  last_day = max(work.day, rig.retired_on else work.day)
  if rig.is_retired and hours.day > last_day {
    in_words = zone.format("%B %-d, %Y", last_day.start_of_day())
    fail calls.invalid(
      "That rig has been retired, so the last day allowed for this entry is {in_words}.",
      field: "day",
    )
  }
}

// Saves an entry, along with the step that made it so.
pub fn save(edit db: State, edit tx: Tx, id: Str, entry: Entry, step: Step, remark: Remark) {
  // The proofs of the rules about the history need these, where a mutation does more than one save.
  claim tx.user_id == old tx.user_id and tx.now == old tx.now
  claim db.entries.row(id) == entry and db.entries.differs_only_at(old db.entries, id)
  claim every key: (Text, Text) {
    identical(db.history.row(key), (old db).history.row(key))
      or (key.0 == id
        and db.history.row(key) is some(line)
        and line.owner == entry.work.trainee_id
        and line.read(private_rows.read_as(line.owner)) is some(told)
        and (told.step, told.author_id, told.at, told.remark) == (step, tx.user_id, tx.now, remark))
  }

  event = Event { step, author_id: tx.user_id, at: tx.now, remark }
  db.history.insert((id, tx.new_id()), Private(entry.work.trainee_id, event))
  db.entries.put(id, entry)
}
