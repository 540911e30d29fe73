// Who may see and do what. Queries and mutations get their rows from these functions, and don't
// test the user themselves.
import calls
import time
import server/backend { User }
import server/private_rows { Private }
import ./ledger { Ledger, Line, RigLog }
import ./records { Correction, Entry, Event, Reason, Renaming, Status, Suspension }
import ./roles { Role }
import ./saved_log
import ./state { State }

pub fn is_lab_head(user: User) -> Bool { user.role >= Role.lab_head.rank() }

// ## Rigs

// Every member sees every rig. Those in use come first, each group by name.
pub fn ledgers(db: State, user: User) -> List<Ledger> {
  in_order =
    db.rigs.all().to_list().sorted_by(((_, rig)) => (rig.is_retired, rig.name.lower_ascii()))
  in_order.map(((id, _)) => ledger(db, user, id))
}

// Who may see an entry, apart from the code that decides it.
pub spec fn is_open_to(user: User, saved: Entry) -> Bool {
  saved.status is :signed
    or user.id == saved.work.trainee_id
    or user.id == saved.work.supervisor_id
    or user.role >= Role.lab_head.rank()
}

// These are all the entries of the rig that `user` may see, and they may see each one.
pub spec fn are_open_lines(lines: [Line], db: State, user: User, rig_id: Str) -> Bool {
  misses_none = every id: Text {
    if db.entries.row(id) is some(saved)
        and saved.work.rig_id == rig_id
        and is_open_to(user, saved) {
      any line in lines { line.id == id }
    }
  }

  misses_none and every line in lines { is_open_to(user, line.entry) }
}

// The rig's log, without the entries that this user may not see. None of those is signed, so
// everyone gets the same qualifications.
pub fn ledger(db: State, user: User, rig_id: Str) -> Ledger {
  claim succeeds == (db.rigs.row(rig_id) is not none)
  claim if succeeds { saved_log.is_saved(result, db, rig_id) }
  claim if succeeds { are_open_lines(result.log.lines, db, user, rig_id) }

  rig = db.rigs.get(rig_id) else fail calls.not_found("There's no such rig.")
  Ledger(RigLog {
    rig_id,
    rig,
    founders: founders_of(db, rig_id),
    suspensions: suspensions_of(db, rig_id),
    lines: lines_of(db, user, rig_id),
  })
}

fn founders_of(db: State, rig_id: Str) -> Map<Text, time.Date> {
  claim saved_log.are_its_founders(result, db, rig_id)

  rows = db.founders.all().under(rig_id).to_list()
  prove every row in rows { row.0.0 == rig_id and db.founders.row(row.0) == row.1 }
  prove every person: Text {
    if db.founders.row((rig_id, person)) is not none {
      any row in rows { row.0.1 == person }
    }
  }

  Map.of(rows, ((key, since)) => (key.1, since))
}

fn suspensions_of(db: State, rig_id: Str) -> Map<Text, Suspension> {
  claim saved_log.are_its_suspensions(result, db, rig_id)

  rows = db.suspensions.all().under(rig_id).to_list()
  prove every row in rows { row.0.0 == rig_id and db.suspensions.row(row.0) == row.1 }
  prove every id: Text {
    if db.suspensions.row((rig_id, id)) is not none {
      any row in rows { row.0.1 == id }
    }
  }

  Map.of(rows, ((key, suspension)) => (key.1, suspension))
}

fn lines_of(db: State, user: User, rig_id: Str) -> List<Line> {
  claim saved_log.are_its_lines(result, db, rig_id)
  claim are_open_lines(result, db, user, rig_id)
  claim result.all_distinct(line => line.id)

  rows = db.entries.all_with_key(it => it.rig, rig_id).to_list()
  prove every row in rows {
    db.entries.row(row.0) == row.1 and row.1.work.rig_id == rig_id
  }

  prove every id: Text {
    if db.entries.row(id) is some(saved) and saved.work.rig_id == rig_id {
      any row in rows { row.0 == id }
    }
  }

  rows.filter(row => may_see(user, row.1)).map(((id, saved)) => Line { id, entry: saved })
}

// With their ids, newest first. They only mention signed entries, so every member sees them all.
pub fn corrections(db: State, _user: User, rig_id: Str) -> List<(Text, Correction)> {
  db.corrections.all().under(rig_id).reversed().to_list().map(((key, saved)) => (key.1, saved))
}

// Why the ruling with this key was made. It's none for anyone but the person whom it suspended and
// a lab head. No other function may look inside a reason (see main.stet).
pub fn reason(db: State, user: User, key: (Text, Text)) -> Reason? {
  claim (result is not none)
    == (db.reasons.row(key) is some(saved)
      and (user.id == saved.owner or user.role >= Role.lab_head.rank()))
  claim if result is some(text) {
    db.reasons.row(key) is some(saved) and saved == Private(saved.owner, text)
  }

  stored = try db.reasons.get(key)
  if user.id != stored.owner and not is_lab_head(user) { return none }
  copy stored.read(private_rows.read_as(stored.owner))
}

// ## Seeing an entry

pub fn sees_all_entries_of(user: User, trainee_id: Str) -> Bool {
  user.id == trainee_id or is_lab_head(user)
}

fn is_concerned(user: User, saved: Entry) -> Bool {
  sees_all_entries_of(user, saved.work.trainee_id) or user.id == saved.work.supervisor_id
}

pub fn may_see(user: User, saved: Entry) -> Bool {
  claim result == is_open_to(user, saved)

  saved.status is :signed or is_concerned(user, saved)
}

pub fn entry(db: State, user: User, id: Str) -> Entry {
  claim succeeds == (db.entries.row(id) is some(found) and is_open_to(user, found))
  claim if succeeds { db.entries.row(id) == result }

  if db.entries.get(id) is some(saved) and may_see(user, saved) { return saved }
  fail calls.not_found("There's no such entry.")
}

pub spec fn waits_for(user: User, row: Entry?) -> Bool {
  row is some(entry)
    and entry.work.supervisor_id == user.id
    and entry.status is :waiting
    and not entry.is_struck
}

// The ids of the entries that wait for this user's signature, in the order they were handed in.
pub fn ids_to_sign(db: State, user: User) -> List<Text> {
  // The access test can't judge this, since anyone in the lab may add to anyone's queue.
  claim every id: Text { result.has(id) == waits_for(user, db.entries.row(id)) }

  rows = db.entries.all_with_key(it => it.supervisor, user.id).to_list()
  rows.filter(row => refusal(user, row.1, :sign) is none).map(row => row.0)
}

// A replacement may name another supervisor, so not everyone who sees one entry sees the other.
pub fn predecessor_id(db: State, user: User, saved: Entry) -> Text? {
  id = try saved.corrects_id
  if may_see(user, try db.entries.get(id)) { id } else { none }
}

pub fn successor_id(db: State, user: User, id: Str) -> Text? {
  saved = entry(db, user, id)
  if saved.status is not :corrected { return none }  // This spares a queue a search for each entry.
  theirs = db.entries.all_with_key(it => it.trainee, saved.work.trainee_id).to_list()
  theirs.first_where(row => row.1.corrects_id == id and may_see(user, row.1))?.0
}

// Oldest first. It's empty for a member whom the entry doesn't concern. No other function may look
// inside the history for a caller (see main.stet).
pub fn history(db: State, user: User, id: Str) -> List<Event> {
  claim if succeeds and result.size > 0 {
    db.entries.row(id) is some(found)
      and (user.id == found.work.trainee_id
        or user.id == found.work.supervisor_id
        or user.role >= Role.lab_head.rank())
  }

  // Those whom it concerns are shown every line. The rules give each line to the entry's trainee.
  claim if db.entries.row(id) is some(found)
      and (user.id == found.work.trainee_id
        or user.id == found.work.supervisor_id
        or user.role >= Role.lab_head.rank()) {
    succeeds and every key: (Text, Text) {
      if key.0 == id and db.history.row(key) is some(line) and line.owner == found.work.trainee_id {
        any event in result { line == Private(line.owner, event) }
      }
    }
  }

  // Someone who supervised one of a trainee's entries isn't shown the lines of another.
  claim if succeeds {
    every event in result {
      any key: (Text, Text) {
        key.0 == id and db.history.row(key) is some(line) and line == Private(line.owner, event)
      }
    }
  }

  saved = entry(db, user, id)
  if not is_concerned(user, saved) { return [] }
  reader = private_rows.read_as(saved.work.trainee_id)
  rows = db.history.all().under(id).to_list()
  prove every row in rows {
    row.0.0 == id and identical(db.history.row(row.0), some(row.1))
  }

  prove every row in rows {
    if row.1.read(reader) is some(event) { row.1 == Private<Event>.new(row.1.owner, copy event) }
  }

  rows.filter_map(((_, stored)) => copy stored.read(reader))
}

// ## Renamings

// With their keys. They hold only names, so every member sees them all.
pub fn renamings(db: State, _user: User) -> List<((Text, Text), Renaming)> {
  db.renamings.all().to_list()
}

// Those of an entry's two people since it was handed in. Ids tell which came first, since a later
// one sorts after an earlier one even if the clock has gone back.
pub fn renamings_since(db: State, user: User, entry_id: Str) -> List<((Text, Text), Renaming)> {
  work = entry(db, user, entry_id).work
  theirs = renamings_of(db, work.trainee_id) + renamings_of(db, work.supervisor_id)
  theirs.filter(row => row.0.1 > entry_id)
}

fn renamings_of(db: State, person_id: Str) -> List<((Text, Text), Renaming)> {
  claim every row in result { row.0.0 == person_id and db.renamings.row(row.0) == row.1 }
  claim every key: (Text, Text) {
    if key.0 == person_id and db.renamings.row(key) is not none {
      any row in result { row.0 == key }
    }
  }

  db.renamings.all().under(person_id).to_list()
}

// ## Acting on an entry

pub type EntryAction = sign | give_back | withdraw | correct | strike | reinstate

// Returns the entry if `user` may do `action` to it. Otherwise the page shows why they may not.
pub fn entry_to(action: EntryAction, db: State, user: User, id: Str) -> Entry {
  saved = entry(db, user, id)
  if refusal(user, saved, action) is some(reason) { fail calls.forbidden(reason) }
  saved
}

// The page offers just these.
pub fn allowed(user: User, saved: Entry) -> List<EntryAction> {
  EntryAction.all.filter(action => refusal(user, saved, action) is none)
}

fn refusal(user: User, saved: Entry, action: EntryAction) -> Str? {
  // The rules would hold if every action were refused, so these say just when each is allowed.
  claim if action is :sign | :give_back {
    (result is none)
      == (user.id == saved.work.supervisor_id and saved.status is :waiting and not saved.is_struck)
  }

  claim if action is :withdraw | :correct {
    (result is none)
      == (user.id == saved.work.trainee_id
        and saved.status is :waiting | :returned
        and not saved.is_struck)
  }

  claim if action is :strike {
    (result is none)
      == (user.role >= Role.lab_head.rank()
        and saved.status is :waiting | :returned | :signed
        and not saved.is_struck)
  }

  claim if action is :reinstate {
    (result is none) == (user.role >= Role.lab_head.rank() and saved.is_struck)
  }

  // Not even the lab head signs their own hours.
  claim if action is :sign and user.id == saved.work.trainee_id { result is not none }

  match action {
    :sign | :give_back if user.id != saved.work.supervisor_id =>
      "Only the supervisor who is named on an entry can sign or return it."
    :withdraw | :correct if user.id != saved.work.trainee_id =>
      "Only the trainee who handed in an entry can take it back."
    :strike | :reinstate if not is_lab_head(user) =>
      "Only the lab head can strike or reinstate an entry."
    else => too_late(action, saved.status, saved.is_struck)
  }
}

// The first row that matches wins.
table too_late(action: EntryAction, status: Status, is_struck: Bool) -> Str? {
  :reinstate          | _          | true  => none
  :reinstate          | _          | false => "That entry isn't struck."
  _                   | _          | true  => "The lab head has struck that entry."
  _                   | :withdrawn | _     => "That entry has been withdrawn."
  _                   | :corrected | _     => "That entry has been replaced by a corrected one."
  :strike             | _          | _     => none
  _                   | :signed    | _     => "That entry has already been signed."
  :sign or :give_back | :returned  | _     => "That entry has already been returned."
  _                   | _          | _     => none
}
