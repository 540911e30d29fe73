// What each rule in `State.rules` means. Each `pub` function says whether a change from `before` to
// `after` keeps its rule. NOTES.md gives its name beside that rule, under the same heading.
import server/private_rows
import server/saved_state { Tx }
import ../share/limits { minutes_in_a_day }
import ./naming
import ./records { Change, Entry, Founding, Ruling, Status, Step, Suspension, Terms }
import ./roles { Role }
import ./state { State }

fn is_lab_head(tx: Tx) -> Bool { tx.role >= Role.lab_head.rank() }

// ## The lab and its rigs

pub fn only_head_sets_up(before: State, after: State, tx: Tx) -> Bool {
  is_unchanged = after.zone == before.zone
    and after.rigs.all_changes(before.rigs, (_, _, _) => false)
    and after.founders.all_changes(before.founders, (_, _, _) => false)
    and after.suspensions.all_changes(before.suspensions, (_, _, _) => false)
    and after.corrections.all_changes(before.corrections, (_, _, _) => false)
  is_unchanged or is_lab_head(tx)
}

pub fn people_and_rigs_stay(before: State, after: State) -> Bool {
  after.names.all_changes(before.names, (_, _, name) => name is not none)
    and after.rigs.all_changes(before.rigs, (_, _, rig) => rig is not none)
}

pub fn days_have_come(before: State, after: State, tx: Tx) -> Bool {
  today = after.today(tx.now)
  after.entries.all_new_values(before.entries, entry => entry.work.day, day => day <= today)
    and after.founders.all_new_values(before.founders, since => since, since => since <= today)
    and after.suspensions.all_new_values(
      before.suspensions,
      it => it.terms.first_day,
      day => day <= today,
    )
}

pub fn required_hours_stay(before: State, after: State) -> Bool {
  after.rigs.all_changes(before.rigs, (id, old_rig, new_rig) => {
    was = old_rig else return true
    new_rig?.required_hours == was.required_hours or not after.has_signed_entries(id)
  })
}

// ## Entries

pub fn entries_start_unsigned(before: State, after: State, tx: Tx) -> Bool {
  after.entries.all_changes(before.entries, (_, old_entry, new_entry) => {
    (none, some(entry)) = (old_entry, new_entry) else return true
    entry.work.trainee_id == tx.user_id and entry.status is :waiting and not entry.is_struck
  })
}

pub fn entries_say_the_same(before: State, after: State) -> Bool {
  after.entries.all_changes(before.entries, (_, old_entry, new_entry) => {
    was = old_entry else return true
    new_entry is some(entry) and entry.work == was.work and entry.corrects_id == was.corrects_id
  })
}

pub fn only_its_people_move_it(before: State, after: State, tx: Tx) -> Bool {
  after.entries.all_changes(before.entries, (_, old_entry, new_entry) => {
    (some(was), some(entry)) = (old_entry, new_entry) else return true
    entry.status == was.status or may_move(tx.user_id, was, entry.status)
  })
}

// No move leaves `signed`, so a signature is never taken back.
fn may_move(user_id: Str, was: Entry, status: Status) -> Bool {
  if was.is_struck { return false }
  match (was.status, status) {
    (:waiting, :signed | :returned) => user_id == was.work.supervisor_id
    (:waiting | :returned, :withdrawn | :corrected) => user_id == was.work.trainee_id
    else => false
  }
}

pub fn only_head_strikes(before: State, after: State, tx: Tx) -> Bool {
  is_lab_head(tx) or after.entries.all_changes(before.entries, (_, old_entry, new_entry) => {
    (old_entry?.is_struck else false) == (new_entry?.is_struck else false)
  })
}

// Otherwise replacing an entry would be a way to add any number of entries to a retired rig.
pub fn replacements_are_one_for_one(before: State, after: State) -> Bool {
  after.entries.all_changes(before.entries, (id, old_entry, new_entry) => {
    entry = new_entry else return true
    if old_entry is not none {
      return not becomes_replaced(before, after, id) or not replaces_none(before, after, id, none)
    }

    earlier_id = entry.corrects_id else return true
    becomes_replaced(before, after, earlier_id)
      and before.entries.get(earlier_id)?.work.trainee_id == entry.work.trainee_id
      and replaces_none(before, after, earlier_id, id)
  })
}

fn becomes_replaced(before: State, after: State, id: Str) -> Bool {
  before.entries.get(id)?.status != :corrected and after.entries.get(id)?.status == :corrected
}

// Whether no entry that the change adds, apart from `except_id`, replaces the one with
// `earlier_id`.
fn replaces_none(before: State, after: State, earlier_id: Str, except_id: Str?) -> Bool {
  after.entries.all_changes(before.entries, (id, old_entry, new_entry) => {
    old_entry is not none or id == except_id or new_entry?.corrects_id != earlier_id
  })
}

pub fn hours_fit_in_the_day(before: State, after: State) -> Bool {
  after.entries.all_new_values(
    before.entries,
    entry => (entry.work, entry.is_standing()),
    ((work, is_standing)) => {
      not is_standing or after.minutes_on(work.trainee_id, work.day) <= minutes_in_a_day
    },
  )
}

// ## Retired rigs

pub fn retirements_are_dated(before: State, after: State, tx: Tx) -> Bool {
  after.rigs.all_changes(before.rigs, (_, old_rig, new_rig) => {
    rig = new_rig else return true
    if not rig.is_retired { return rig.retired_on is none }
    if old_rig is some(was) and was.is_retired { return rig.retired_on == was.retired_on }
    rig.retired_on == after.today(tx.now)
  })
}

// An entry that's already on a retired rig can still be replaced.
pub fn retired_rigs_rest(before: State, after: State) -> Bool {
  after.entries.all_changes(before.entries, (_, old_entry, new_entry) => {
    (none, some(entry)) = (old_entry, new_entry) else return true
    if after.rigs.get(entry.work.rig_id)?.is_retired != true { return true }
    entry.corrects_id is some(id) and before.entries.get(id)?.work.rig_id == entry.work.rig_id
  })
}

// If the day of retirement isn't known, any later day might be after it.
pub fn work_stays_before_retirement(before: State, after: State) -> Bool {
  after.entries.all_changes(before.entries, (_, old_entry, new_entry) => {
    (none, some(entry)) = (old_entry, new_entry) else return true
    rig = after.rigs.get(entry.work.rig_id) else return true
    earlier = before.entries.get(entry.corrects_id else return true) else return true
    moves_forward = entry.work.day > earlier.work.day
    not (rig.is_retired and moves_forward)
      or (rig.retired_on is some(last) and entry.work.day <= last)
  })
}

// ## An entry's history

pub fn history_is_fixed(before: State, after: State) -> Bool {
  after.history.all_old_rows(before.history, _ => false)
}

pub fn steps_are_recorded(before: State, after: State) -> Bool {
  after.entries.all_changes(before.entries, (id, _, _) => {
    after.history.count_under(id) == before.history.count_under(id) + 1
  })
}

// This looks inside the new lines, so only `State.rules` may call it (see main.stet).
pub fn lines_name_the_step(before: State, after: State) -> Bool {
  after.history.all_changes(before.history, ((entry_id, _), _, added) => {
    line = added else return true
    line.read(private_rows.read_as(line.owner)) is some(event)
      and event.step == step_taken(before, after, entry_id)
  })
}

// It's none unless the change takes the entry through exactly one step.
fn step_taken(before: State, after: State, entry_id: Str) -> Step? {
  entry = try after.entries.get(entry_id)
  was = before.entries.get(entry_id) else return :handed_in
  if was.is_struck != entry.is_struck {
    if was.status != entry.status { return none }
    return if entry.is_struck { :struck } else { :reinstated }
  }

  if was.status == entry.status { return none }
  match entry.status {
    :waiting => none
    :signed => :signed
    :returned => :returned
    :withdrawn => :withdrawn
    :corrected => :corrected
  }
}

// This looks inside the new lines too.
pub fn lines_name_the_author(before: State, after: State, tx: Tx) -> Bool {
  after.history.all_changes(before.history, (_, _, added) => {
    line = added else return true
    line.read(private_rows.read_as(line.owner)) is some(event)
      and event.author_id == tx.user_id
      and event.at == tx.now
  })
}

// A line's owner decides who may read it.
pub fn lines_are_the_trainees(before: State, after: State) -> Bool {
  after.history.all_changes(before.history, ((entry_id, _), _, added) => {
    added is none or added?.owner == after.entries.get(entry_id)?.work.trainee_id
  })
}

// ## A lab head's corrections

pub fn corrections_are_fixed(before: State, after: State) -> Bool {
  after.corrections.all_old_rows(before.corrections, _ => false)
}

pub fn strikes_are_listed(before: State, after: State) -> Bool {
  after.entries.all_changes(before.entries, (id, old_entry, new_entry) => {
    (some(was), some(entry)) = (old_entry, new_entry) else return true
    if entry.status is not :signed or entry.is_struck == was.is_struck { return true }
    change = if entry.is_struck { Change.struck(id) } else { Change.reinstated(id) }
    is_listed(before, after, entry.work.rig_id, change)
  })
}

pub fn foundings_are_listed(before: State, after: State) -> Bool {
  after.founders.all_changes(before.founders, ((rig_id, person_id), was, becomes) => {
    is_listed(before, after, rig_id, :founding(Founding { person_id, was, becomes }))
  })
}

pub fn rulings_are_listed(before: State, after: State) -> Bool {
  after.suspensions.all_changes(before.suspensions, ((rig_id, suspension_id), was, becomes) => {
    person_id = was?.person_id else becomes?.person_id else return true
    ruling = Ruling { suspension_id, person_id, was: was?.terms, becomes: becomes?.terms }
    is_listed(before, after, rig_id, :ruling(ruling))
  })
}

fn is_listed(before: State, after: State, rig_id: Str, change: Change) -> Bool {
  not after.corrections.all_changes(before.corrections, (key, _, added) => {
    key.0 != rig_id or added?.change != change
  })
}

// A copy on another rig, or in a later change, is untrue, which the next rule catches.
pub fn corrections_are_listed_once(before: State, after: State) -> Bool {
  after.corrections.all_changes(before.corrections, (key, _, added) => {
    correction = added else return true
    after.corrections.all_changes(before.corrections, (other_key, _, other) => {
      other_key == key or other_key.0 != key.0 or other?.change != correction.change
    })
  })
}

pub fn corrections_are_true(before: State, after: State, tx: Tx) -> Bool {
  after.corrections.all_changes(before.corrections, ((rig_id, _), _, added) => {
    correction = added else return true
    correction.author_id == tx.user_id
      and correction.at == tx.now
      and was_made(before, after, rig_id, correction.change)
  })
}

// The whole lab reads the corrections, so one mustn't mention an entry that was never signed.
fn was_made(before: State, after: State, rig_id: Str, change: Change) -> Bool {
  match change {
    :struck(id) => is_signed_on(after, rig_id, id) and step_taken(before, after, id) == :struck
    :reinstated(id) =>
      is_signed_on(after, rig_id, id) and step_taken(before, after, id) == :reinstated
    :founding(Founding { person_id, was, becomes }) => was != becomes
      and was == before.founders.get((rig_id, person_id))
      and becomes == after.founders.get((rig_id, person_id))
    :ruling(Ruling { suspension_id, person_id, was, becomes }) => was != becomes
      and is_suspension_of(before.suspensions.get((rig_id, suspension_id)), person_id, was)
      and is_suspension_of(after.suspensions.get((rig_id, suspension_id)), person_id, becomes)
  }
}

// A ruling names one person, so it can't move a suspension to another.
fn is_suspension_of(row: Suspension?, person_id: Str, terms: Terms?) -> Bool {
  row?.terms == terms and (row is none or row?.person_id == person_id)
}

fn is_signed_on(db: State, rig_id: Str, entry_id: Str) -> Bool {
  db.entries.get(entry_id) is some(entry)
    and entry.work.rig_id == rig_id
    and entry.status is :signed
}

pub fn reasons_are_fixed(before: State, after: State) -> Bool {
  after.reasons.all_old_rows(before.reasons, _ => false)
}

// A reason's owner decides who may read it. One is only saved along with its ruling.
pub fn rulings_have_reasons(before: State, after: State) -> Bool {
  none_lacks_one = after.corrections.all_changes(before.corrections, (key, _, added) => {
    some(:ruling(ruling)) = added?.change else return true
    after.reasons.get(key)?.owner == ruling.person_id
  })

  none_lacks_one and after.reasons.all_changes(before.reasons, (key, _, _) => {
    not before.corrections.has(key) and after.corrections.get(key)?.change is some(:ruling(_))
  })
}

// ## Names

pub fn only_head_names(before: State, after: State, tx: Tx) -> Bool {
  // A new account may come with its name, as the first lab head's does.
  is_lab_head(tx) or after.names.all_changes(before.names, (id, old_name, _) => {
    id == tx.user_id and old_name is none
  })
}

pub fn renamings_are_fixed(before: State, after: State) -> Bool {
  after.renamings.all_old_rows(before.renamings, _ => false)
}

// A first name isn't a change.
pub fn renamings_are_recorded(before: State, after: State) -> Bool {
  after.names.all_changes(before.names, (id, old_name, new_name) => {
    if old_name is none or new_name is none { return true }
    after.renamings.count_under(id) == before.renamings.count_under(id) + 1
  })
}

pub fn renamings_are_true(before: State, after: State, tx: Tx) -> Bool {
  after.renamings.all_changes(before.renamings, ((person_id, _), _, added) => {
    renaming = added else return true
    renaming.was != renaming.becomes
      and renaming.was == before.names.get(person_id)
      and renaming.becomes == after.names.get(person_id)
      and renaming.author_id == tx.user_id
      and renaming.at == tx.now
  })
}

pub fn new_names_are_readable(before: State, after: State) -> Bool {
  after.names.all_new_values(before.names, name => name, name => naming.fault(name) is none)
    and after.rigs.all_new_values(before.rigs, rig => rig.name, name => naming.fault(name) is none)
}

// This takes in everyone whom the log can mention, whether or not they still have an account.
pub fn new_names_are_distinct(before: State, after: State) -> Bool {
  people_differ = after.names.all_new_values(
    before.names,
    name => name,
    name => {
      after.names.all().values().count(other => naming.key(other) == naming.key(name)) == 1
    },
  )

  people_differ
    and after.rigs.all_new_values(
      before.rigs,
      rig => rig.name,
      name => {
        after.rigs.all().values().count(other => naming.key(other.name) == naming.key(name)) == 1
      },
    )
}

// ## Invitations

// Only someone whom an earlier release invited may have no sender.
pub fn invitations_have_senders(before: State, after: State, tx: Tx) -> Bool {
  tx.members.list().items.all(member => {
    if not member.invited { return true }
    sender_id = after.senders.get(member.id)
      else return before.names.has(member.id) and not before.senders.has(member.id)
    tx.members.get(sender_id) is some(sender)
      and sender.role >= Role.lab_head.rank()
      and not sender.disabled
  })
}
