// The server's tables, and the rules that every change to them has to follow. Rows are held in
// memory, and each change is synced to a log on disk before the reply is sent.
part proofs/day_totals

import time
import server/members
import server/private_rows { Private }
import server/saved_state
import server/store
import ./lab_time { LabZone }
import ./proofs/sums
import ./records { Correction, Entry, Event, Reason, Renaming, Rig, Suspension, UserName }
import ./roles { Role }
import ./rules

pub type State {
  pub zone: LabZone = :eastern,

  // By user id. Show these to others, and not email addresses.
  pub names: store.Table<Text, UserName> = store.Table(),

  // The id of the lab head who last invited each person, by theirs. An earlier release kept none.
  pub senders: store.Table<Text, Text> = store.Table(),

  // By the person's id and the renaming's. That's from `tx.new_id`, so it sorts after those of the
  // entries that were already handed in.
  pub renamings: store.Table<(Text, Text), Renaming> = store.Table(),
  pub rigs: store.Table<Text, Rig> = store.Table(),  // by id

  // The day from which each founding operator is qualified, by the rig's id and theirs.
  pub founders: store.Table<(Text, Text), time.Date> = store.Table(),
  pub entries: store.Table<Text, Entry, store.InMemory, EntryIndexes> = store.Table(),  // by id

  // By the entry's id and the event's. Each belongs to the entry's trainee, since it may say what
  // they did wrong.
  pub history: store.Table<(Text, Text), Private<Event>> = store.Table(),

  // What lab heads have struck, reinstated, founded or ruled. It's by the rig's id and the
  // correction's, which puts each rig's in the order they were made.
  pub corrections: store.Table<(Text, Text), Correction> = store.Table(),

  // By the rig's id and the suspension's. One that's cancelled is left only in the corrections.
  pub suspensions: store.Table<(Text, Text), Suspension> = store.Table(),

  // Why each ruling on a suspension was made, by its correction's key. Each belongs to the person
  // who was suspended.
  pub reasons: store.Table<(Text, Text), Private<Reason>> = store.Table(),
}

pub data EntryIndexes {
  rig: store.Index<Text>,
  trainee: store.Index<Text>,
  supervisor: store.Index<Text>,
  day: store.Index<(Text, time.Date)>,  // with the trainee first
}

pub EntryIndexes is store.Indexes<Text, Entry> {
  fn add_keys(edit self, _id: Text, entry: Entry) {
    @rig.add(entry.work.rig_id)
    @trainee.add(entry.work.trainee_id)
    @supervisor.add(entry.work.supervisor_id)
    @day.add((entry.work.trainee_id, entry.work.day))
  }
}

pub State is store.Tables

pub const database = saved_state.Database<State>.new()

// Users sign in with an email address that they've shown is theirs. Their session is in a cookie.
pub const store_options: saved_state.Options = saved_state.Options {
  members: members.Options {
    token_transport: :cookie,
    names: :confirmed_emails,
    top_role: Role.lab_head.rank(),  // so that a lab head who leaves can be removed by another
  },
}

pub State is saved_state.Stored {
  keeps_members = true
  keeps_jobs = true
  staff_role = Role.lab_head.rank()  // An export that takes `Staff` is the lab head's.

  // This runs after every change, whichever mutation made it. If a rule is broken, nothing is
  // saved. The rules have the same headings, order and names here, in rules.stet, which says what
  // each means, and in NOTES.md.
  //
  // A `guard_rule` is only checked, and a `keeps_rule` is proved of every mutation too. The proof
  // needs this shape. Each result has a name, since a `proved require` never runs and so can't make
  // the call. And they're all in one function, since in a helper they'd have to hold of any two
  // states, and not just of those that a mutation leaves.
  fn rules(before: State, after: State, edit tx: saved_state.Tx) {
    // A new table won't compile until it's listed here, as a reminder to give it rules.
    State {
      zone: _,
      names: _,
      senders: _,
      renamings: _,
      rigs: _,
      founders: _,
      entries: _,
      history: _,
      corrections: _,
      suspensions: _,
      reasons: _,
    } = after

    // ## The lab and its rigs

    only_head_sets_up = tx.keeps_rule(
      "only the lab head changes the rigs, the founders, the suspensions, the corrections or the zone",
      rules.only_head_sets_up(before, after, tx),
    )
    proved require only_head_sets_up

    people_and_rigs_stay =
      tx.keeps_rule("no person or rig is removed", rules.people_and_rigs_stay(before, after))
    proved require people_and_rigs_stay

    days_have_come = tx.keeps_rule(
      "no entry, founder or suspension is given a day that hasn't come",
      rules.days_have_come(before, after, tx),
    )
    proved require days_have_come

    required_hours_stay = tx.keeps_rule(
      "a rig's required hours are fixed once an entry on it has been signed",
      rules.required_hours_stay(before, after),
    )
    proved require required_hours_stay

    // ## Entries

    entries_start_unsigned = tx.keeps_rule(
      "people hand in only their own hours, unsigned",
      rules.entries_start_unsigned(before, after, tx),
    )
    proved require entries_start_unsigned

    entries_say_the_same = tx.keeps_rule(
      "an entry is never reworded or deleted",
      rules.entries_say_the_same(before, after),
    )
    proved require entries_say_the_same

    only_its_people_move_it = tx.keeps_rule(
      "only its supervisor signs or returns an entry, and only its trainee takes it back",
      rules.only_its_people_move_it(before, after, tx),
    )
    proved require only_its_people_move_it

    only_head_strikes = tx.keeps_rule(
      "only the lab head strikes or reinstates an entry",
      rules.only_head_strikes(before, after, tx),
    )
    proved require only_head_strikes

    replacements_are_one_for_one = tx.keeps_rule(
      "a replaced entry has just one replacement, of the same trainee's",
      rules.replacements_are_one_for_one(before, after),
    )
    proved require replacements_are_one_for_one

    hours_fit_in_the_day = tx.keeps_rule(
      "nobody has more than 24 hours on one day",
      rules.hours_fit_in_the_day(before, after),
    )
    proved require hours_fit_in_the_day

    // ## Retired rigs

    retirements_are_dated = tx.keeps_rule(
      "a retired rig keeps the day that it was retired, and no other rig has one",
      rules.retirements_are_dated(before, after, tx),
    )
    proved require retirements_are_dated

    retired_rigs_rest =
      tx.keeps_rule("a retired rig takes no new hours", rules.retired_rigs_rest(before, after))
    proved require retired_rigs_rest

    work_stays_before_retirement = tx.keeps_rule(
      "no replacement on a retired rig moves work forward to a day after its retirement",
      rules.work_stays_before_retirement(before, after),
    )
    proved require work_stays_before_retirement

    // ## An entry's history

    history_is_fixed =
      tx.keeps_rule("an entry's history is never changed", rules.history_is_fixed(before, after))
    proved require history_is_fixed

    steps_are_recorded = tx.keeps_rule(
      "every step in an entry's life is recorded, once",
      rules.steps_are_recorded(before, after),
    )
    proved require steps_are_recorded

    lines_name_the_step = tx.keeps_rule(
      "a line of history names the step that was taken",
      rules.lines_name_the_step(before, after),
    )
    proved require lines_name_the_step

    lines_name_the_author = tx.keeps_rule(
      "a line of history says who acted, and when",
      rules.lines_name_the_author(before, after, tx),
    )
    proved require lines_name_the_author

    lines_are_the_trainees = tx.keeps_rule(
      "a line of history belongs to its entry's trainee",
      rules.lines_are_the_trainees(before, after),
    )
    proved require lines_are_the_trainees

    // ## A lab head's corrections

    corrections_are_fixed = tx.keeps_rule(
      "a lab head's correction is never changed or removed",
      rules.corrections_are_fixed(before, after),
    )
    proved require corrections_are_fixed

    strikes_are_listed = tx.keeps_rule(
      "a correction is listed for each signed entry that's struck or reinstated",
      rules.strikes_are_listed(before, after),
    )
    proved require strikes_are_listed

    foundings_are_listed = tx.keeps_rule(
      "a correction is listed for each founder who is named, moved or taken off",
      rules.foundings_are_listed(before, after),
    )
    proved require foundings_are_listed

    rulings_are_listed = tx.keeps_rule(
      "a correction is listed for each suspension that's made, changed or cancelled",
      rules.rulings_are_listed(before, after),
    )
    proved require rulings_are_listed

    corrections_are_listed_once = tx.keeps_rule(
      "a lab head's correction is never listed twice",
      rules.corrections_are_listed_once(before, after),
    )
    proved require corrections_are_listed_once

    corrections_are_true = tx.keeps_rule(
      "a lab head's correction says what was done, by whom and when",
      rules.corrections_are_true(before, after, tx),
    )
    proved require corrections_are_true

    reasons_are_fixed = tx.keeps_rule(
      "a ruling's reason is never changed or removed",
      rules.reasons_are_fixed(before, after),
    )
    proved require reasons_are_fixed

    rulings_have_reasons = tx.keeps_rule(
      "each ruling on a suspension has a reason, which belongs to its person",
      rules.rulings_have_reasons(before, after),
    )
    proved require rulings_have_reasons

    // ## Names

    only_head_names =
      tx.keeps_rule("only the lab head sets a name", rules.only_head_names(before, after, tx))
    proved require only_head_names

    renamings_are_fixed = tx.keeps_rule(
      "a renaming is never changed or removed",
      rules.renamings_are_fixed(before, after),
    )
    proved require renamings_are_fixed

    renamings_are_recorded = tx.keeps_rule(
      "every change to a name is recorded, once",
      rules.renamings_are_recorded(before, after),
    )
    proved require renamings_are_recorded

    renamings_are_true = tx.keeps_rule(
      "a renaming has both names, and says who changed it and when",
      rules.renamings_are_true(before, after, tx),
    )
    proved require renamings_are_true

    tx.guard_rule(
      "no person or rig is given a name that can't be read as it's written",
      rules.new_names_are_readable(before, after),
    )

    tx.guard_rule(
      "no person or rig is given a name that reads like another's",
      rules.new_names_are_distinct(before, after),
    )

    // ## Invitations

    tx.guard_rule(
      "an invitation lasts only while its sender is a lab head who can sign in",
      rules.invitations_have_senders(before, after, tx),
    )
  }

  // These are also tested on the rows that a release starts with.
  fn invariants(before: State, after: State, edit checks: saved_state.Checks) {
    State { names, rigs, founders, entries, suspensions, .. } = after

    entries_are_whole = entries.all_new_values(
      before.entries,
      entry => entry.work,
      work => {
        rigs.has(work.rig_id) and names.has(work.trainee_id) and names.has(work.supervisor_id)
      },
    )
    checks.guard_rule("an entry's rig and people exist", entries_are_whole)

    founders_are_whole = founders.all_changes(before.founders, (key, _, since) => {
      since is none or (rigs.has(key.0) and names.has(key.1))
    })

    checks.guard_rule("a founder and their rig exist", founders_are_whole)

    suspensions_are_whole = suspensions.all_changes(before.suspensions, (key, _, added) => {
      suspension = added else return true
      rigs.has(key.0) and names.has(suspension.person_id)
    })

    checks.guard_rule("a suspension's person and rig exist", suspensions_are_whole)
  }
}

pub fn State.today(self, now: Moment) -> time.Date { @zone.day_at(now) }

// One that's struck is included, since it may be reinstated.
pub fn State.has_signed_entries(self, rig_id: Str) -> Bool {
  // A rule and the mutation that it checks both call this, so neither would notice a slip in it.
  claim result == any id: Text {
    @entries.row(id) is some(entry) and entry.work.rig_id == rig_id and entry.status is :signed
  }

  @entries.all_with_key(it => it.rig, rig_id).values().any(entry => entry.status is :signed)
}

spec fn standing_minutes(entry: Entry, trainee_id: Str, day: time.Date) -> Int {
  is_theirs = entry.work.trainee_id == trainee_id and entry.work.day == day
  stands = entry.status is :waiting | :signed and not entry.is_struck
  if is_theirs and stands { entry.work.minutes } else { 0 }
}

// How much a trainee has standing on one day, on all the rigs together.
pub fn State.minutes_on(self, trainee_id: Str, day: time.Date) -> Int {
  claim result == @entries.sum(entry => standing_minutes(entry, trainee_id, day))

  theirs = @entries.all_with_key(it => it.day, (trainee_id, day)).to_list()
  proof their_rows_are_enough(self, theirs, trainee_id, day)
  theirs.sum(((_, entry)) => if entry.is_standing() { entry.work.minutes } else { 0 })
}
