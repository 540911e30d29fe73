// These tests break each rule on purpose. The mutations never do, so nothing else would notice if a
// rule were weakened or removed. They have the headings of rules.stet.
import time
import server/members
import server/private_rows { Private }
import server/saved_state
import ./lab { february }
import ./records { Correction, Event, Reason, Renaming, Rig, Shift, Span, UserName, Work }
import ./state { database }

const monday = time.Date { year: 2027, month: 3, day: 1 }
const tuesday = time.Date { year: 2027, month: 3, day: 2 }
const balance = Rig { name: "Balance", description: "", required_hours: 10 }

fn retired(retired_on: time.Date?) -> Rig { Rig { ..balance, is_retired: true, retired_on } }

// Bo worked for 20 hours under Ann.
fn bos_entry(status: Status = :waiting, is_struck: Bool = false) -> Entry {
  work = Work { rig_id: "rig", trainee_id: "bo", supervisor_id: "ann", day: monday, minutes: 1_200 }
  Entry { work, status, is_struck }
}

const noon = monday.start_of_day() + 17h

fn line_by(author_id: Str, step: Step, at: Moment = noon, owner: Str = "bo") -> Private<Event> {
  Private(owner, Event { step, author_id, at, remark: "" })
}

fn correction(change: Change, author_id: Str = "head", at: Moment = noon) -> Correction {
  Correction { change, author_id, at, shifts: [] }
}

fn renaming(was: UserName, becomes: UserName, author_id: Str = "head") -> Renaming {
  Renaming { was, becomes, author_id, at: noon }
}

fn founding(person_id: Str, was: time.Date?, becomes: time.Date?) -> Change {
  :founding(Founding { person_id, was, becomes })
}

const open_ended = Terms { first_day: monday, lasting: :further_notice }
const one_day = Terms { first_day: monday, lasting: :through(monday) }

fn ruling(suspension_id: Str, was: Terms?, becomes: Terms?, person_id: Str = "bo") -> Change {
  :ruling(Ruling { suspension_id, person_id, was, becomes })
}

fn reason_of(owner: Str) -> Private<Reason> { Private(owner, Reason("The guard was off.")) }

// Returns the first rule that `user_id` would break by making this edit at noon on Monday, to a lab
// that has the one entry `saved`.
fn broken_by(
  user_id: Str,
  saved: Entry = bos_entry(),
  rig: Rig = balance,
  make_edit: fn(edit State),
) -> Text? {
  var before = State {}
  for name in ["head", "ann", "bo", "cy"] { before.names.insert(name, name) }
  before.renamings.insert(("ann", "first"), renaming("anne", "ann"))
  before.rigs.insert("rig", rig)
  before.rigs.insert("spare", Rig { ..balance, name: "Spare" })
  before.entries.insert("1", saved)
  before.history.insert(("1", "first"), line_by("bo", :handed_in))
  before.corrections.insert(("rig", "first"), correction(founding("cy", none, monday)))
  before.founders.insert(("rig", "cy"), monday)
  before.suspensions.insert(("rig", "bo's"), Suspension { person_id: "bo", terms: open_ended })
  before.corrections.insert(("rig", "ruled"), correction(ruling("bo's", none, open_ended)))
  before.reasons.insert(("rig", "ruled"), reason_of("bo"))

  role = if user_id == "head" { Role.lab_head } else { Role.member }
  var after = copy before
  var tx = saved_state.fake_tx(user_id, noon, role.rank())
  make_edit(edit after)
  saved_state.run_rules(before, after, edit tx)
  tx.broken_rule.map(rule => Text(rule.text()))
}

fn is_allowed(user_id: Str, saved: Entry = bos_entry(), make_edit: fn(edit State)) -> Bool {
  broken_by(user_id, saved: saved, make_edit) is none
}

// Saves an entry with the right line in its history.
fn save(edit db: State, user_id: Str, id: Str, entry: Entry) {
  step = match db.entries.get(id)?.is_struck {
    none => Step.handed_in
    some(false) if entry.is_struck => :struck
    some(true) if not entry.is_struck => :reinstated
    else => Step.from_name(entry.status.name) else :handed_in
  }

  db.entries.put(id, entry)
  db.history.insert((id, "second"), line_by(user_id, step))
}

// Who may save `entry` under `id`. If it's marked `corrected`, it comes with a replacement.
fn who_may_save(id: Str, entry: Entry, saved: Entry = bos_entry()) -> List<Text> {
  everyone: List<Text> = ["head", "ann", "bo", "cy"]
  everyone.filter(user_id => is_allowed(user_id, saved: saved, db => {
    save(edit db, user_id, id, entry)
    if entry.status is :corrected {
      save(edit db, user_id, "next", Entry { work: entry.work, corrects_id: id })
    }
  }))
}

fn name_ann_a_founder(edit db: State, user_id: Str, since: time.Date) {
  db.founders.put(("rig", "ann"), since)
  db.corrections.put(("rig", "next"), correction(founding("ann", none, since), author_id: user_id))
}

// Gives someone a name, and records that if they had one.
fn give_name(edit db: State, user_id: Str, person_id: Str, name: UserName) {
  if db.names.get(person_id) is some(was) {
    db.renamings.insert((person_id, "next"), renaming(was, name, author_id: user_id))
  }

  db.names.put(person_id, name)
}

// ## The lab and its rigs

test "only the lab head changes names, rigs, founders, corrections and the zone" {
  user_id = each("head", "ann")
  is_head = user_id == "head"
  expect is_allowed(user_id, db => give_name(edit db, user_id, "ann", "Ann")) == is_head
  expect is_allowed(user_id, db => db.rigs.put("other", Rig { ..balance, name: "Laser" }))
    == is_head
  expect is_allowed(user_id, db => name_ann_a_founder(edit db, user_id, monday)) == is_head
  expect is_allowed(user_id, db => { db.zone = :pacific }) == is_head
}

test "not even the lab head removes a person, a rig, a correction, an entry or its history" {
  expect broken_by("head", db => db.names.remove("head")) == "no person or rig is removed"
  expect not is_allowed("head", db => db.rigs.remove("rig"))
  expect broken_by("head", db => db.corrections.remove(("rig", "first")))
    == "a lab head's correction is never changed or removed"
  expect broken_by("head", db => db.history.put(("1", "first"), line_by("cy", :handed_in)))
    == "an entry's history is never changed"
  expect not is_allowed("head", db => {
    db.entries.remove("1")
    db.history.insert(("1", "second"), line_by("head", :struck))
  })
}

test "nobody is a founder from a day that hasn't come" {
  expect broken_by("head", db => name_ann_a_founder(edit db, "head", tuesday))
    == "no entry, founder or suspension is given a day that hasn't come"
}

const harder = Rig { ..balance, required_hours: 11 }

test "a rig's required hours are fixed once an entry on it has been signed, struck or not" {
  saved = bos_entry(status: each(Status.all), is_struck: each(false, true))
  expect is_allowed("head", saved: saved, db => db.rigs.put("rig", harder))
    == (saved.status is not :signed)
  expect is_allowed("head", saved: saved, db => db.rigs.put("spare", Rig {
    ..harder,
    name: "Spare",
  }))
}

test "a lab head can't sign a rig's first entry and change its required hours at once" {
  var entry = bos_entry()
  entry.work.supervisor_id = "head"
  broken = broken_by("head", saved: entry, db => {
    save(edit db, "head", "1", Entry { ..entry, status: :signed })
    db.rigs.put("rig", harder)
  })

  expect broken == "a rig's required hours are fixed once an entry on it has been signed"
}

// ## Entries

test "people hand in only their own hours, unsigned" {
  withdrawn = bos_entry(status: :withdrawn)
  expect who_may_save("2", bos_entry(), saved: withdrawn) == ["bo"]
  expect who_may_save("2", bos_entry(status: :signed), saved: withdrawn).is_empty()
}

test "nobody rewords an entry" {
  var entry = bos_entry(status: each(:waiting, :signed))
  entry.work.minutes = 60
  expect who_may_save("1", entry).is_empty()
}

test "only the named supervisor signs or returns, and only the trainee takes back" {
  expect who_may_save("1", bos_entry(status: each(:signed, :returned))) == ["ann"]
  expect who_may_save("1", bos_entry(status: each(:withdrawn, :corrected))) == ["bo"]
  expect who_may_save("1", bos_entry(status: :signed), saved: bos_entry(status: :returned))
    .is_empty()
}

test "a signature is never taken back, and a struck entry isn't signed" {
  unsigned = bos_entry(status: each(:waiting, :returned, :withdrawn, :corrected))
  expect who_may_save("1", unsigned, saved: bos_entry(status: :signed)).is_empty()
  signed = bos_entry(status: :signed, is_struck: true)
  expect who_may_save("1", signed, saved: bos_entry(is_struck: true)).is_empty()
}

test "only the lab head strikes or reinstates an entry, and that's recorded" {
  struck = bos_entry(is_struck: true)
  expect who_may_save("1", struck) == ["head"]
  expect who_may_save("1", bos_entry(), saved: struck) == ["head"]
  expect not is_allowed("head", db => db.entries.put("1", struck))
}

// Whether Bo may mark his entry as `status`, and hand in these others, once his rig is retired.
fn may_replace(status: Status, others: [Entry], saved: Entry = bos_entry()) -> Bool {
  broken = broken_by("bo", saved: saved, rig: retired(monday), db => {
    if status != saved.status { save(edit db, "bo", "1", Entry { ..saved, status }) }
    for i, other in others { save(edit db, "bo", "other {i}", other) }
  })

  broken is none
}

test "a replaced entry has one replacement, and a replacement has one replaced entry" {
  var replacement = Entry { ..bos_entry(), corrects_id: "1" }
  replacement.work.minutes = 60
  expect not may_replace(:corrected, [])
  expect not may_replace(:corrected, [replacement, replacement])
  expect not may_replace(each(:waiting, :withdrawn), [replacement])
  expect not may_replace(:corrected, [replacement], saved: bos_entry(status: :corrected))
}

test "a day that hasn't come has no hours, and no day has more than 24" {
  var entry = bos_entry()
  entry.work.minutes = 240
  expect who_may_save("2", entry) == ["bo"]
  entry.work.minutes = 241
  expect who_may_save("2", entry).is_empty()
  entry.work.day = tuesday
  expect who_may_save("2", entry).is_empty()
}

// ## Retired rigs

test "a rig is retired as of today, and keeps that day until it's brought back" {
  earlier = some(february(10))
  (was, right) = each(
    (balance, retired(monday)),
    (retired(earlier), retired(earlier)),
    (retired(none), retired(none)),
    (retired(earlier), balance),
  )
  saved = Rig { ..right, description: "Edited", retired_on: each(none, earlier, some(monday)) }
  expect (broken_by("head", rig: was, db => db.rigs.put("rig", saved)) is none)
    == (saved.retired_on == right.retired_on)
}

test "a retired rig takes a replacement for one of its entries, and no other hours" {
  var hour = bos_entry()
  hour.work.minutes = 60
  replacement = Entry { ..hour, corrects_id: "1" }
  expect may_replace(:corrected, [replacement])
  expect not may_replace(:waiting, [hour])

  var elsewhere = bos_entry()
  elsewhere.work.rig_id = "spare"
  expect not may_replace(:corrected, [replacement], saved: elsewhere)
}

// The days from February 9 to 13 to which Bo may move his entry for the 10th.
fn days_open_on(rig: Rig) -> List<Int> {
  var saved = bos_entry()
  saved.work.day = february(10)
  [9, 10, 11, 12, 13].filter(day => {
    replacement = Entry { work: Work { ..saved.work, day: february(day) }, corrects_id: "1" }
    broken = broken_by("bo", saved: saved, rig: rig, db => {
      save(edit db, "bo", "1", Entry { ..saved, status: :corrected })
      save(edit db, "bo", "2", replacement)
    })

    broken is none
  })
}

test "work on a retired rig moves forward only as far as a known day of retirement" {
  expect days_open_on(balance) == [9, 10, 11, 12, 13]
  expect days_open_on(retired(february(12))) == [9, 10, 11, 12]
  expect days_open_on(retired(each(none, some(february(8)), some(february(10))))) == [9, 10]
}

// ## An entry's history

// Which rule Ann would break by signing Bo's entry, and adding these lines to its history.
fn broken_by_signing(lines: [Private<Event>]) -> Text? {
  broken_by("ann", db => {
    db.entries.put("1", bos_entry(status: :signed))
    for i, line in lines { db.history.insert(("1", "later {i}"), line) }
  })
}

test "an entry's step adds one line to its history, which says what was done, by whom and when" {
  right = line_by("ann", :signed)
  expect broken_by_signing([right]) is none
  once = "every step in an entry's life is recorded, once"
  expect broken_by_signing([]) == once and broken_by_signing([right, right]) == once

  for step in Step.all.filter(it => it is not :signed) {
    expect broken_by_signing([line_by("ann", step)])
      == "a line of history names the step that was taken"
  }

  for wrong in [line_by("cy", :signed), line_by("ann", :signed, at: noon - 1s)] {
    expect broken_by_signing([wrong]) == "a line of history says who acted, and when"
  }

  expect broken_by_signing([line_by("ann", :signed, owner: "cy")])
    == "a line of history belongs to its entry's trainee"
}

test "no line of history tells of a step that wasn't taken" {
  (entry_id, line) = (each("1", "nothing"), line_by("ann", each(Step.all)))
  expect broken_by("ann", db => db.history.insert((entry_id, "second"), line))
    == "a line of history names the step that was taken"
}

// ## A lab head's corrections

// Which rule the lab head would break by striking or reinstating `saved`, and listing these.
fn broken_by_flipping(saved: Entry, listed: [Correction], rig_id: Str = "rig") -> Text? {
  broken_by("head", saved: saved, db => {
    save(edit db, "head", "1", Entry { ..saved, is_struck: not saved.is_struck })
    for i, it in listed { db.corrections.insert((rig_id, "later {i}"), it) }
  })
}

const untrue_correction = "a lab head's correction says what was done, by whom and when"

test "striking or reinstating a signed entry is listed on its rig, as what it was" {
  saved = bos_entry(status: :signed, is_struck: each(false, true))
  right = if saved.is_struck { Change.reinstated("1") } else { Change.struck("1") }
  opposite = if saved.is_struck { Change.struck("1") } else { Change.reinstated("1") }
  expect broken_by_flipping(saved, [correction(right)]) is none

  unlisted = "a correction is listed for each signed entry that's struck or reinstated"
  expect broken_by_flipping(saved, []) == unlisted
  expect broken_by_flipping(saved, [correction(opposite)]) == unlisted
  expect broken_by_flipping(saved, [correction(right)], rig_id: "spare") == unlisted

  expect broken_by_flipping(saved, [correction(right), correction(opposite)]) == untrue_correction
  expect broken_by_flipping(saved, [correction(right, author_id: "ann")]) == untrue_correction
  expect broken_by_flipping(saved, [correction(right, at: noon - 1s)]) == untrue_correction
}

test "a lab head's correction never tells the lab of an entry that wasn't signed" {
  saved = bos_entry(status: each(:waiting, :returned))
  expect broken_by_flipping(saved, []) is none
  expect broken_by_flipping(saved, [correction(:struck("1"))]) == untrue_correction
}

// Which rule the lab head would break by moving Cy's founding day from Monday, and listing these.
fn broken_by_moving(since: time.Date?, listed: [Change]) -> Text? {
  broken_by("head", db => {
    db.founders.remove(("rig", "cy"))
    if since is some(day) { db.founders.put(("rig", "cy"), day) }
    for i, it in listed { db.corrections.insert(("rig", "later {i}"), correction(it)) }
  })
}

test "moving a founder or taking one off is listed, with both days" {
  since = each(none, monday.plus_days(-1))
  right = founding("cy", monday, since)
  expect broken_by_moving(since, [right]) is none

  unlisted = "a correction is listed for each founder who is named, moved or taken off"
  expect broken_by_moving(since, []) == unlisted
  for wrong in [
    founding("ann", monday, since),
    founding("cy", tuesday, since),
    founding("cy", monday, tuesday),
  ] {
    expect broken_by_moving(since, [wrong]) == unlisted
    expect broken_by_moving(since, [right, wrong]) == untrue_correction
  }

  expect broken_by_moving(monday, [founding("cy", monday, monday)]) == untrue_correction
}

const listed_twice = "a lab head's correction is never listed twice"

test "a strike or a reinstatement isn't listed twice, even with other consequences" {
  saved = bos_entry(status: :signed, is_struck: each(false, true))
  first = correction(if saved.is_struck { :reinstated("1") } else { :struck("1") })
  undone = Shift { person_id: "bo", was: [Span { first: monday, last: none }], becomes: [] }
  reworded = Correction { ..first, shifts: [undone] }
  expect broken_by_flipping(saved, [first, each(first, reworded)]) == listed_twice
}

test "naming, moving or taking off a founder isn't listed twice" {
  since = each(none, monday.plus_days(-1))
  moved = founding("cy", monday, since)
  expect broken_by_moving(since, [moved, moved]) == listed_twice

  named_twice = broken_by("head", db => {
    name_ann_a_founder(edit db, "head", monday)
    db.corrections.insert(("rig", "again"), correction(founding("ann", none, monday)))
  })

  expect named_twice == listed_twice
}

test "one change may name someone a founder of two rigs, and list that on each" {
  expect is_allowed("head", db => {
    name_ann_a_founder(edit db, "head", monday)
    db.founders.put(("spare", "ann"), monday)
    db.corrections.insert(("spare", "next"), correction(founding("ann", none, monday)))
  })
}

// Which rule `user_id` would break by giving Bo's suspension `id` these terms, and listing these.
fn broken_by_ruling(
  id: Str,
  terms: Terms?,
  listed: [Change],
  user_id: Str = "head",
  person_id: Str = "bo",
  owner: Str? = "bo",
) -> Text? {
  broken_by(user_id, db => {
    db.suspensions.remove(("rig", id))
    if terms is some(it) {
      db.suspensions.put(("rig", id), Suspension { person_id, terms: it })
    }

    for i, it in listed {
      db.corrections.insert(("rig", "later {i}"), correction(it, author_id: user_id))
      if owner is some(reader) { db.reasons.insert(("rig", "later {i}"), reason_of(reader)) }
    }
  })
}

test "only the lab head makes, changes or cancels a suspension, and that's listed once and truly" {
  (id, was, becomes): (Text, Terms?, Terms?) = each(
    ("new", none, some(one_day)),
    ("bo's", some(open_ended), some(one_day)),
    ("bo's", some(open_ended), none),
  )
  right = ruling(id, was, becomes)
  expect broken_by_ruling(id, becomes, [right]) is none
  expect broken_by_ruling(id, becomes, [right], user_id: "bo")?.starts_with("only the lab head")
    == true
  expect broken_by_ruling(id, becomes, [right, right]) == listed_twice

  unlisted = "a correction is listed for each suspension that's made, changed or cancelled"
  expect broken_by_ruling(id, becomes, []) == unlisted
  other = Terms { first_day: monday, lasting: :refresher(4) }
  for wrong in [ruling("other", was, becomes), ruling(id, other, becomes), ruling(id, was, other)] {
    expect broken_by_ruling(id, becomes, [wrong]) == unlisted
    expect broken_by_ruling(id, becomes, [right, wrong]) == untrue_correction
  }

  expect broken_by_ruling(id, becomes, [ruling(id, was, becomes, person_id: "cy")]) == unlisted
}

test "a suspension isn't listed with the same terms, moved to someone else, or begun tomorrow" {
  expect broken_by_ruling("bo's", open_ended, [ruling("bo's", open_ended, open_ended)])
    == untrue_correction
  expect broken_by_ruling("bo's", one_day, [ruling("bo's", open_ended, one_day)], person_id: "cy")
    == untrue_correction

  early = Terms { ..open_ended, first_day: tuesday }
  expect broken_by_ruling("new", early, [ruling("new", none, early)])
    == "no entry, founder or suspension is given a day that hasn't come"
}

test "a ruling's reason belongs to its person, and is never changed, removed or added later" {
  reasoned = "each ruling on a suspension has a reason, which belongs to its person"
  expect broken_by_ruling(
    "new",
    one_day,
    [ruling("new", none, one_day)],
    owner: each(none, some("cy")),
  ) == reasoned
  expect broken_by(
    "head",
    db => db.reasons.insert(("rig", each("first", "nothing")), reason_of("cy")),
  ) == reasoned

  fixed = "a ruling's reason is never changed or removed"
  expect broken_by("head", db => db.reasons.remove(("rig", "ruled"))) == fixed
  expect broken_by("head", db => db.reasons.put(("rig", "ruled"), reason_of("cy"))) == fixed
}

// ## Names

// Which rule the lab head would break by giving `person_id` this name, and recording these.
fn broken_by_naming(person_id: Str, name: UserName, recorded: [Renaming]) -> Text? {
  broken_by("head", db => {
    db.names.put(person_id, name)
    for i, it in recorded { db.renamings.insert((person_id, "later {i}"), it) }
  })
}

const untrue_renaming = "a renaming has both names, and says who changed it and when"

test "a change to a name is recorded once, with both names, its author and its time" {
  right = renaming("ann", "Ann")
  expect broken_by_naming("ann", "Ann", [right]) is none
  once = "every change to a name is recorded, once"
  expect broken_by_naming("ann", "Ann", []) == once
  expect broken_by_naming("ann", "Ann", [right, right]) == once

  for wrong in [
    renaming("anne", "Ann"),
    renaming("ann", "Annie"),
    renaming("ann", "Ann", author_id: "ann"),
    Renaming { ..right, at: noon - 1s },
  ] {
    expect broken_by_naming("ann", "Ann", [wrong]) == untrue_renaming
  }
}

test "a first name, or the same name again, isn't recorded" {
  (person_id, name): (Text, UserName) = each(("ann", "ann"), ("newcomer", "Di"))
  expect broken_by_naming(person_id, name, []) is none
  expect broken_by_naming(person_id, name, [renaming(each(name, "Dee"), name)]) == untrue_renaming
}

test "not even the lab head rewords or removes a renaming" {
  expect not is_allowed("head", db => db.renamings.remove(("ann", "first")))
  expect not is_allowed("head", db => db.renamings.put(("ann", "first"), renaming("cy", "ann")))

  // The count goes up by one here, and what's added is true.
  rewritten = broken_by("head", db => {
    db.renamings.put(("ann", "first"), renaming("ann", "Ann"))
    give_name(edit db, "head", "ann", "Ann")
  })

  expect rewritten == "a renaming is never changed or removed"
}

test "no person or rig is given a name that shows nothing, has a control or reorders text" {
  unreadable = "no person or rig is given a name that can't be read as it's written"
  name: Text = each("\u{2800}", "D\ti", "\u{202e}iD")
  expect broken_by("head", db => give_name(edit db, "head", each("bo", "newcomer"), name))
    == unreadable
  expect broken_by("head", db => db.rigs.put(each("spare", "new"), Rig { ..balance, name }))
    == unreadable
}

test "no person or rig is given a name that reads like another's" {
  alike = "no person or rig is given a name that reads like another's"
  expect broken_by("head", db => give_name(edit db, "head", each("bo", "newcomer"), "ANN "))
    == alike
  expect broken_by("head", db => db.rigs.put(each("spare", "new"), balance)) == alike
}

// ## Invitations

// Which rule is broken by a change that leaves Ed invited, and Di with this role.
fn broken_by_invitation(
  role: Role = :lab_head,
  is_disabled: Bool = false,
  is_from_di: Bool = true,
  is_new: Bool = true,
) -> Text? {
  var tx = saved_state.fake_tx("head", noon, Role.lab_head.rank())
  di = members.add_account(edit tx, "di@example.com", members.no_password(), database)
  ed = members.add_account(edit tx, "ed@example.com", members.no_password(), database)
  members.set_role(edit tx, di.id, role.rank(), members.allowed_by_app(), database)
  if is_disabled {
    members.disable(edit tx, di.id, members.allowed_by_app(), database)
  }

  var before = State {}
  before.names.put(di.id, "Di")
  if not is_new { before.names.put(ed.id, "Ed") }
  var after = copy before
  after.names.put(ed.id, "Ed")
  if is_from_di { after.senders.put(ed.id, di.id) }
  saved_state.run_rules(before, after, edit tx)
  tx.broken_rule.map(rule => Text(rule.text()))
}

test "an invitation needs a sender who is a lab head and can sign in, unless it's an old one" {
  expect broken_by_invitation() is none
  expect broken_by_invitation(is_from_di: false, is_new: false) is none
  orphaned = "an invitation lasts only while its sender is a lab head who can sign in"
  expect broken_by_invitation(role: :member) == orphaned
  expect broken_by_invitation(is_disabled: true) == orphaned
  expect broken_by_invitation(is_from_di: false) == orphaned
}
