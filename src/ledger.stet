// One rig's entries and founders, and what they come to.
part proofs/comparing
part proofs/lineage
part proofs/log_facts
part proofs/what_if

import time
import ./proofs/sums
import ./qualifying { Facts, FirstDays, has_begun, Session }
import ./records { Entry, Rig, Shift }

pub data Line { id: Text, entry: Entry }

// `founders` has the day from which each is qualified, by their id.
pub data RigLog { rig_id: Text, rig: Rig, founders: Map<Text, time.Date>, lines: List<Line> }

// What an entry amounts to. One that's `void` is signed, by someone who wasn't qualified that day.
pub type Verdict = counts | void | waiting | returned | withdrawn | corrected | struck

// A log, with who is qualified by it. The two can't get out of step.
pub type Ledger { pub readonly log: RigLog, first_days: FirstDays }
  claim follows_log(@first_days, @log)
  // No entry is counted twice.
  claim @log.lines.all_distinct(line => line.id)

// ## The rule, in the log's own terms
// These call none of the code below, so that a slip there can't change the rule along with it.

pub spec fn Ledger.qualifies(self, person: Str, day: Int) -> Bool {
  has_begun(@first_days, person, day)
}

pub spec fn Ledger.is_counted(self, entry: Entry) -> Bool { counts(entry, @first_days) }

spec fn is_founder(log: RigLog, person: Str, day: Int) -> Bool {
  log.founders.get(person) is some(since) and since.day_number() <= day
}

spec fn counts(entry: Entry, first_days: FirstDays) -> Bool {
  entry.status is :signed
    and not entry.is_struck
    and has_begun(first_days, entry.work.supervisor_id, entry.work.day.day_number())
}

// What an entry gives `person` by the morning of `day`.
spec fn earned(entry: Entry, first_days: FirstDays, person: Str, day: Int) -> Int {
  work = entry.work
  is_theirs = work.trainee_id == person and work.day.day_number() < day
  if is_theirs and counts(entry, first_days) { work.minutes } else { 0 }
}

spec fn follows_log(first_days: FirstDays, log: RigLog) -> Bool {
  every person: Text, day: Int {
    minutes = log.lines.sum(line => earned(line.entry, first_days, person, day))
    has_begun(first_days, person, day)
      == (is_founder(log, person, day) or minutes >= log.rig.required_hours * 60)
  }
}

// ## Working it out

pub fn Ledger.new(take log: RigLog) -> Ledger {
  proved require log.lines.all_distinct(line => line.id)
  claim identical(result.log, log)

  facts = facts_of(log)
  first_days = qualifying.first_days_of(facts)
  proof facts_say_the_same(log, facts, first_days)
  Ledger { log, first_days }
}

fn facts_of(log: RigLog) -> Facts {
  Facts {
    required_minutes: log.rig.required_hours * 60,
    founders: founding_days(log.founders),
    sessions: sessions_of(log.lines),
  }
}

fn founding_days(founders: Map<Text, time.Date>) -> FirstDays {
  claim every id: Text { result.get(id) == founders.get(id)?.day_number() }

  var days = FirstDays()
  for id, since in founders { days[id] = since.day_number() }
  days
}

fn sessions_of(lines: [Line]) -> List<Session> {
  claim result
    == lines
      .filter(line => line.entry.status is :signed and not line.entry.is_struck)
      .map(line => session_of(line.entry))

  lines.filter(line => line.entry.stands_signed()).map(line => session_of(line.entry))
}

fn session_of(entry: Entry) -> Session {
  claim (result.trainee, result.signer) == (entry.work.trainee_id, entry.work.supervisor_id)
  claim result.day == entry.work.day.day_number() and result.minutes == entry.work.minutes

  work = entry.work
  Session {
    trainee: work.trainee_id,
    signer: work.supervisor_id,
    day: work.day.day_number(),
    minutes: work.minutes,
  }
}

// This is tomorrow for someone who has finished their hours today. Hours on the calendar's last day
// leave no day to be qualified on.
pub fn Ledger.qualified_from(self, person_id: Str) -> time.Date? {
  claim never panics
  claim every day: time.Date {
    has_begun(@first_days, person_id, day.day_number()) == (result is some(first) and first <= day)
  }

  prove not has_begun(@first_days, person_id, before_every_day)
  day = try time.DayNumber.of(try @first_days.get(person_id))
  time.Date.from_day_number(day)
}

pub fn Ledger.was_qualified(self, person_id: Str, day: time.Date) -> Bool {
  claim result == has_begun(@first_days, person_id, day.day_number())

  qualifying.is_qualified(@first_days, person_id, day.day_number())
}

pub fn Ledger.verdict(self, entry: Entry) -> Verdict {
  claim (result is :counts) == counts(entry, @first_days)
  claim (result is :counts | :void) == (entry.status is :signed and not entry.is_struck)

  if entry.is_struck { return :struck }
  match entry.status {
    :signed if @was_qualified(entry.work.supervisor_id, entry.work.day) => :counts
    :signed => :void
    :waiting => :waiting
    :returned => :returned
    :withdrawn => :withdrawn
    :corrected => :corrected
  }
}

// The ids of the founders, and of everyone who has an entry standing.
pub fn Ledger.people(self) -> Set<Text> {
  claim every id: Text {
    result.has(id)
      == (@log.founders.has(id) or any line in @log.lines {
        line.entry.work.trainee_id == id
          and line.entry.status is :waiting | :signed
          and not line.entry.is_struck
      })
  }

  claim every id: Text {
    if @qualified_from(id) is not none or @signed_minutes(id) > 0 { result.has(id) }
  } by {
    if @qualified_from(id) is some(first) and not @log.founders.has(id) {
      every_line_leads_back(self, id, first.day_number())
    }
  }

  var ids = Set.of(@log.founders.keys())
  for line in @log.lines {
    if line.entry.is_standing() { ids.add(line.entry.work.trainee_id) }
  }

  ids
}

pub spec fn Ledger.signed_minutes(self, trainee_id: Str) -> Int {
  @log.lines.sum(line => {
    Entry { work, status, is_struck, .. } = line.entry
    if work.trainee_id == trainee_id and status is :signed and not is_struck {
      work.minutes
    } else {
      0
    }
  })
}

pub spec fn Ledger.counted_minutes(self, trainee_id: Str) -> Int {
  @log.lines.sum(line => {
    work = line.entry.work
    if work.trainee_id == trainee_id and @is_counted(line.entry) { work.minutes } else { 0 }
  })
}

// The counted hours that a trainee worked under this teacher, on days when they weren't qualified.
pub spec fn Ledger.minutes_taught(self, teacher_id: Str, trainee_id: Str) -> Int {
  @log.lines.sum(line => taught(line.entry, @first_days, teacher_id, trainee_id))
}

spec fn taught(entry: Entry, first_days: FirstDays, teacher_id: Str, trainee_id: Str) -> Int {
  work = entry.work
  is_theirs = work.supervisor_id == teacher_id and work.trainee_id == trainee_id
  is_learning = not has_begun(first_days, trainee_id, work.day.day_number())
  if is_theirs and is_learning and counts(entry, first_days) { work.minutes } else { 0 }
}

pub fn Ledger.minutes_of(self, trainee_id: Str, verdict: Verdict) -> Int {
  claim if verdict is :counts { result == @counted_minutes(trainee_id) }
  claim if verdict is :void {
    result == @signed_minutes(trainee_id) - @counted_minutes(trainee_id)
  }

  @log.lines.sum(line => {
    work = line.entry.work
    if work.trainee_id == trainee_id and @verdict(line.entry) == verdict { work.minutes } else { 0 }
  })
}

// The hours that counted toward a qualification. Those that someone worked once they were qualified
// are practice, and are left out.
fn Ledger.is_training(self, entry: Entry) -> Bool {
  @verdict(entry) is :counts and not @was_qualified(entry.work.trainee_id, entry.work.day)
}

// Who trained this person, and for how many minutes each, by id.
pub fn Ledger.teachers_of(self, trainee_id: Str) -> Map<Text, Int> {
  claim every id: Text { (result.get(id) else 0) == @minutes_taught(id, trainee_id) }
  claim every _, total in result { total > 0 }

  var minutes = Map<Text, Int>()
  for done, line in @log.lines {
    invariant every id: Text {
      (minutes.get(id) else 0)
        == @log.lines[..done].sum(it => taught(it.entry, @first_days, id, trainee_id))
    }

    invariant every _, total in minutes { total > 0 }

    work = line.entry.work
    if work.trainee_id == trainee_id and @is_training(line.entry) {
      minutes.get_or_insert(work.supervisor_id, 0) += work.minutes
    }
  }

  minutes
}

pub fn Ledger.trainees_of(self, teacher_id: Str) -> Set<Text> {
  claim every id: Text { result.has(id) == (@minutes_taught(teacher_id, id) > 0) }

  lessons =
    @log.lines.filter(it => it.entry.work.supervisor_id == teacher_id and @is_training(it.entry))
  Set.of(lessons.map(it => it.entry.work.trainee_id))
}

// ## What if

// The two have the same entries in the same order, as a ledger and its what-if do.
pub spec fn Ledger.lines_up_with(self, other: Ledger) -> Bool {
  @log.lines.size == other.log.lines.size
    and every i, line in other.log.lines { line.id == @log.lines[i].id }
}

pub spec fn RigLog.is_with_strike(self, was: RigLog, entry_id: Str, is_struck: Bool) -> Bool {
  identical(self, RigLog { ..was, lines: @lines })
    and @lines.size == was.lines.size
    and every i, line in was.lines {
      changed = Line { ..line, entry: Entry { ..line.entry, is_struck } }
      @lines[i] == if line.id == entry_id { changed } else { line }
    }
}

// The ledger as it would be with this entry struck, or reinstated.
pub fn Ledger.with_strike(self, entry_id: Str, is_struck: Bool) -> Ledger {
  claim result.log.is_with_strike(@log, entry_id, is_struck)

  var log = copy @log
  for edit line in log.lines {
    if line.id == entry_id { line.entry.is_struck = is_struck }
  }

  Ledger(log)
}

// The ledger as it would be with this person a founder from `since`, or else not one at all.
pub fn Ledger.with_founder(self, person_id: Str, since: time.Date?) -> Ledger {
  claim identical(result.log, RigLog { ..@log, founders: result.log.founders })
  claim every id: Text {
    result.log.founders.get(id) == if id == person_id { since } else { @log.founders.get(id) }
  }

  var log = copy @log
  if since is some(day) {
    log.founders[person_id] = day
  } else {
    _ = log.founders.swap_remove(person_id)
  }

  Ledger(log)
}

// Everyone whose first day is different in `after`, and nobody else.
pub fn Ledger.shifts_to(self, after: Ledger) -> List<Shift> {
  claim every id: Text {
    if @qualified_from(id) != after.qualified_from(id) {
      any shift in result { shift.person_id == id }
    }
  }

  claim every shift in result {
    shift.was == @qualified_from(shift.person_id)
      and shift.becomes == after.qualified_from(shift.person_id)
      and shift.was != shift.becomes
  }

  ids = @first_days.keys() + after.first_days.keys().filter(id => not @first_days.has(id))
  ids
    .map(id => Shift { person_id: id, was: @qualified_from(id), becomes: after.qualified_from(id) })
    .filter(shift => shift.was != shift.becomes)
}
