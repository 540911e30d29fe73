// One rig's entries, founders and suspensions, and what they come to.
part proofs/comparing
part proofs/lineage
part proofs/log_facts
part proofs/what_if

import time
import ../share/verdicts { Verdict }
import ./proofs/sums
import ./qualifying {
  after_every_day, applies, Cover, Facts, FirstDays, has_begun, may_supervise, Roster, Session,
}
import ./records { Entry, Rig, Shift, Span, Suspension }
import ./spans { has_day, have_day }

pub data Line { id: Text, entry: Entry }

pub data RigLog {
  rig_id: Text,
  rig: Rig,
  founders: Map<Text, time.Date>,              // the day from which each is qualified, by their id
  suspensions: Map<Text, Suspension> = Map(),  // by id
  lines: List<Line>,
}

// A log, with who is qualified by it. The two can't get out of step.
pub type Ledger { pub readonly log: RigLog, roster: Roster }
  claim follows_log(@roster, @log)
  // No entry is counted twice.
  claim @log.lines.all_distinct(line => line.id)

// ## The rule, in the log's own terms
// These call none of the code below, so that a slip there can't change the rule along with it.

pub spec fn Ledger.qualifies(self, person: Str, day: Int) -> Bool {
  may_supervise(@roster, person, day)
}

pub spec fn Ledger.is_counted(self, entry: Entry) -> Bool { counts(entry, @roster) }

// The hours that have gone toward this suspension's refresher by the morning of `day`.
pub spec fn Ledger.refresher_minutes(self, it: Suspension, day: Int) -> Int {
  @log.lines.sum(line => refreshed(line.entry, @roster, it, day))
}

pub spec fn Ledger.is_in_force(self, it: Suspension, day: Int) -> Bool {
  applies(it.terms, day, @refresher_minutes(it, day))
}

pub spec fn Ledger.suspends(self, person: Str, day: Int) -> Bool {
  any id: Text {
    @log.suspensions.get(id) is some(it) and it.person_id == person and @is_in_force(it, day)
  }
}

spec fn is_founder(log: RigLog, person: Str, day: Int) -> Bool {
  log.founders.get(person) is some(since) and since.day_number() <= day
}

spec fn counts(entry: Entry, roster: Roster) -> Bool {
  entry.status is :signed
    and not entry.is_struck
    and may_supervise(roster, entry.work.supervisor_id, entry.work.day.day_number())
}

// What an entry gives `person` by the morning of `day`.
spec fn earned(entry: Entry, roster: Roster, person: Str, day: Int) -> Int {
  work = entry.work
  is_theirs = work.trainee_id == person and work.day.day_number() < day
  if is_theirs and counts(entry, roster) { work.minutes } else { 0 }
}

spec fn refreshed(entry: Entry, roster: Roster, it: Suspension, day: Int) -> Int {
  is_later = entry.work.day.day_number() > it.terms.first_day.day_number()
  if is_later { earned(entry, roster, it.person_id, day) } else { 0 }
}

spec fn follows_log(roster: Roster, log: RigLog) -> Bool {
  has_first_days = every person: Text, day: Int {
    minutes = log.lines.sum(line => earned(line.entry, roster, person, day))
    has_begun(roster.first_days, person, day)
      == (is_founder(log, person, day) or minutes >= log.rig.required_hours * 60)
  }

  has_first_days
    and qualifying.are_covers_of(roster.covers, log.suspensions)
    and every cover in roster.covers { follows_lines(cover, roster, log.lines) }
}

spec fn follows_lines(cover: Cover, roster: Roster, lines: [Line]) -> Bool {
  it = cover.suspension
  has_its_days = every day: Int {
    has_day(cover.days, day)
      == applies(it.terms, day, lines.sum(line => refreshed(line.entry, roster, it, day)))
  }

  has_its_days
    and cover.minutes == lines.sum(line => refreshed(line.entry, roster, it, after_every_day))
}

// ## Working it out

pub fn Ledger.new(take log: RigLog) -> Ledger {
  proved require log.lines.all_distinct(line => line.id)
  claim identical(result.log, log)

  facts = facts_of(log)
  roster = qualifying.roster_of(facts)
  proof facts_say_the_same(log, facts, roster)
  Ledger { log, roster }
}

fn facts_of(log: RigLog) -> Facts {
  Facts {
    required_minutes: log.rig.required_hours * 60,
    founders: founding_days(log.founders),
    sessions: sessions_of(log.lines),
    suspensions: log.suspensions,
  }
}

fn founding_days(founders: Map<Text, time.Date>) -> FirstDays {
  claim every id: Text { result.get(id) == founders.get(id)?.day_number() }

  var days = FirstDays()
  for id, since in founders { days[id] = since.day_number() }
  days
}

fn sessions_of(lines: [Line]) -> List<Session> {
  claim result
    == lines
      .filter(line => line.entry.status is :signed and not line.entry.is_struck)
      .map(line => session_of(line.entry))

  lines.filter(line => line.entry.stands_signed()).map(line => session_of(line.entry))
}

fn session_of(entry: Entry) -> Session {
  claim (result.trainee, result.signer) == (entry.work.trainee_id, entry.work.supervisor_id)
  claim result.day == entry.work.day.day_number() and result.minutes == entry.work.minutes

  work = entry.work
  Session {
    trainee: work.trainee_id,
    signer: work.supervisor_id,
    day: work.day.day_number(),
    minutes: work.minutes,
  }
}

// They begin tomorrow for someone who has finished their hours today. Hours on the calendar's last
// day leave no day to be qualified on.
pub fn Ledger.qualified_days(self, person_id: Str) -> List<Span> {
  claim never panics
  claim spans.are_tidy(result)
  claim every day: time.DayNumber { have_day(result, day) == @qualifies(person_id, day) }

  prove not has_begun(@roster.first_days, person_id, before_every_day)
  start = time.DayNumber.of(@roster.first_days.get(person_id) else return []) else return []
  spans.around(time.Date.from_day_number(start), @covers_of(person_id).map(cover => cover.days))
}

pub fn Ledger.qualified_from(self, person_id: Str) -> time.Date? {
  claim never panics
  claim if result is some(first) { @qualifies(person_id, first.day_number()) }
  claim every day: time.DayNumber {
    if @qualifies(person_id, day) { result is some(first) and first.day_number() <= day }
  }

  @qualified_days(person_id).first()?.first
}

pub fn Ledger.was_qualified(self, person_id: Str, day: time.Date) -> Bool {
  claim result == @qualifies(person_id, day.day_number())

  @roster.is_qualified(person_id, day.day_number())
}

pub fn Ledger.was_suspended(self, person_id: Str, day: time.Date) -> Bool {
  claim result == @suspends(person_id, day.day_number())

  proof covers_are_suspensions(self, person_id, day.day_number())
  @roster.is_suspended(person_id, day.day_number())
}

// The ids of this person's suspensions that cover `day`. Ids sort in the order they were made.
pub fn Ledger.suspensions_on(self, person_id: Str, day: time.Date) -> List<Text> {
  claim every id: Text {
    result.has(id)
      == (@log.suspensions.get(id) is some(it)
        and it.person_id == person_id
        and @is_in_force(it, day.day_number()))
  }

  covering = @roster.covers.filter(cover => cover.suspends(person_id, day.day_number()))
  covering.map(cover => cover.id).sorted()
}

// This person's suspensions, past and present.
pub fn Ledger.covers_of(self, person_id: Str) -> List<Cover> {
  claim every id: Text {
    if @log.suspensions.get(id)?.person_id == person_id {
      any cover in result { cover.id == id }
    }
  }

  claim result.all_distinct(cover => cover.id)
  claim every cover in result {
    cover.suspension.person_id == person_id
      and @log.suspensions.get(cover.id) == cover.suspension
      and cover.minutes == @refresher_minutes(cover.suspension, after_every_day)
      and every day: Int {
        has_day(cover.days, day) == @is_in_force(cover.suspension, day)
      }
  }

  @roster.covers.filter(cover => cover.suspension.person_id == person_id)
}

pub fn Ledger.verdict(self, entry: Entry) -> Verdict {
  claim (result is :counts) == counts(entry, @roster)
  claim (result is :counts | :void) == (entry.status is :signed and not entry.is_struck)

  if entry.is_struck { return :struck }
  match entry.status {
    :signed if @was_qualified(entry.work.supervisor_id, entry.work.day) => :counts
    :signed => :void
    :waiting => :waiting
    :returned => :returned
    :withdrawn => :withdrawn
    :corrected => :corrected
  }
}

pub spec fn Ledger.has_suspension(self, person: Str) -> Bool {
  any id: Text { @log.suspensions.get(id)?.person_id == person }
}

// Whether they're a founder, or have an entry standing.
pub fn Ledger.is_enrolled(self, person_id: Str) -> Bool {
  @log.founders.has(person_id)
    or @log.lines.any(line => line.entry.work.trainee_id == person_id and line.entry.is_standing())
}

// The ids of the founders, and of everyone who has an entry standing or a suspension.
pub fn Ledger.people(self) -> Set<Text> {
  claim every id: Text {
    result.has(id)
      == (@log.founders.has(id) or @has_suspension(id) or any line in @log.lines {
        line.entry.work.trainee_id == id
          and line.entry.status is :waiting | :signed
          and not line.entry.is_struck
      })
  }

  claim every id: Text {
    if @qualified_from(id) is not none or @signed_minutes(id) > 0 { result.has(id) }
  } by {
    if @qualified_from(id) is some(first) and not @log.founders.has(id) {
      every_line_leads_back(self, id, first.day_number())
    }
  }

  var ids = Set.of(@log.founders.keys() + @suspended_ids())
  for done, line in @log.lines {
    invariant every id: Text {
      ids.has(id)
        == (@log.founders.has(id) or @has_suspension(id) or any it in @log.lines[..done] {
          it.entry.work.trainee_id == id and it.entry.is_standing()
        })
    }

    if line.entry.is_standing() { ids.add(line.entry.work.trainee_id) }
  }

  ids
}

fn Ledger.suspended_ids(self) -> List<Text> {
  claim every id: Text { result.has(id) == @has_suspension(id) }

  @roster.covers.map(cover => cover.suspension.person_id)
}

pub spec fn Ledger.signed_minutes(self, trainee_id: Str) -> Int {
  @log.lines.sum(line => {
    Entry { work, status, is_struck, .. } = line.entry
    if work.trainee_id == trainee_id and status is :signed and not is_struck {
      work.minutes
    } else {
      0
    }
  })
}

pub spec fn Ledger.counted_minutes(self, trainee_id: Str) -> Int {
  @log.lines.sum(line => {
    work = line.entry.work
    if work.trainee_id == trainee_id and @is_counted(line.entry) { work.minutes } else { 0 }
  })
}

// The counted hours that a trainee worked under this teacher, before they were first qualified.
pub spec fn Ledger.minutes_taught(self, teacher_id: Str, trainee_id: Str) -> Int {
  @log.lines.sum(line => @taught(line.entry, teacher_id, trainee_id))
}

spec fn Ledger.taught(self, entry: Entry, teacher_id: Str, trainee_id: Str) -> Int {
  work = entry.work
  is_theirs = work.supervisor_id == teacher_id and work.trainee_id == trainee_id
  is_learning = not (@qualified_from(trainee_id) is some(first) and first <= work.day)
  if is_theirs and is_learning and @is_counted(entry) { work.minutes } else { 0 }
}

pub fn Ledger.minutes_of(self, trainee_id: Str, verdict: Verdict) -> Int {
  claim if verdict is :counts { result == @counted_minutes(trainee_id) }
  claim if verdict is :void {
    result == @signed_minutes(trainee_id) - @counted_minutes(trainee_id)
  }

  @log.lines.sum(line => {
    work = line.entry.work
    if work.trainee_id == trainee_id and @verdict(line.entry) == verdict { work.minutes } else { 0 }
  })
}

// The hours that counted toward a qualification. Those that someone worked once they had been
// qualified are practice or a refresher, and are left out.
fn Ledger.is_training(self, entry: Entry, qualified_from: time.Date?) -> Bool {
  @verdict(entry) is :counts and not (qualified_from is some(first) and first <= entry.work.day)
}

// Who trained this person, and for how many minutes each, by id.
pub fn Ledger.teachers_of(self, trainee_id: Str) -> Map<Text, Int> {
  claim every id: Text { (result.get(id) else 0) == @minutes_taught(id, trainee_id) }
  claim every _, total in result { total > 0 }

  first = @qualified_from(trainee_id)
  var minutes = Map<Text, Int>()
  for done, line in @log.lines {
    invariant every id: Text {
      (minutes.get(id) else 0) == @log.lines[..done].sum(it => @taught(it.entry, id, trainee_id))
    }

    invariant every _, total in minutes { total > 0 }

    work = line.entry.work
    if work.trainee_id == trainee_id and @is_training(line.entry, first) {
      minutes.get_or_insert(work.supervisor_id, 0) += work.minutes
    }
  }

  minutes
}

pub fn Ledger.trainees_of(self, teacher_id: Str) -> Set<Text> {
  claim every id: Text { result.has(id) == (@minutes_taught(teacher_id, id) > 0) }

  lessons = @log.lines.filter(it => {
    it.entry.work.supervisor_id == teacher_id
      and @is_training(it.entry, @qualified_from(it.entry.work.trainee_id))
  })

  Set.of(lessons.map(it => it.entry.work.trainee_id))
}

// ## What if

// The two have the same entries in the same order, as a ledger and its what-if do.
pub spec fn Ledger.lines_up_with(self, other: Ledger) -> Bool {
  @log.lines.size == other.log.lines.size
    and every i, line in other.log.lines { line.id == @log.lines[i].id }
}

pub spec fn RigLog.is_with_strike(self, was: RigLog, entry_id: Str, is_struck: Bool) -> Bool {
  identical(self, RigLog { ..was, lines: @lines })
    and @lines.size == was.lines.size
    and every i, line in was.lines {
      changed = Line { ..line, entry: Entry { ..line.entry, is_struck } }
      @lines[i] == if line.id == entry_id { changed } else { line }
    }
}

// The ledger as it would be with this entry struck, or reinstated.
pub fn Ledger.with_strike(self, entry_id: Str, is_struck: Bool) -> Ledger {
  claim result.log.is_with_strike(@log, entry_id, is_struck)

  var log = copy @log
  for edit line in log.lines {
    if line.id == entry_id { line.entry.is_struck = is_struck }
  }

  Ledger(log)
}

// The ledger as it would be with this person a founder from `since`, or else not one at all.
pub fn Ledger.with_founder(self, person_id: Str, since: time.Date?) -> Ledger {
  claim identical(result.log, RigLog { ..@log, founders: result.log.founders })
  claim every id: Text {
    result.log.founders.get(id) == if id == person_id { since } else { @log.founders.get(id) }
  }

  var log = copy @log
  if since is some(day) {
    log.founders[person_id] = day
  } else {
    _ = log.founders.swap_remove(person_id)
  }

  Ledger(log)
}

// The ledger as it would be with this suspension under `id`, or else with none there.
pub fn Ledger.with_suspension(self, id: Str, suspension: Suspension?) -> Ledger {
  claim identical(result.log, RigLog { ..@log, suspensions: result.log.suspensions })
  claim every other: Text {
    result.log.suspensions.get(other)
      == if other == id { suspension } else { @log.suspensions.get(other) }
  }

  var log = copy @log
  if suspension is some(it) {
    log.suspensions[id] = it
  } else {
    _ = log.suspensions.swap_remove(id)
  }

  Ledger(log)
}

// Everyone whose qualified days are different in `after`, and nobody else.
pub fn Ledger.shifts_to(self, after: Ledger) -> List<Shift> {
  claim every id: Text {
    if @qualified_days(id) != after.qualified_days(id) {
      any shift in result { shift.person_id == id }
    }
  }

  claim every shift in result {
    shift.was == @qualified_days(shift.person_id)
      and shift.becomes == after.qualified_days(shift.person_id)
      and shift.was != shift.becomes
  }

  begun = @roster.first_days
  ids = begun.keys() + after.roster.first_days.keys().filter(id => not begun.has(id))
  prove every id: Text {
    if not ids.has(id) { @qualified_days(id) == after.qualified_days(id) }
  } by {
    prove @qualified_days(id).is_empty() and after.qualified_days(id).is_empty()
  }

  ids
    .map(id => Shift { person_id: id, was: @qualified_days(id), becomes: after.qualified_days(id) })
    .filter(shift => shift.was != shift.becomes)
}
