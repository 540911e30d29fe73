import ./lab { march }
import ./records { Lasting, Minutes, Status, Terms, Work }

pub fn line(
  id: Str,
  trainee_id: Str,
  supervisor_id: Str,
  day: Int,
  minutes: Minutes,
  status: Status = :signed,
) -> Line {
  work = Work { rig_id: "rig", trainee_id, supervisor_id, day: march(day), minutes }
  Line { id, entry: Entry { work, status } }
}

// Ann founds the rig on March 1, and it takes ten hours to qualify.
pub fn ledger_with(take lines: List<Line>) -> Ledger {
  rig = Rig { name: "Balance", description: "", required_hours: 10 }
  Ledger(RigLog { rig_id: "rig", rig, founders: Map.of(["ann"], id => (id, march(1))), lines })
}

test "only a signed entry that isn't struck goes toward a qualification" {
  unsigned =
    line("1", "bo", "ann", 2, 600, status: each(:waiting, :returned, :withdrawn, :corrected))
  expect ledger_with([unsigned]).qualified_from("bo") is none

  signed = ledger_with([line("1", "bo", "ann", 2, 600)])
  expect signed.qualified_from("bo") == march(3)
  expect signed.with_strike("1", true).qualified_from("bo") is none
  expect signed.with_strike("1", true).with_strike("1", false).qualified_from("bo") == march(3)
}

test "a trainee's counted, void and waiting hours are added up apart" {
  ledger = ledger_with([
    line("1", "bo", "ann", 2, 100),
    line("2", "bo", "ann", 3, 20),
    line("3", "bo", "cy", 3, 45),
    line("4", "bo", "ann", 4, 7, status: :waiting),
    line("5", "cy", "ann", 4, 300),
  ])
  expect ledger.minutes_of("bo", :counts) == 120
  expect ledger.minutes_of("bo", :void) == 45
  expect ledger.minutes_of("bo", :waiting) == 7
}

test "someone's teachers are those whose hours counted, up to the day that they finished" {
  ledger = ledger_with([
    line("1", "bo", "ann", 2, 600),
    line("2", "cy", "bo", 2, 60),  // Bo isn't qualified yet.
    line("3", "cy", "bo", 3, 500),
    line("4", "cy", "ann", 4, 130),
    line("5", "cy", "ann", 5, 60),  // Cy is qualified by now.
  ])
  teachers = ledger.teachers_of("cy")
  expect teachers.size == 2 and teachers.get("bo") == 500 and teachers.get("ann") == 130
}

test "a founder's day decides which of their signatures count" {
  ledger = ledger_with([line("1", "bo", "ann", 2, 600)])
  expect ledger.with_founder("ann", march(2)).qualified_from("bo") == march(3)
  expect ledger.with_founder("ann", march(3)).qualified_from("bo") is none
  expect ledger.with_founder("ann", none).qualified_from("bo") is none
}

test "hours on the calendar's last day leave no day to be qualified on" {
  var last = line("1", "bo", "ann", 2, 600)
  last.entry.work.day = time.Date { year: 9_999, month: 12, day: 31 }
  expect ledger_with([last]).qualified_from("bo") is none
}

fn Ledger.suspending(self, person_id: Str, first: Int, lasting: Lasting) -> Ledger {
  terms = Terms { first_day: march(first), lasting }
  @with_suspension("{@log.suspensions.size}", Suspension { person_id, terms })
}

test "hours that a suspended person signed don't count, and those for other days do" {
  lines = [9, 10, 14, 15].map(day => line("{day}", "bo", "ann", day, 300))
  ledger = ledger_with(lines).suspending("ann", 10, :through(march(14)))
  expect lines.map(it => ledger.verdict(it.entry)) == [:counts, :void, :void, :counts]
  expect ledger.qualified_from("bo") == march(16)
  expect ledger.with_suspension("0", none).qualified_from("bo") == march(11)
}

test "a refresher ends with the day that completes it, and adds no teacher" {
  ledger = ledger_with([
    line("1", "bo", "ann", 2, 600),
    line("2", "cy", "ann", 2, 600),
    line("3", "bo", "cy", 10, 300),  // This is for its first day.
    line("4", "bo", "cy", 11, 119),
    line("5", "bo", "di", 12, 300),  // Di isn't qualified.
    line("6", "bo", "cy", 13, 1),
    line("7", "bo", "cy", 14, 60),
  ]).suspending("bo", 10, :refresher(2))
  expect ledger.qualified_days("bo")
    == [Span { first: march(3), last: march(9) }, Span { first: march(14), last: none }]
  expect ledger.teachers_of("bo").keys() == ["ann"] and ledger.trainees_of("cy").is_empty()
}

test "hours from before a first day that a suspension put off are part of the training" {
  ledger = ledger_with([line("1", "bo", "ann", 2, 600), line("2", "bo", "ann", 8, 60)])
    .suspending("bo", 1, :through(march(8)))
  expect ledger.qualified_from("bo") == march(9) and ledger.teachers_of("bo").get("ann") == 660
}
