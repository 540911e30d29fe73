// Ann founds a rig on day 0, and it takes ten hours to qualify.
fn with_sessions(take sessions: List<Session>) -> FirstDays {
  first_days_of(Facts { required_minutes: 600, founders: Map.of(["ann"], id => (id, 0)), sessions })
}

fn worked(trainee: Str, signer: Str, day: Day, minutes: Minutes) -> Session {
  Session { trainee, signer, day, minutes }
}

test "exactly enough hours qualify a trainee from the next day, and a minute less doesn't" {
  expect with_sessions([worked("bo", "ann", 3, 300), worked("bo", "ann", 5, 300)]).get("bo") == 6
  expect not with_sessions([worked("bo", "ann", 3, 300), worked("bo", "ann", 5, 299)]).has("bo")
}

test "someone can't supervise on the day that they finish their own hours" {
  bo = worked("bo", "ann", 5, 600)
  expect not with_sessions([bo, worked("cy", "bo", 5, 600)]).has("cy")
  expect with_sessions([worked("cy", "bo", 6, 600), bo]).get("cy") == 7
}

test "a founder's signature counts from their founding day, and not before" {
  expect not with_sessions([worked("bo", "ann", -1, 600)]).has("bo")
  expect with_sessions([worked("bo", "ann", 0, 600)]).get("bo") == 1
}

test "two trainees can't qualify each other" {
  expect with_sessions([worked("bo", "cy", 1, 600), worked("cy", "bo", 2, 600)]).keys() == ["ann"]
}

test "a founder who had already earned the hours is qualified from the earlier day" {
  founders = Map.of([("ann", 0), ("bo", 50)], it => (Text(it.0), it.1))
  facts = Facts { required_minutes: 600, founders, sessions: [worked("bo", "ann", 5, 600)] }
  expect first_days_of(facts).get("bo") == 6
}

test "hours on the calendar's last day qualify someone for the day after it" {
  expect with_sessions([worked("bo", "ann", 2_932_896, 600)]).get("bo") == 2_932_897
}

// A small lab, so that generated sessions often depend on each other.
type Someone = ann | bo | cy | di | ed
type NearDay = Int where 0 <= it <= 7
type FewMinutes = Int where 1 <= it <= 3

test "it agrees with a clerk who goes through the calendar a day at a time" (
  founded: NearDay,
  rows: List<(Someone, Someone, NearDay, FewMinutes)>,
) {
  sessions = rows.map(row => worked(row.0.name, row.1.name, row.2, row.3))
  founders = Map.of([("ann", 0), ("bo", Int(founded))], it => (Text(it.0), it.1))
  first_days = first_days_of(Facts { required_minutes: 4, founders, sessions })

  var earned = Map<Text, Int>()
  for day in 0..=9 {
    qualified = Someone.all.map(it => Text(it.name)).filter(name => {
      (founders.get(name) else 99) <= day or (earned.get(name) else 0) >= 4
    })

    for it in Someone.all {
      expect is_qualified(first_days, it.name, day) == qualified.has(it.name)
    }

    for session in sessions {
      if session.day == day and qualified.has(session.signer) {
        earned.get_or_insert(session.trainee, 0) += session.minutes
      }
    }
  }
}
