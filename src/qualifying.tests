import ./records { Lasting }

// Ann founds a rig on day 0, and it takes ten hours to qualify.
fn with_sessions(take sessions: List<Session>) -> FirstDays {
  founders = Map.of(["ann"], id => (Text(id), 0))
  roster_of(Facts { required_minutes: 600, founders, sessions }).first_days
}

fn worked(trainee: Str, signer: Str, day: Day, minutes: Minutes) -> Session {
  Session { trainee, signer, day, minutes }
}

test "exactly enough hours qualify a trainee from the next day, and a minute less doesn't" {
  expect with_sessions([worked("bo", "ann", 3, 300), worked("bo", "ann", 5, 300)]).get("bo") == 6
  expect not with_sessions([worked("bo", "ann", 3, 300), worked("bo", "ann", 5, 299)]).has("bo")
}

test "someone can't supervise on the day that they finish their own hours" {
  bo = worked("bo", "ann", 5, 600)
  expect not with_sessions([bo, worked("cy", "bo", 5, 600)]).has("cy")
  expect with_sessions([worked("cy", "bo", 6, 600), bo]).get("cy") == 7
}

test "a founder's signature counts from their founding day, and not before" {
  expect not with_sessions([worked("bo", "ann", -1, 600)]).has("bo")
  expect with_sessions([worked("bo", "ann", 0, 600)]).get("bo") == 1
}

test "two trainees can't qualify each other" {
  expect with_sessions([worked("bo", "cy", 1, 600), worked("cy", "bo", 2, 600)]).keys() == ["ann"]
}

test "a founder who had already earned the hours is qualified from the earlier day" {
  founders = Map.of([("ann", 0), ("bo", 50)], it => (Text(it.0), it.1))
  facts = Facts { required_minutes: 600, founders, sessions: [worked("bo", "ann", 5, 600)] }
  expect roster_of(facts).first_days.get("bo") == 6
}

test "hours on the calendar's last day qualify someone for the day after it" {
  expect with_sessions([worked("bo", "ann", 2_932_896, 600)]).get("bo") == 2_932_897
}

// A small lab, so that generated sessions often depend on each other.
type Someone = ann | bo | cy | di | ed
type NearDay = Int where 0 <= it <= 7
type Few = Int where 1 <= it <= 3
type Length = days(NearDay) | hours(Few) | open
type Bans = List<(Someone, NearDay, Length)> where it.size <= 5

fn suspension_of(person: Someone, first: NearDay, length: Length) -> Suspension {
  lasting: Lasting = match length {
    :days(more) => :through(time.Date.from_day_number(first + more))
    :hours(hours) => :refresher(hours)
    :open => :further_notice
  }

  terms = Terms { first_day: time.Date.from_day_number(first), lasting }
  Suspension { person_id: person.name, terms }
}

test "the roster agrees with a clerk who goes through the calendar a day at a time" (
  founded: NearDay,
  rows: List<(Someone, Someone, NearDay, Few)>,
  bans: Bans,
) {
  sessions = rows.map(row => worked(row.0.name, row.1.name, row.2, row.3 * 30))
  founders = Map.of([("ann", 0), ("bo", Int(founded))], it => (Text(it.0), it.1))
  var suspensions = Map<Text, Suspension>()
  for i, ban in bans { suspensions["{i}"] = suspension_of(ban.0, ban.1, ban.2) }
  roster = roster_of(Facts { required_minutes: 120, founders, sessions, suspensions })

  var counted = List<Session>()
  for day in 0..=15 {
    qualified = Someone.all.filter(person => {
      theirs = counted.filter(it => it.trainee == person.name)
      is_banned = bans.any(((banned, first, length)) => {
        banned == person and first <= day and match length {
          :days(more) => day <= first + more
          :hours(hours) => theirs.filter(it => it.day > first).sum(it => it.minutes) < hours * 60
          :open => true
        }
      })

      expect roster.is_suspended(person.name, day) == is_banned
      not is_banned
        and ((founders.get(person.name) else 99) <= day or theirs.sum(it => it.minutes) >= 120)
    })

    for it in Someone.all {
      expect roster.is_qualified(it.name, day) == qualified.has(it)
    }

    counted += sessions.filter(it => it.day == day and qualified.any(one => one.name == it.signer))
  }
}
