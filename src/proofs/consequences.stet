// What follows from the rule, in the terms of the people who rely on it. None of this runs.
part of qualifying

const before_every_day = -719_529

// `after` is `before` with the session at `at` struck out.
spec fn is_strike(before: Facts, after: Facts, at: Int) -> Bool {
  0 <= at < before.sessions.size
    and after.sessions == before.sessions.without(at)
    and identical(after.founders, before.founders)
    and after.required_minutes == before.required_minutes
}

// A strike never qualifies anyone on a day when they weren't qualified before.
pub proof fn a_strike_helps_nobody(
  before: Facts,
  was: FirstDays,
  after: Facts,
  now: FirstDays,
  at: Int,
  day: Int,
) {
  require is_strike(before, after, at) and follows_rule(was, before) and follows_rule(now, after)
  claim every person: Text, earlier: Int {
    if earlier <= day and has_begun(now, person, earlier) { has_begun(was, person, earlier) }
  }

  decreases day - before_every_day

  if day > before_every_day { a_strike_helps_nobody(before, was, after, now, at, day - 1) }
  prove every person: Text, earlier: Int {
    if earlier <= day and has_begun(now, person, earlier) { has_begun(was, person, earlier) }
  } by {
    sum_le(
      after.sessions,
      it => credit(it, now, person, earlier),
      it => credit(it, was, person, earlier),
    )
    sum_without(before.sessions, at, it => credit(it, was, person, earlier))
  }
}

// A strike changes nobody's standing on or before the day that the struck hours were worked.
pub proof fn a_strike_leaves_the_past_alone(
  before: Facts,
  was: FirstDays,
  after: Facts,
  now: FirstDays,
  at: Int,
  day: Int,
) {
  require is_strike(before, after, at) and follows_rule(was, before) and follows_rule(now, after)
  require day <= before.sessions[at].day
  claim every person: Text, earlier: Int {
    if earlier <= day {
      has_begun(now, person, earlier) == has_begun(was, person, earlier)
    }
  }

  decreases day - before_every_day

  if day > before_every_day {
    a_strike_leaves_the_past_alone(before, was, after, now, at, day - 1)
  }

  prove every person: Text, earlier: Int {
    if earlier <= day {
      has_begun(now, person, earlier) == has_begun(was, person, earlier)
    }
  } by {
    sum_same(
      after.sessions,
      it => credit(it, now, person, earlier),
      it => credit(it, was, person, earlier),
    )
    sum_without(before.sessions, at, it => credit(it, was, person, earlier))
  }
}
