// The rule that the whole app is about: who is qualified on a rig, and from which day. Nothing here
// is saved. It's worked out afresh from the signed entries, so a strike can't leave anything stale.
part proofs/one_pass

import time
import ./records { Minutes }

pub type Day = time.DayNumber

// A signed entry that hasn't been struck.
pub data Session { trainee: Text, signer: Text, day: Day, minutes: Minutes }

// The first day on which each person is qualified, by their id.
pub type FirstDays = Map<Text, Int>

// All that decides who is qualified on one rig. The sessions may be in any order.
pub data Facts { required_minutes: Int, founders: FirstDays, sessions: List<Session> }
  where required_minutes >= 1

// ## The rule

pub spec fn has_begun(first_days: FirstDays, person: Str, day: Int) -> Bool {
  first_days.get(person) is some(first) and first <= day
}

// What a session gives `person` by the morning of `day`. That's nothing unless its signer was
// qualified on the day worked.
pub spec fn credit(session: Session, first_days: FirstDays, person: Str, day: Int) -> Int {
  was_supervised = has_begun(first_days, session.signer, session.day)
  if session.trainee == person and session.day < day and was_supervised {
    session.minutes
  } else {
    0
  }
}

pub spec fn minutes_before(
  sessions: [Session],
  first_days: FirstDays,
  person: Str,
  day: Int,
) -> Int {
  sessions.sum(session => credit(session, first_days, person, day))
}

// On any day, the people who are qualified are just the founders by then, and those with enough
// counted hours from earlier days.
pub spec fn follows_rule(first_days: FirstDays, facts: Facts) -> Bool {
  every person: Text, day: Int {
    has_begun(first_days, person, day)
      == (has_begun(facts.founders, person, day)
        or minutes_before(facts.sessions, first_days, person, day) >= facts.required_minutes)
  }
}

// ## Working it out

pub fn is_qualified(first_days: FirstDays, person: Str, day: Int) -> Bool {
  claim result == has_begun(first_days, person, day)

  day >= (first_days.get(person) else return false)
}

// One pass in the order of the days is enough, since a session can only qualify someone for later
// days, and so can't change whether an earlier one counted.
pub fn first_days_of(facts: Facts) -> FirstDays {
  claim follows_rule(result, facts)

  var first_days = copy facts.founders, totals = Map<Text, Int>()
  sessions = facts.sessions.sorted_by(session => session.day)
  for done, session in sessions {
    invariant is_tally(sessions[..done], first_days, totals, facts)

    spec (earlier_days, earlier_totals) = (first_days, totals)
    if is_qualified(first_days, session.signer, session.day) {
      total = (totals.get(session.trainee) else 0) + session.minutes
      totals[session.trainee] = total
      next_day = session.day + 1
      if total >= facts.required_minutes
          and not is_qualified(first_days, session.trainee, next_day) {
        first_days[session.trainee] = next_day
      }
    }

    proof tally_goes_on(
      sessions[..done],
      session,
      earlier_days,
      earlier_totals,
      first_days,
      totals,
      facts,
    )
  }

  proof order_is_ignored(sessions, first_days, totals, facts)
  first_days
}
