// The rule that the whole app is about: who is qualified on a rig, and on which days. Nothing here
// is saved. It's worked out afresh from the signed entries, so a strike can't leave anything stale.
part proofs/one_pass

import time
import ../share/day_spans
import ./spans { has_day, last_of_all_days }
import ./records { Minutes, Span, Suspension, Terms }

pub type Day = time.DayNumber

// A signed entry that hasn't been struck.
pub data Session { trainee: Text, signer: Text, day: Day, minutes: Minutes }

// The day from which each person's founding or hours would qualify them, by their id.
pub type FirstDays = Map<Text, Int>

// A suspension, with the `days` that it has turned out to cover. `minutes` has its person's counted
// hours from after its first day, which are what go toward a refresher.
pub data Cover { id: Text, suspension: Suspension, days: Span, minutes: Int }

// Someone is qualified from their first day on, apart from the days that they're suspended.
pub data Roster { first_days: FirstDays, covers: List<Cover> }

// All that decides who is qualified on one rig. The sessions may be in any order.
pub data Facts {
  required_minutes: Int,
  founders: FirstDays,
  sessions: List<Session>,
  suspensions: Map<Text, Suspension> = Map(),  // by id
} where required_minutes >= 1

// ## The rule

pub spec fn has_begun(first_days: FirstDays, person: Str, day: Int) -> Bool {
  first_days.get(person) is some(first) and first <= day
}

pub spec fn is_covered(covers: [Cover], person: Str, day: Int) -> Bool {
  any cover in covers {
    cover.suspension.person_id == person and has_day(cover.days, day)
  }
}

pub spec fn may_supervise(roster: Roster, person: Str, day: Int) -> Bool {
  has_begun(roster.first_days, person, day) and not is_covered(roster.covers, person, day)
}

// What a session gives `person` by the morning of `day`. That's nothing unless its signer was
// qualified on the day worked.
pub spec fn credit(session: Session, roster: Roster, person: Str, day: Int) -> Int {
  was_supervised = may_supervise(roster, session.signer, session.day)
  if session.trainee == person and session.day < day and was_supervised {
    session.minutes
  } else {
    0
  }
}

pub spec fn minutes_before(sessions: [Session], roster: Roster, person: Str, day: Int) -> Int {
  sessions.sum(session => credit(session, roster, person, day))
}

// What a session gives toward a refresher by the morning of `day`.
pub spec fn refresher_credit(session: Session, roster: Roster, it: Suspension, day: Int) -> Int {
  is_later = session.day > it.terms.first_day.day_number()
  if is_later { credit(session, roster, it.person_id, day) } else { 0 }
}

// Whether a suspension covers `day`, if that begins with these minutes of a refresher done.
pub spec fn applies(terms: Terms, day: Int, refresher_minutes: Int) -> Bool {
  terms.first_day.day_number() <= day and match terms.lasting {
    :through(last_day) => day <= last_day.day_number()
    :refresher(hours) => refresher_minutes < hours * 60
    :further_notice => true
  }
}

pub const after_every_day = last_of_all_days + 1

pub spec fn follows_terms(cover: Cover, sessions: [Session], roster: Roster) -> Bool {
  it = cover.suspension
  has_its_days = every day: Int {
    has_day(cover.days, day)
      == applies(it.terms, day, sessions.sum(session => refresher_credit(session, roster, it, day)))
  }

  has_its_days
    and cover.days.first == it.terms.first_day
    and cover.minutes
      == sessions.sum(session => refresher_credit(session, roster, it, after_every_day))
}

// There's one cover for each suspension, and no other.
pub spec fn are_covers_of(covers: [Cover], suspensions: Map<Text, Suspension>) -> Bool {
  misses_none = every id: Text {
    if suspensions.has(id) {
      any cover in covers { cover.id == id }
    }
  }

  misses_none
    and covers.size == suspensions.size
    and covers.all_distinct(cover => cover.id)
    and every cover in covers { suspensions.get(cover.id) == cover.suspension }
}

// On any day, the people who have begun are just the founders by then, and those with enough
// counted hours from earlier days. Each suspension covers just the days that its terms say.
pub spec fn follows_rule(roster: Roster, facts: Facts) -> Bool {
  has_first_days = every person: Text, day: Int {
    has_begun(roster.first_days, person, day)
      == (has_begun(facts.founders, person, day)
        or minutes_before(facts.sessions, roster, person, day) >= facts.required_minutes)
  }

  has_first_days
    and are_covers_of(roster.covers, facts.suspensions)
    and every cover in roster.covers { follows_terms(cover, facts.sessions, roster) }
}

// ## Working it out

fn has_reached(first_days: FirstDays, person: Str, day: Int) -> Bool {
  claim result == has_begun(first_days, person, day)

  day >= (first_days.get(person) else return false)
}

pub fn Cover.suspends(self, person: Str, day: Int) -> Bool {
  @suspension.person_id == person and day_spans.includes(@days.first, @days.last, day)
}

pub fn Roster.is_suspended(self, person: Str, day: Int) -> Bool {
  claim result == is_covered(@covers, person, day)

  @covers.any(cover => cover.suspends(person, day))
}

pub fn Roster.is_qualified(self, person: Str, day: Int) -> Bool {
  claim result == may_supervise(self, person, day)

  has_reached(@first_days, person, day) and not @is_suspended(person, day)
}

// One pass in the order of the days is enough, since a session can only qualify someone, or end
// their suspension, for later days. So it can't change whether an earlier one counted.
pub fn roster_of(facts: Facts) -> Roster {
  claim follows_rule(result, facts)

  var roster = Roster { first_days: facts.founders, covers: facts.suspensions.map(new_cover) }
  var totals = Map<Text, Int>()
  sessions = facts.sessions.sorted_by(session => session.day)
  for done, session in sessions {
    invariant is_tally(sessions[..done], roster, totals, facts)
    invariant are_served(sessions[..done], roster, facts)

    spec (earlier, earlier_totals) = (roster, totals)
    if roster.is_qualified(session.signer, session.day) {
      total = (totals.get(session.trainee) else 0) + session.minutes
      totals[session.trainee] = total
      next_day = session.day + 1
      if total >= facts.required_minutes
          and not has_reached(roster.first_days, session.trainee, next_day) {
        roster.first_days[session.trainee] = next_day
      }

      for edit cover in roster.covers { cover.count(session) }
    }

    proof days_so_far_stay(session, earlier, roster)
    proof serving_goes_on(sessions[..done], session, earlier, roster, facts)
    proof tally_goes_on(sessions[..done], session, earlier, earlier_totals, roster, totals, facts)
  }

  proof order_is_ignored(sessions, roster, totals, facts)
  roster
}

// A refresher has no end until some hours complete it.
fn new_cover(id: Text, suspension: Suspension) -> Cover {
  claim result.id == id and result.suspension == suspension and is_unserved(result)

  terms = suspension.terms
  last = if terms.lasting is :through(last_day) { some(last_day) } else { none }
  Cover { id, suspension, days: Span { first: terms.first_day, last }, minutes: 0 }
}

// Takes in a session whose hours count.
fn Cover.count(edit self, session: Session) {
  claim has_taken_in(self, old self, session)

  if session.trainee != @suspension.person_id or session.day <= @days.first.day_number() { return }
  @minutes += session.minutes
  if @suspension.terms.lasting is :refresher(hours)
      and @minutes >= hours * 60
      and @days.last is none {
    @days.last = time.Date.from_day_number(session.day)
  }
}
