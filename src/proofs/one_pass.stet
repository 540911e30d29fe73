// Why one pass through the sessions gives the answer that the rule asks for.
part of qualifying

spec fn total_of(totals: Map<Text, Int>, person: Str) -> Int { totals.get(person) else 0 }

// The rule holds of the sessions that are `done`, and `totals` has everyone's counted minutes.
spec fn is_tally(done: [Session], roster: Roster, totals: Map<Text, Int>, facts: Facts) -> Bool {
  every person: Text, day: Int { is_right_for(person, day, done, roster, totals, facts) }
}

spec fn is_right_for(
  person: Str,
  day: Int,
  done: [Session],
  roster: Roster,
  totals: Map<Text, Int>,
  facts: Facts,
) -> Bool {
  minutes = minutes_before(done, roster, person, day)
  is_after_all = every session in done { session.day < day }
  has_begun(roster.first_days, person, day)
      == (has_begun(facts.founders, person, day) or minutes >= facts.required_minutes)
    and (not is_after_all or minutes == total_of(totals, person))
}

// Each suspension covers the days that it would if there were no more sessions.
spec fn are_served(done: [Session], roster: Roster, facts: Facts) -> Bool {
  are_covers_of(roster.covers, facts.suspensions)
    and every cover in roster.covers { follows_terms(cover, done, roster) }
}

spec fn is_unserved(cover: Cover) -> Bool {
  terms = cover.suspension.terms
  cover.minutes == 0
    and cover.days.first == terms.first_day
    and every day: Int { has_day(cover.days, day) == applies(terms, day, 0) }
}

// What a session that counts does to a cover.
spec fn has_taken_in(now: Cover, was: Cover, next: Session) -> Bool {
  if next.trainee != was.suspension.person_id or next.day <= was.days.first.day_number() {
    return now == was
  }

  is_completed = was.suspension.terms.lasting is :refresher(hours)
    and now.minutes >= hours * 60
    and was.days.last is none
  (now.id, now.suspension, now.days.first) == (was.id, was.suspension, was.days.first)
    and now.minutes == was.minutes + next.minutes
    and if is_completed {
      now.days.last?.day_number() == next.day
    } else {
      now.days.last == was.days.last
    }
}

spec fn is_next_cover(now: Cover, was: Cover, next: Session, roster: Roster) -> Bool {
  if may_supervise(roster, next.signer, next.day) {
    has_taken_in(now, was, next)
  } else {
    now == was
  }
}

spec fn are_next_covers(now: Roster, was: Roster, next: Session) -> Bool {
  now.covers.size == was.covers.size
    and every i, cover in was.covers { is_next_cover(now.covers[i], cover, next, was) }
}

spec fn agree_through(was: Roster, now: Roster, last: Int) -> Bool {
  every person: Text, day: Int {
    if day <= last {
      may_supervise(now, person, day) == may_supervise(was, person, day)
    }
  }
}

// A session changes nothing on or before its own day.
proof fn days_so_far_stay(next: Session, was: Roster, now: Roster) {
  require are_next_covers(now, was, next)
  require every person: Text, day: Int {
    if day <= next.day {
      has_begun(now.first_days, person, day) == has_begun(was.first_days, person, day)
    }
  }

  claim agree_through(was, now, next.day)

  prove every person: Text, day: Int {
    if day <= next.day {
      is_covered(now.covers, person, day) == is_covered(was.covers, person, day)
    }
  } by {
    prove every i, cover in was.covers {
      now.covers[i].suspension == cover.suspension
        and has_day(now.covers[i].days, day) == has_day(cover.days, day)
    }
  }
}

proof fn serving_goes_on(done: [Session], next: Session, was: Roster, now: Roster, facts: Facts) {
  require are_served(done, was, facts) and are_next_covers(now, was, next)
  require agree_through(was, now, next.day)
  require every session in done { session.day <= next.day }
  claim are_served(done + [next], now, facts)

  prove every i, cover in was.covers {
    now.covers[i].id == cover.id and now.covers[i].suspension == cover.suspension
  }

  prove every i, cover in now.covers { follows_terms(cover, done + [next], now) } by {
    cover_goes_on(done, next, was, now, was.covers[i], cover)
  }
}

proof fn cover_goes_on(
  done: [Session],
  next: Session,
  was: Roster,
  now: Roster,
  before: Cover,
  after: Cover,
) {
  require follows_terms(before, done, was) and is_next_cover(after, before, next, was)
  require agree_through(was, now, next.day)
  require every session in done { session.day <= next.day }
  claim follows_terms(after, done + [next], now)

  it = before.suspension
  prove after.suspension == it
  prove every day: Int {
    (done + [next]).sum(one => refresher_credit(one, now, it, day))
      == done.sum(one => refresher_credit(one, was, it, day)) + refresher_credit(next, was, it, day)
  } by {
    sum_same(
      done,
      one => refresher_credit(one, now, it, day),
      one => refresher_credit(one, was, it, day),
    )
  }

  // After the last session, every day begins with the same hours done.
  prove every day: Int {
    if day > next.day {
      done.sum(one => refresher_credit(one, was, it, day)) == before.minutes
    }
  } by {
    sum_same(
      done,
      one => refresher_credit(one, was, it, day),
      one => refresher_credit(one, was, it, after_every_day),
    )
  }

  prove (before.days.last is none) == has_day(before.days, after_every_day)
  prove (before.days.last is none) == applies(it.terms, after_every_day, before.minutes)
}

proof fn tally_goes_on(
  done: [Session],
  next: Session,
  was: Roster,
  totals: Map<Text, Int>,
  now: Roster,
  new_totals: Map<Text, Int>,
  facts: Facts,
) {
  require is_tally(done, was, totals, facts) and agree_through(was, now, next.day)
  require every session in done { session.day <= next.day }
  require every person: Text {
    total_of(new_totals, person)
      == total_of(totals, person) + credit(next, was, person, next.day + 1)
  }

  require every person: Text, day: Int {
    has_begun(now.first_days, person, day)
      == (has_begun(was.first_days, person, day)
        or (credit(next, was, person, day) > 0
          and total_of(new_totals, person) >= facts.required_minutes))
  }

  claim is_tally(done + [next], now, new_totals, facts)

  prove every person: Text, day: Int {
    is_right_for(person, day, done + [next], now, new_totals, facts)
  } by {
    sum_same(done, it => credit(it, now, person, day), it => credit(it, was, person, day))
  }
}

proof fn order_is_ignored(sorted: [Session], roster: Roster, totals: Map<Text, Int>, facts: Facts) {
  require is_permutation(sorted, facts.sessions) and is_tally(sorted, roster, totals, facts)
  require are_served(sorted, roster, facts)
  claim follows_rule(roster, facts)

  prove every cover in roster.covers { follows_terms(cover, facts.sessions, roster) } by {
    prove every day: Int {
      facts.sessions.sum(it => refresher_credit(it, roster, cover.suspension, day))
        == sorted.sum(it => refresher_credit(it, roster, cover.suspension, day))
    } by {
      permutation_sum(
        sorted,
        facts.sessions,
        it => refresher_credit(it, roster, cover.suspension, day),
      )
    }
  }

  // Sorting the sessions doesn't change anyone's total.
  prove every person: Text, day: Int {
    minutes_before(facts.sessions, roster, person, day)
        == minutes_before(sorted, roster, person, day)
      and is_right_for(person, day, sorted, roster, totals, facts)
  } by {
    // Sorting the sessions leaves each sum as it was.
    permutation_sum(sorted, facts.sessions, it => credit(it, roster, person, day))
  }
}
