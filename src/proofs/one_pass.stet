// Why one pass through the sessions gives the answer that the rule asks for.
part of qualifying

spec fn total_of(totals: Map<Text, Int>, person: Str) -> Int { totals.get(person) else 0 }

// The rule holds of the sessions that are `done`, and `totals` has everyone's counted minutes.
spec fn is_tally(done: [Session], roster: Roster, totals: Map<Text, Int>, facts: Facts) -> Bool {
  every person: Text, day: Int { is_right_for(person, day, done, roster, totals, facts) }
}

spec fn is_right_for(
  person: Str,
  day: Int,
  done: [Session],
  roster: Roster,
  totals: Map<Text, Int>,
  facts: Facts,
) -> Bool {
  minutes = minutes_before(done, roster, person, day)
  is_after_all = every session in done { session.day < day }
  has_begun(roster.first_days, person, day)
      == (has_begun(facts.founders, person, day) or minutes >= facts.required_minutes)
    and (not is_after_all or minutes == total_of(totals, person))
}

// Each suspension covers the days that it would if there were no more sessions.
spec fn are_served(done: [Session], roster: Roster, facts: Facts) -> Bool {
  are_covers_of(roster.covers, facts.suspensions)
    and every cover in roster.covers { follows_terms(cover, done, roster) }
}

proof fn tally_goes_on(
  done: [Session],
  next: Session,
  was: Roster,
  totals: Map<Text, Int>,
  now: Roster,
  new_totals: Map<Text, Int>,
  facts: Facts,
) {
  require is_tally(done, was, totals, facts)
  require every session in done { session.day <= next.day }
  require every person: Text {
    total_of(new_totals, person)
      == total_of(totals, person) + credit(next, was, person, next.day + 1)
  }

  require every person: Text, day: Int {
    has_begun(now.first_days, person, day)
      == (has_begun(was.first_days, person, day)
        or (credit(next, was, person, day) > 0
          and total_of(new_totals, person) >= facts.required_minutes))
  }

  claim is_tally(done + [next], now, new_totals, facts)

  prove every person: Text, day: Int {
    is_right_for(person, day, done + [next], now, new_totals, facts)
  } by {
    sum_same(done, it => credit(it, now, person, day), it => credit(it, was, person, day))
  }
}

proof fn order_is_ignored(sorted: [Session], roster: Roster, totals: Map<Text, Int>, facts: Facts) {
  require is_permutation(sorted, facts.sessions) and is_tally(sorted, roster, totals, facts)
  claim follows_rule(roster, facts)

  // Sorting the sessions doesn't change anyone's total.
  prove every person: Text, day: Int {
    minutes_before(facts.sessions, roster, person, day)
        == minutes_before(sorted, roster, person, day)
      and is_right_for(person, day, sorted, roster, totals, facts)
  } by {
    // Sorting the sessions leaves each sum as it was.
    permutation_sum(sorted, facts.sessions, it => credit(it, roster, person, day))
  }
}
