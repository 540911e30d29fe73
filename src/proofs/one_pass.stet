// Why one pass through the sessions gives the answer that the rule asks for.
part of qualifying

spec fn total_of(totals: Map<Text, Int>, person: Str) -> Int { totals.get(person) else 0 }

// The rule holds of the sessions that are `done`, and `totals` has everyone's counted minutes.
spec fn is_tally(
  done: [Session],
  first_days: FirstDays,
  totals: Map<Text, Int>,
  facts: Facts,
) -> Bool {
  every person: Text, day: Int { is_right_for(person, day, done, first_days, totals, facts) }
}

spec fn is_right_for(
  person: Str,
  day: Int,
  done: [Session],
  first_days: FirstDays,
  totals: Map<Text, Int>,
  facts: Facts,
) -> Bool {
  minutes = minutes_before(done, first_days, person, day)
  is_after_all = every session in done { session.day < day }
  has_begun(first_days, person, day)
      == (has_begun(facts.founders, person, day) or minutes >= facts.required_minutes)
    and (not is_after_all or minutes == total_of(totals, person))
}

proof fn tally_goes_on(
  done: [Session],
  next: Session,
  days: FirstDays,
  totals: Map<Text, Int>,
  new_days: FirstDays,
  new_totals: Map<Text, Int>,
  facts: Facts,
) {
  require is_tally(done, days, totals, facts)
  require every session in done { session.day <= next.day }
  require every person: Text {
    total_of(new_totals, person)
      == total_of(totals, person) + credit(next, days, person, next.day + 1)
  }

  require every person: Text, day: Int {
    has_begun(new_days, person, day)
      == (has_begun(days, person, day)
        or (credit(next, days, person, day) > 0
          and total_of(new_totals, person) >= facts.required_minutes))
  }

  claim is_tally(done + [next], new_days, new_totals, facts)

  prove every person: Text, day: Int {
    is_right_for(person, day, done + [next], new_days, new_totals, facts)
  } by {
    sum_same(done, it => credit(it, new_days, person, day), it => credit(it, days, person, day))
  }
}

proof fn order_is_ignored(
  sorted: [Session],
  first_days: FirstDays,
  totals: Map<Text, Int>,
  facts: Facts,
) {
  require is_permutation(sorted, facts.sessions) and is_tally(sorted, first_days, totals, facts)
  claim follows_rule(first_days, facts)

  // Sorting the sessions doesn't change anyone's total.
  prove every person: Text, day: Int {
    minutes_before(facts.sessions, first_days, person, day)
        == minutes_before(sorted, first_days, person, day)
      and is_right_for(person, day, sorted, first_days, totals, facts)
  } by {
    // Sorting the sessions leaves each sum as it was.
    permutation_sum(sorted, facts.sessions, it => credit(it, first_days, person, day))
  }
}
