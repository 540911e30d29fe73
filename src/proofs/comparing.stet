// How the qualifications of two logs compare. None of this runs.
part of ledger

spec fn is_signed_before(line: Line, day: Int) -> Bool {
  line.entry.status is :signed
    and not line.entry.is_struck
    and line.entry.work.day.day_number() < day
}

// Up to `day`, `more` has every founder and every signed entry that `less` has, and no suspension
// that it hasn't.
pub spec fn is_within(less: RigLog, more: RigLog, day: Int) -> Bool {
  has_founders = every person: Text, earlier: Int {
    if earlier <= day and is_founder(less, person, earlier) { is_founder(more, person, earlier) }
  }

  has_entries = every line in less.lines {
    if is_signed_before(line, day) { more.lines.has(line) }
  }

  adds_no_suspension = every id: Text {
    if more.suspensions.get(id) is some(it) and it.terms.first_day.day_number() <= day {
      less.suspensions.get(id) == it
    }
  }

  less.rig.required_hours == more.rig.required_hours
    and has_founders
    and has_entries
    and adds_no_suspension
}

// More founders, more signed hours and fewer suspensions never cost anyone their qualification.
pub proof fn more_is_never_worse(less: Ledger, more: Ledger, day: Int) {
  require is_within(less.log, more.log, day)
  claim every person: Text, earlier: Int {
    if earlier <= day and less.qualifies(person, earlier) { more.qualifies(person, earlier) }
  }

  decreases day - before_every_day

  if day > before_every_day { more_is_never_worse(less, more, day - 1) }
  prove every person: Text, earlier: Int {
    if earlier <= day and less.qualifies(person, earlier) { more.qualifies(person, earlier) }
  } by {
    sums.sum_within(
      less.log.lines,
      more.log.lines,
      line => earned(line.entry, less.roster, person, earlier),
      line => earned(line.entry, more.roster, person, earlier),
    )
    prove has_begun(more.roster.first_days, person, earlier)
    the_rule(less, person, earlier)
    the_rule(more, person, earlier)
    prove every it: Suspension {
      if more.is_in_force(it, earlier) { less.is_in_force(it, earlier) }
    } by {
      more_ends_no_later(less, more, it, earlier)
    }
  }
}

// If no fewer hours counted before `day`, a refresher is no further from its end.
proof fn more_ends_no_later(less: Ledger, more: Ledger, it: Suspension, day: Int) {
  require every line in less.log.lines {
    if is_signed_before(line, day) { more.log.lines.has(line) }
  }

  require every person: Text, earlier: Int {
    if earlier < day and less.qualifies(person, earlier) { more.qualifies(person, earlier) }
  }

  claim if more.is_in_force(it, day) { less.is_in_force(it, day) }

  sums.sum_within(
    less.log.lines,
    more.log.lines,
    line => refreshed(line.entry, less.roster, it, day),
    line => refreshed(line.entry, more.roster, it, day),
  )
}

pub spec fn has_signed_lines_of(mine: RigLog, yours: RigLog) -> Bool {
  every line in yours.lines {
    if line.entry.status is :signed { mine.lines.has(line) }
  }
}

// The two have the same signed entries, and give the same answers.
pub spec fn Ledger.agrees_with(self, other: Ledger) -> Bool {
  has_signed_lines_of(@log, other.log)
    and has_signed_lines_of(other.log, @log)
    and every person: Text, day: Int { @qualifies(person, day) == other.qualifies(person, day) }
    and every person: Text { @qualified_days(person) == other.qualified_days(person) }
}

// Neither the unsigned entries nor the order of the entries makes any difference.
pub proof fn same_log_same_answers(mine: Ledger, yours: Ledger) {
  require mine.log.rig.required_hours == yours.log.rig.required_hours
  require every person: Text {
    mine.log.founders.get(person) == yours.log.founders.get(person)
  }

  require every id: Text {
    mine.log.suspensions.get(id) == yours.log.suspensions.get(id)
  }

  require has_signed_lines_of(mine.log, yours.log) and has_signed_lines_of(yours.log, mine.log)
  claim mine.agrees_with(yours)

  prove every person: Text, day: Int {
    mine.qualifies(person, day) == yours.qualifies(person, day)
  } by {
    more_is_never_worse(mine, yours, day)
    more_is_never_worse(yours, mine, day)
  }

  prove every person: Text { mine.qualified_days(person) == yours.qualified_days(person) } by {
    spans.same_days_same_spans(mine.qualified_days(person), yours.qualified_days(person))
  }
}
