// How the qualifications of two logs compare. None of this runs.
part of ledger

spec fn is_signed_before(line: Line, day: Int) -> Bool {
  line.entry.status is :signed
    and not line.entry.is_struck
    and line.entry.work.day.day_number() < day
}

// Up to `day`, `more` has every founder and every signed entry that `less` has.
pub spec fn is_within(less: RigLog, more: RigLog, day: Int) -> Bool {
  has_founders = every person: Text, earlier: Int {
    if earlier <= day and is_founder(less, person, earlier) { is_founder(more, person, earlier) }
  }

  has_entries = every line in less.lines {
    if is_signed_before(line, day) { more.lines.has(line) }
  }

  less.rig.required_hours == more.rig.required_hours and has_founders and has_entries
}

// More founders and more signed hours never cost anyone their qualification.
pub proof fn more_is_never_worse(less: Ledger, more: Ledger, day: Int) {
  require is_within(less.log, more.log, day)
  claim every person: Text, earlier: Int {
    if earlier <= day and less.qualifies(person, earlier) { more.qualifies(person, earlier) }
  }

  decreases day - before_every_day

  if day > before_every_day { more_is_never_worse(less, more, day - 1) }
  prove every person: Text, earlier: Int {
    if earlier <= day and less.qualifies(person, earlier) { more.qualifies(person, earlier) }
  } by {
    sums.sum_within(
      less.log.lines,
      more.log.lines,
      line => earned(line.entry, less.roster, person, earlier),
      line => earned(line.entry, more.roster, person, earlier),
    )
  }
}

pub spec fn has_signed_lines_of(mine: RigLog, yours: RigLog) -> Bool {
  every line in yours.lines {
    if line.entry.status is :signed { mine.lines.has(line) }
  }
}

// The two have the same signed entries, and give the same answers.
pub spec fn Ledger.agrees_with(self, other: Ledger) -> Bool {
  has_signed_lines_of(@log, other.log)
    and has_signed_lines_of(other.log, @log)
    and every person: Text, day: Int { @qualifies(person, day) == other.qualifies(person, day) }
    and every person: Text { @qualified_days(person) == other.qualified_days(person) }
}

// Neither the unsigned entries nor the order of the entries makes any difference.
pub proof fn same_log_same_answers(mine: Ledger, yours: Ledger) {
  require mine.log.rig.required_hours == yours.log.rig.required_hours
  require every person: Text {
    mine.log.founders.get(person) == yours.log.founders.get(person)
  }

  require has_signed_lines_of(mine.log, yours.log) and has_signed_lines_of(yours.log, mine.log)
  claim mine.agrees_with(yours)

  prove every person: Text, day: Int {
    mine.qualifies(person, day) == yours.qualifies(person, day)
  } by {
    more_is_never_worse(mine, yours, day)
    more_is_never_worse(yours, mine, day)
  }
}
