// What the lab head's corrections can and can't do to people, stated of the functions that work out
// each preview. None of this runs.
part of ledger

// A strike never qualifies anyone on a day when they weren't qualified before.
pub proof fn a_strike_helps_nobody(before: Ledger, entry_id: Str, person: Str, day: Int) {
  claim if before.with_strike(entry_id, true).qualifies(person, day) {
    before.qualifies(person, day)
  }

  more_is_never_worse(before.with_strike(entry_id, true), before, day)
}

// A suspension still covers every day that it did before a strike.
pub proof fn a_strike_ends_no_suspension(before: Ledger, entry_id: Str, it: Suspension, day: Int) {
  claim if before.is_in_force(it, day) { before.with_strike(entry_id, true).is_in_force(it, day) }

  after = before.with_strike(entry_id, true)
  more_is_never_worse(after, before, day)
  more_ends_no_later(after, before, it, day)
}

pub proof fn a_reinstatement_harms_nobody(before: Ledger, entry_id: Str, person: Str, day: Int) {
  claim if before.qualifies(person, day) {
    before.with_strike(entry_id, false).qualifies(person, day)
  }

  more_is_never_worse(before, before.with_strike(entry_id, false), day)
}

// Neither changes anyone's standing on or before the day that the entry's hours were worked. If the
// entry isn't signed, neither changes anyone's standing at all.
pub proof fn a_strike_leaves_the_past_alone(
  before: Ledger,
  entry_id: Str,
  is_struck: Bool,
  person: Str,
  day: Int,
) {
  require every line in before.log.lines {
    if line.id == entry_id and line.entry.status is :signed {
      day <= line.entry.work.day.day_number()
    }
  }

  claim before.with_strike(entry_id, is_struck).qualifies(person, day)
    == before.qualifies(person, day)

  after = before.with_strike(entry_id, is_struck)
  more_is_never_worse(before, after, day)
  more_is_never_worse(after, before, day)
}

// Taking a founder off, or moving their day later, never helps anyone. Naming one, or moving their
// day earlier, never harms anyone.
pub proof fn a_founding_pushes_one_way(
  before: Ledger,
  founder_id: Str,
  since: time.Date?,
  person: Str,
  day: Int,
) {
  spec after = before.with_founder(founder_id, since)
  spec is_sooner =
    since is some(new_day) and not is_founder(before.log, founder_id, new_day.day_number())
  claim if is_sooner and before.qualifies(person, day) { after.qualifies(person, day) }
  claim if not is_sooner and after.qualifies(person, day) { before.qualifies(person, day) }

  if is_sooner {
    more_is_never_worse(before, after, day)
  } else {
    more_is_never_worse(after, before, day)
  }
}

// A new suspension never qualifies anyone on a day when they weren't, and changes nobody's standing
// before its first day.
pub proof fn a_suspension_helps_nobody(
  before: Ledger,
  id: Str,
  it: Suspension,
  person: Str,
  day: Int,
) {
  require not before.log.suspensions.has(id)

  spec after = before.with_suspension(id, it)
  claim if after.qualifies(person, day) { before.qualifies(person, day) }
  claim if day < it.terms.first_day.day_number() {
    after.qualifies(person, day) == before.qualifies(person, day)
  }

  more_is_never_worse(after, before, day)
  if day < it.terms.first_day.day_number() { more_is_never_worse(before, after, day) }
}

pub proof fn cancelling_harms_nobody(before: Ledger, id: Str, person: Str, day: Int) {
  claim if before.qualifies(person, day) { before.with_suspension(id, none).qualifies(person, day) }

  more_is_never_worse(before, before.with_suspension(id, none), day)
}
