// Where qualifications come from, in the terms of the people who rely on them. None of this runs.
part of ledger

// The whole rule, for one person and one day.
pub proof fn the_rule(ledger: Ledger, person: Str, day: Int) {
  spec minutes = ledger.log.lines.sum(line => earned(line.entry, ledger.roster, person, day))
  claim ledger.qualifies(person, day)
    == ((is_founder(ledger.log, person, day) or minutes >= ledger.log.rig.required_hours * 60)
      and not ledger.suspends(person, day))

  covers_are_suspensions(ledger, person, day)
}

proof fn covers_are_suspensions(ledger: Ledger, person: Str, day: Int) {
  claim qualifying.is_covered(ledger.roster.covers, person, day) == ledger.suspends(person, day)

  prove every cover in ledger.roster.covers {
    ledger.log.suspensions.get(cover.id) == cover.suspension
      and has_day(cover.days, day) == ledger.is_in_force(cover.suspension, day)
  }
}

// No hours count if their signer was suspended on the day worked.
pub proof fn suspended_signatures_are_void(ledger: Ledger, entry: Entry) {
  require ledger.suspends(entry.work.supervisor_id, entry.work.day.day_number())
  claim ledger.verdict(entry) is not :counts

  covers_are_suspensions(ledger, entry.work.supervisor_id, entry.work.day.day_number())
}

// Nobody is qualified out of nothing. Whoever isn't a founder was signed for by someone who was
// qualified on an earlier day, so going back from signer to signer has to end at a founder.
pub proof fn every_line_leads_back(ledger: Ledger, person: Str, day: Int) {
  require ledger.qualifies(person, day) and not is_founder(ledger.log, person, day)
  claim any line in ledger.log.lines {
    line.entry.work.trainee_id == person
      and line.entry.work.day.day_number() < day
      and counts(line.entry, ledger.roster)
  }
}

// However people sign for each other, nobody is qualified until there's a founder.
pub proof fn nobody_precedes_the_founders(ledger: Ledger, day: Int) {
  require every person: Text { not is_founder(ledger.log, person, day) }
  claim every person: Text, earlier: Int {
    if earlier <= day { not ledger.qualifies(person, earlier) }
  }

  decreases day - before_every_day

  if day > before_every_day { nobody_precedes_the_founders(ledger, day - 1) }
  prove every person: Text, earlier: Int {
    if earlier <= day { not ledger.qualifies(person, earlier) }
  } by {
    if ledger.qualifies(person, earlier) { every_line_leads_back(ledger, person, earlier) }
  }
}

// A teacher was always qualified before their trainee, so the drawing never goes round in a circle.
pub proof fn teachers_come_first(ledger: Ledger, teacher_id: Str, trainee_id: Str) {
  require ledger.minutes_taught(teacher_id, trainee_id) > 0
  claim ledger.qualified_from(teacher_id) is some(first)
    and not (ledger.qualified_from(trainee_id) is some(theirs) and theirs <= first)
}
