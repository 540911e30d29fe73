// Where qualifications come from, in the terms of the people who rely on them. None of this runs.
part of ledger

// Nobody is qualified out of nothing. Whoever isn't a founder was signed for by someone who was
// qualified on an earlier day, so going back from signer to signer has to end at a founder.
pub proof fn every_line_leads_back(ledger: Ledger, person: Str, day: Int) {
  require ledger.qualifies(person, day) and not is_founder(ledger.log, person, day)
  claim any line in ledger.log.lines {
    line.entry.work.trainee_id == person
      and line.entry.work.day.day_number() < day
      and counts(line.entry, ledger.roster)
  }
}

// However people sign for each other, nobody is qualified until there's a founder.
pub proof fn nobody_precedes_the_founders(ledger: Ledger, day: Int) {
  require every person: Text { not is_founder(ledger.log, person, day) }
  claim every person: Text { not ledger.qualifies(person, day) }
  decreases day - before_every_day

  if day > before_every_day { nobody_precedes_the_founders(ledger, day - 1) }
}

// A teacher was always qualified before their trainee, so the drawing never goes round in a circle.
pub proof fn teachers_come_first(ledger: Ledger, teacher_id: Str, trainee_id: Str) {
  require ledger.minutes_taught(teacher_id, trainee_id) > 0
  claim ledger.qualified_from(teacher_id) is some(first)
    and not ledger.qualifies(trainee_id, first.day_number())
}
