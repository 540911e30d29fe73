// Why the rule about sessions, which src/qualifying.stet follows, is the rule about the log.
part of ledger

const before_every_day = -719_529

proof fn facts_say_the_same(log: RigLog, facts: Facts, first_days: FirstDays) {
  require qualifying.follows_rule(first_days, facts)
  require facts.required_minutes == log.rig.required_hours * 60
  require every id: Text { facts.founders.get(id) == log.founders.get(id)?.day_number() }
  require facts.sessions
    == log.lines
      .filter(line => line.entry.status is :signed and not line.entry.is_struck)
      .map(line => session_of(line.entry))
  claim follows_log(first_days, log)

  prove every person: Text, day: Int {
    qualifying.minutes_before(facts.sessions, first_days, person, day)
      == log.lines.sum(line => earned(line.entry, first_days, person, day))
  }
}
