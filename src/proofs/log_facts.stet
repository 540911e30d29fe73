// Why the rule about sessions, which src/qualifying.stet follows, is the rule about the log.
part of ledger

const before_every_day = -719_529

proof fn facts_say_the_same(log: RigLog, facts: Facts, roster: Roster) {
  require qualifying.follows_rule(roster, facts)
  require facts.required_minutes == log.rig.required_hours * 60
  require every id: Text { facts.founders.get(id) == log.founders.get(id)?.day_number() }
  require identical(facts.suspensions, log.suspensions)
  require facts.sessions
    == log.lines
      .filter(line => line.entry.status is :signed and not line.entry.is_struck)
      .map(line => session_of(line.entry))
  claim follows_log(roster, log)

  prove every person: Text, day: Int {
    qualifying.minutes_before(facts.sessions, roster, person, day)
      == log.lines.sum(line => earned(line.entry, roster, person, day))
  }

  prove every cover in roster.covers { follows_lines(cover, roster, log.lines) } by {
    refreshers_say_the_same(log.lines, facts.sessions, roster, cover.suspension)
    prove facts.sessions.sum(
      it => qualifying.refresher_credit(it, roster, cover.suspension, after_every_day)
    ) == log.lines.sum(line => refreshed(line.entry, roster, cover.suspension, after_every_day))
  }
}

proof fn refreshers_say_the_same(
  lines: [Line],
  sessions: [Session],
  roster: Roster,
  it: Suspension,
) {
  require sessions
    == lines
      .filter(line => line.entry.status is :signed and not line.entry.is_struck)
      .map(line => session_of(line.entry))
  claim every day: Int {
    sessions.sum(session => qualifying.refresher_credit(session, roster, it, day))
      == lines.sum(line => refreshed(line.entry, roster, it, day))
  }
}
