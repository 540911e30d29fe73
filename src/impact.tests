// Each shift as a line, so that a test can compare them with an answer that's written by hand.
pub fn lines_of(impact: Impact) -> List<Text> {
  impact.shifts.map(
    shift => "{shift.person.name}: {day_text(shift.was)} to {day_text(shift.becomes)}"
  )
}

fn day_text(date: time.Date?) -> Text {
  if date is some(known) { "{known.day}" } else { "never" }
}
