// Each shift as a line, so that a test can compare them with an answer that's written by hand.
// Days with no end are written as just their first, so "3-9 15" has a break from the 10th to the
// 14th.
pub fn lines_of(impact: Impact) -> List<Text> {
  impact.shifts.map(
    shift => "{shift.person.name}: {days_text(shift.was)} to {days_text(shift.becomes)}"
  )
}

fn days_text(days: [Span]) -> Text {
  if days.is_empty() { return "never" }
  days.map(span => "{span.first.day}{span.last.map(last => "-{last.day}") else ""}").join(" ")
}
