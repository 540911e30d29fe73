// Whether a span of days has a given one, for both the page and the server. `Span` itself is saved,
// and stays with the server's other rows.
import time

// With no `last`, the span has no end.
pub fn includes(first: time.Date, last: time.Date?, day_number: Int) -> Bool {
  first.day_number() <= day_number <= (last?.day_number() else day_number)
}
