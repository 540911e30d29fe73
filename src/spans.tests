import ./lab { march }

fn span(first: Int, last: Int?) -> Span { Span { first: march(first), last: last.map(march) } }

test "gaps that overlap or touch make one break, in whatever order they come" {
  gaps = [span(20, 20), span(12, 13), span(10, 14), span(15, 16), span(1, 2)]
  expect around(march(3), gaps) == [span(3, 9), span(17, 19), span(21, none)]
  expect around(march(3), []) == [span(3, none)]
}

test "a gap can put off the first qualified day, or leave no day at all" {
  expect around(march(3), [span(each(1, 3), 4)]) == [span(5, none)]
  expect around(march(3), [span(each(1, 3), none)]).is_empty()
}

test "nothing follows a gap that runs to the end of the calendar" {
  forever = Span { first: march(10), last: time.Date { year: 9_999, month: 12, day: 31 } }
  expect around(march(3), [forever]) == [span(3, 9)]
}
