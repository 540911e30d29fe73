// Why comparing two lists of spans is comparing their days. None of this runs.
part of spans

pub proof fn same_days_same_spans(mine: [Span], yours: [Span]) {
  require are_tidy(mine) and are_tidy(yours)
  require every day: time.DayNumber { have_day(mine, day) == have_day(yours, day) }
  claim mine == yours
  decreases mine.size

  if mine.size > 0 { first_span(mine) }
  if yours.size > 0 { first_span(yours) }
  if mine.size == 0 or yours.size == 0 { return }
  prove mine[0].first == yours[0].first
  prove mine[0].last == yours[0].last
  prove mine[0] == yours[0]
  same_days_same_spans(mine[1..], yours[1..])
}

// It begins with the first of all the days, and runs until one is missing.
proof fn first_span(spans: [Span]) {
  require are_tidy(spans) and spans.size > 0
  claim have_day(spans, spans[0].first.day_number())
  claim every day: time.DayNumber {
    if have_day(spans, day) { spans[0].first.day_number() <= day }
  }

  claim if spans[0].last is some(last) {
    last.day_number() < last_of_all_days and not have_day(spans, last.day_number() + 1)
  }

  claim are_tidy(spans[1..])
  claim every day: time.DayNumber {
    have_day(spans[1..], day) == (have_day(spans, day) and not has_day(spans[0], day))
  }
}
