// The days on which someone is qualified, as unbroken spans.
part proofs/same_days

import time
import ./records { Span }

pub spec fn has_day(span: Span, day: Int) -> Bool {
  span.first.day_number() <= day and not (span.last is some(last) and last.day_number() < day)
}

pub spec fn have_day(spans: [Span], day: Int) -> Bool {
  any span in spans { has_day(span, day) }
}

// They're in order, and each is followed by a day that's in none of them. So there's only one way
// to write the same days.
pub spec fn are_tidy(spans: [Span]) -> Bool {
  are_apart = every i, span in spans {
    every j, later in spans {
      if i < j {
        span.last is some(last) and last.day_number() + 1 < later.first.day_number()
      }
    }
  }

  are_apart and every span in spans {
    if span.last is some(last) { last.day_number() < last_of_all_days }
  }
}

pub const last_of_all_days = 2_932_896

// Every day from `start` on that isn't in one of the `gaps`. Those may overlap, in any order.
pub fn around(start: time.Date, gaps: [Span]) -> List<Span> {
  proved require gaps.size < 1 << 32  // No Map has more, and the result then has room.
  claim never panics
  claim are_tidy(result)
  claim every day: time.DayNumber {
    have_day(result, day) == (start.day_number() <= day and not have_day(gaps, day))
  }

  var spans = List<Span>(), first = start
  in_order = gaps.sorted_by(it => it.first.day_number())
  for done, gap in in_order {
    invariant are_tidy(spans) and spans.size <= done
    invariant every span in spans {
      span.last is some(last)
        and last.day_number() + 1 < first.day_number()
        and every i in done..in_order.size { last.day_number() < in_order[i].first.day_number() }
    }

    invariant every day: time.DayNumber {
      (have_day(spans, day) or first.day_number() <= day)
        == (start.day_number() <= day and not have_day(in_order[..done], day))
    }

    if first < gap.first {
      spans.push(Span { first, last: time.Date.from_day_number(gap.first.day_number() - 1) })
    }

    // The calendar's last day has none after it.
    next = time.DayNumber.of((gap.last else return spans).day_number() + 1) else return spans
    first = max(first, time.Date.from_day_number(next))
  }

  spans.push(Span { first, last: none })
  spans
}
