// How a suspension is put into words.
import locale
import time
import ../../share/day_spans
import ../../src/records { Lasting, Terms }
import ../../src/standings { ShownSuspension }
import ./durations

pub fn text(terms: Terms) -> Text {
  "from {locale.date(terms.first_day)} {lasting_text(terms.lasting)}"
}

fn lasting_text(lasting: Lasting) -> Text {
  match lasting {
    :through(last_day) => "through {locale.date(last_day)}"
    :refresher(hours) => "until a refresher of {hours} h"
    :further_notice => "until further notice"
  }
}

pub fn is_in_force(it: ShownSuspension, day: time.Date) -> Bool {
  day_spans.includes(it.days.first, it.days.last, day.day_number())
}

// What's left of a suspension that's in force. A refresher that's done has a last day.
pub fn outlook(it: ShownSuspension) -> Text {
  if it.days.last is some(last_day) { return "Through {locale.date(last_day)}" }
  :refresher(hours) = it.terms.lasting else return "Until further notice"
  "Refresher: {durations.text(it.minutes)} of {hours} h"
}

// This sorts the suspension with the most left first: one with no end, and then a refresher.
pub fn weight(it: ShownSuspension) -> (Int, Int) {
  if it.days.last is some(last_day) { return (2, -last_day.day_number()) }
  :refresher(hours) = it.terms.lasting else return (0, 0)
  (1, it.minutes - hours * 60)
}
