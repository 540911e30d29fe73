// How a suspension is put into words.
import locale
import ../../src/records { Lasting, Terms }

pub fn text(terms: Terms) -> Text {
  "from {locale.date(terms.first_day)} {lasting_text(terms.lasting)}"
}

fn lasting_text(lasting: Lasting) -> Text {
  match lasting {
    :through(last_day) => "through {locale.date(last_day)}"
    :refresher(hours) => "until a refresher of {hours} h"
    :further_notice => "until further notice"
  }
}
