import messages
import ../../src/shown { Named }

fn span(first: Int, last: Int?) -> Span {
  Span { first: february(first), last: last.map(february) }
}

fn february(day: Int) -> time.Date {
  time.Date.of(2027, 2, day) else panic("not a day in February")
}

fn effect(take was: List<Span>, take becomes: List<Span>) -> Effect {
  effect_of(ShownShift { person: Named { id: "bo", name: "Bo" }, was, becomes })
}

test "a change that keeps someone's first day is named by the days that they lose and win" {
  (whole, broken): (List<Span>, List<Span>) = ([span(3, none)], [span(3, 9), span(15, none)])
  expect effect(whole, broken) is :interrupted and effect(broken, whole) is :restored
  expect effect(broken, [span(3, 9)]) is :interrupted and effect([span(3, 9)], broken) is :restored
  expect effect(broken, [span(3, 10), span(16, none)]) is :changed
  expect effect(whole, [span(4, 9)]) is :delayed and effect([span(4, 9)], whole) is :sooner
}

test "qualified days are put in plain words" with Intl = messages.English {} {
  expect days_text([span(3, 9), span(12, 12), span(15, none)])
    == "from Feb 3, 2027 through Feb 9, 2027 and again on Feb 12, 2027 and again from Feb 15, 2027"
  expect days_text([span(3, 3)]) == "only on Feb 3, 2027"
}
