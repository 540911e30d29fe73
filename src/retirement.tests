// What a retired rig still takes.
import time
import server/scenarios { move_clock }
import ./account
import ./entries { Hours }
import ./lab { Lab, new_lab }
import ./main { play }
import ./reading
import ./records { Minutes }

fn march(day: Int) -> time.Date { time.Date.of(2027, 3, day) else panic("not a day in March") }

fn skip_to(lab: Lab, day: time.Date) {
  today = lab.head.send(Server.account.me()).today
  move_clock(day.start_of_day() - today.start_of_day())
}

// Returns the id of the entry that Cy hands in for this one.
fn correct(lab: Lab, id: Str, day: time.Date, minutes: Minutes) -> Text {
  lab.cy.client.send(Server.entries.correct(id, Hours { ..lab.hours(lab.ann, 1, minutes), day }))
}

// Cy has a minute waiting for February 3. The rig is retired on March 10, and edited on the 15th.
fn retire_with_a_minute_waiting(lab: Lab) -> Text {
  id = lab.hand_in(lab.cy, lab.ann, 3, 1)
  skip_to(lab, march(10))
  lab.edit_rig(it => { it.is_retired = true })
  skip_to(lab, march(15))
  lab.edit_rig(it => { it.description = "Sold" })
  id
}

test "a correction moves work no later than the day that its rig was retired" with scenarios {
  play(() => {
    lab = new_lab()
    id = retire_with_a_minute_waiting(lab)
    skip_to(lab, march(20))
    expect correct(lab, id, march(11), 1) fails e and e.message.contains("March 10, 2027")
    expect lab.cy.client.send(Server.reading.entry(id)).row.verdict is :waiting
    _ = correct(lab, id, march(10), 120)
  })
}
