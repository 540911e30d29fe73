// What a retired rig still takes.
import calls { Edit }
import test_tabs { css }
import time
import server/scenarios { move_clock }
import ./account
import ./calendar
import ./entries { Hours }
import ./lab { Lab, february, march, new_lab }
import ./main { play }
import ./reading
import ./records { Minutes }
import ./rigs { RigDetails }

fn skip_to(lab: Lab, day: time.Date) {
  today = lab.head.send(Server.account.me()).today
  move_clock(day.start_of_day() - today.start_of_day())
}

// Returns the id of the entry that Cy hands in for this one.
fn replace_entry(lab: Lab, id: Str, day: time.Date, minutes: Minutes) -> Text {
  lab.cy.client.send(Server.entries.correct(id, Hours { ..lab.hours(lab.ann, 1, minutes), day }))
}

// Cy has a minute waiting for February 3. The rig is retired on March 10, and edited on the 15th.
fn retire_with_a_minute_waiting(lab: Lab) -> Text {
  id = lab.hand_in(lab.cy, lab.ann, 3, 1)
  skip_to(lab, march(10))
  lab.edit_rig(it => { it.is_retired = true })
  skip_to(lab, march(15))
  lab.edit_rig(it => { it.description = "Sold" })
  id
}

test "a retired rig takes no new hours, but those handed in can be seen through" with scenarios {
  play(() => {
    lab = new_lab()
    id = lab.hand_in(lab.bo, lab.ann, 2, 60)
    details = copy lab.head.send(Server.rigs.one(lab.rig_id)).rig.details
    retiring =
      Server.rigs.update(lab.rig_id, Edit.of(details, RigDetails { ..details, is_retired: true }))
    expect lab.ann.client.send(retiring) fails e and e.kind is :forbidden
    _ = lab.head.send(retiring)

    expect lab.hand_in(lab.bo, lab.ann, 3, 60) fails e and e.message.contains("has been retired")
    corrected = lab.bo.client.send(Server.entries.correct(id, lab.hours(lab.ann, 2, 90)))
    lab.ann.client.send(Server.entries.sign(corrected))
  })
}

test "a replacement moves work no later than the day that its rig was retired" with scenarios {
  play(() => {
    lab = new_lab()
    id = retire_with_a_minute_waiting(lab)
    skip_to(lab, march(20))
    expect replace_entry(lab, id, march(11), 1) fails e and e.message.contains("March 10, 2027")
    expect lab.cy.client.send(Server.reading.entry(id)).row.verdict is :waiting
    _ = replace_entry(lab, id, march(10), 120)
  })
}

test "bringing a rig back clears its day, and retiring it again records the new one"
    with scenarios, test_tabs {
  play(() => {
    lab = new_lab()
    id = retire_with_a_minute_waiting(lab)
    tab = lab.cy.client.open_tab("/rigs/{lab.rig_id}")
    expect tab.texts(css(".retired")) == ["Retired on Mar 10, 2027"]
    skip_to(lab, march(21))
    lab.edit_rig(it => { it.is_retired = false })
    expect lab.head.send(Server.rigs.one(lab.rig_id)).rig.retired_on is none
    skip_to(lab, march(25))
    lab.edit_rig(it => { it.is_retired = true })
    tab.reload()
    expect tab.texts(css(".retired")) == ["Retired on Mar 25, 2027"]

    skip_to(lab, march(30))
    tab.visit("/entries/{id}/correct")
    tab.type("Day worked", each("2027-03-26", "2027-04-26"))
    tab.click("Hand in")
    expect tab.texts(css(".field-error"))
      == ["That rig has been retired, so the last day allowed for this entry is March 25, 2027."]
    tab.type("Day worked", "2027-03-25")
    tab.click("Hand in")
    expect tab.texts(css("h1")) == ["Cy, Mar 25, 2027"]
  })
}

test "a rig is retired on the lab's day, even if it's added that way" with scenarios {
  play(() => {
    lab = new_lab()
    move_clock(19h)  // It's Tuesday in UTC, and 11 on Monday night in Ottawa.
    lab.edit_rig(it => { it.is_retired = true })
    probe = RigDetails { name: "Probe", description: "", required_hours: 5, is_retired: true }
    _ = lab.head.send(Server.rigs.add(probe))
    expect lab.head.send(Server.rigs.list()).map(it => it.retired_on) == [march(1), march(1)]
  })
}

test "an entry that a change of zone leaves after the retirement may keep its day" with scenarios {
  play(() => {
    lab = new_lab()
    move_clock(21h)  // It's 1 on Tuesday morning in Ottawa, and still Monday in Vancouver.
    id = replace_entry(lab, lab.hand_in(lab.cy, lab.ann, 3, 1), march(2), 1)
    _ = lab.head.send(Server.calendar.set_zone(Edit.of(:eastern, :pacific)))
    lab.edit_rig(it => { it.is_retired = true })
    skip_to(lab, march(5))
    expect replace_entry(lab, id, march(3), 1) fails e and e.message.contains("March 2, 2027")
    _ = replace_entry(lab, replace_entry(lab, id, march(2), 60), february(1), 60)
  })
}

test "an entry can leave a retired rig for any day on another, but can't come back" with scenarios {
  play(() => {
    lab = new_lab()
    id = retire_with_a_minute_waiting(lab)
    elsewhere = lab.add_rig("Probe", required_hours: 5)
    moved = replace_entry(elsewhere, id, march(12), 60)
    expect replace_entry(lab, moved, march(12), 60) fails e
      and e.message.contains("takes no new hours")
  })
}
