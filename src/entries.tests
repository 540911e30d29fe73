import tasks
import test_tabs { css, wait }
import server/scenarios { anonymous }
import ./lab { colleague, new_lab }
import ./main { play }
import ./people
import ./reading

test "only the named supervisor signs or returns an entry" with scenarios {
  play(() => {
    lab = new_lab()
    id = lab.hand_in(lab.bo, lab.ann, 1, 60)
    for call in [Server.entries.sign(id), Server.entries.give_back(id, "No.")] {
      for concerned in [copy lab.bo.client, copy lab.head] {
        expect concerned.send(call) fails e and e.message.starts_with("Only the supervisor")
      }

      expect lab.cy.client.send(call) fails e and e.kind is :not_found
      expect anonymous().send(call) fails e and e.kind is :signed_out
    }

    lab.ann.client.send(Server.entries.sign(id))
  })
}

test "nobody names themselves as supervisor, or someone who has left" with scenarios {
  play(() => {
    lab = new_lab()
    expect lab.hand_in(lab.bo, lab.bo, 1, 60) fails e
      and e.message == "You can't supervise yourself."
    lab.head.send(Server.people.set_disabled(lab.ann.id, true))
    hours = Hours { ..lab.hours(lab.ann, 1, 60), supervisor_id: each(lab.ann.id, "nobody") }
    expect lab.bo.client.send(Server.entries.hand_in(hours)) fails e
      and e.message.starts_with("That person isn't in the lab")
  })
}

test "a day can be handed in once it has begun in the lab, whatever the date in UTC"
    with test_tabs, scenarios {
  play(() => {
    lab = new_lab()
    tuesday = Hours { ..lab.hours(lab.ann, 1, 60), day: time.Date { year: 2027, month: 3, day: 2 } }
    wait(19h)  // It's Tuesday in UTC, and 11 on Monday night in Ottawa.
    expect lab.bo.client.send(Server.entries.hand_in(tuesday)) fails e
      and e.message == "That day hasn't come yet."
    wait(1h)
    _ = lab.bo.client.send(Server.entries.hand_in(tuesday))
  })
}

test "a day holds 24 hours, leaving out those that were taken back" with scenarios {
  play(() => {
    lab = new_lab()
    (first, _) = (lab.hand_in(lab.bo, lab.ann, 1, 1_000), lab.train(lab.bo, lab.cy, 1, 440))
    expect lab.hand_in(lab.bo, lab.ann, 1, 1) fails e and e.message.contains("over 24 hours")
    second = lab.bo.client.send(Server.entries.correct(first, lab.hours(lab.ann, 1, 1_000)))
    lab.bo.client.send(Server.entries.withdraw(second))
    _ = lab.hand_in(lab.bo, lab.ann, 1, 1_000)
  })
}

test "a screen that's behind can't sign an entry that has been replaced" with scenarios {
  play(() => {
    lab = new_lab()
    id = lab.hand_in(lab.bo, lab.ann, 1, 60)
    _ = lab.bo.client.send(Server.entries.correct(id, lab.hours(lab.ann, 1, 600)))
    expect lab.ann.client.send(Server.entries.sign(id)) fails e
      and e.message == "That entry has been replaced by a corrected one."
  })
}

test "only its trainee takes an entry back, and only until it's signed" with scenarios {
  play(() => {
    lab = new_lab()
    (waiting, signed) = (lab.hand_in(lab.bo, lab.ann, 1, 60), lab.train(lab.bo, lab.ann, 2, 60))
    expect lab.ann.client.send(Server.entries.withdraw(waiting)) fails e and e.kind is :forbidden
    expect lab.head.send(Server.entries.correct(waiting, lab.hours(lab.cy, 1, 5))) fails e
      and e.kind is :forbidden
    expect lab.bo.client.send(Server.entries.withdraw(signed)) fails e
      and e.message == "That entry has already been signed."
    expect lab.bo.client.send(Server.entries.correct(signed, lab.hours(lab.ann, 2, 600))) fails e
      and e.message == "That entry has already been signed."
  })
}

test "when a signature races a withdrawal, just one of them goes through" with scenarios {
  play(() => {
    lab = new_lab()
    id = lab.hand_in(lab.bo, lab.ann, 1, 60)
    racers = [
      (copy lab.ann.client, Server.entries.sign(id)),
      (copy lab.bo.client, Server.entries.withdraw(id)),
    ]
    simulate(only: [], () => {
      replies = tasks.map_index(2, i => racers[i].0.post_call(racers[i].1))
      expect replies.map(reply => reply.status()).sorted() == [200, 403]
    })
  })
}

test "of five long entries that are sent at once, only as many as fit in the day are kept"
    with scenarios {
  play(() => {
    lab = new_lab()
    call = Server.entries.hand_in(lab.hours(lab.ann, 1, 600))
    simulate(only: [], () => {
      replies = tasks.map_index(5, _ => lab.bo.client.post_call(call))
      expect replies.map(reply => reply.status()).sorted() == [200, 200, 400, 400, 400]
    })
  })
}

// ## Through the page

test "Hand in hours sorts supervisors by who was qualified on the day, and warns of the rest"
    with scenarios, test_tabs {
  play(() => {
    (lab, di) = (new_lab(), colleague("Di"))
    _ = lab.train(lab.bo, lab.ann, 4, 600)
    lab.head.send(Server.people.set_disabled(di.id, true))
    tab = lab.cy.client.open_tab("/hand-in?rig={lab.rig_id}")
    qualified = css(`optgroup[label="Qualified on that day"] option`)
    expect tab.value("Day worked") == "2027-03-01"
    expect tab.texts(css("optgroup option")) == ["Ann", "Bo", "Lab head"]
    expect tab.texts(qualified) == ["Ann", "Bo"]

    tab.type("Supervisor", lab.bo.id)
    expect tab.count(css(".alert")) == 0
    tab.type("Day worked", "2027-02-04")
    expect tab.texts(qualified) == ["Ann"] and tab.value("Supervisor") == lab.bo.id
    expect tab.has_text(css(".alert"), "Bo is only qualified on this rig from Feb 5, 2027.")
  })
}

test "a trainee's mistakes are explained, and their hours are handed in once"
    with scenarios, test_tabs {
  play(() => {
    lab = new_lab()
    tab = lab.bo.client.open_tab("/hand-in")
    tab.type("Rig", lab.rig_id)
    tab.type("Supervisor", lab.ann.id)
    tab.type("Time on the rig", "90")
    tab.click("Hand in")
    expect tab.is_visible("Enter a time of up to 24 hours, such as 2.5 or 2:30.")
    tab.type("Time on the rig", "1.5")
    tab.type("Day worked", "2027-03-02")
    tab.click("Hand in")
    expect tab.is_visible("That day hasn't come yet.")

    tab.type("Day worked", "2027-02-26")
    tab.set_network(each(:ok, :lost_reply(1)))
    tab.click("Hand in")
    wait(45s)
    expect tab.texts(css("h1")) == ["Bo, Feb 26, 2027"]
    expect lab.ann.client.send(Server.reading.to_sign()).map(it => it.row.minutes) == [90]
    tab.click("Hand in more")
    expect tab.value("Rig") == lab.rig_id and tab.value("Time on the rig") == ""
  })
}

test "a returned entry is replaced, and its new supervisor can't read the old one"
    with scenarios, test_tabs {
  play(() => {
    lab = new_lab()
    id = lab.hand_in(lab.bo, lab.ann, 2, 150)
    lab.ann.client.send(Server.entries.give_back(id, "That was Cy."))
    tab = lab.bo.client.open_tab("/entries/{id}")
    tab.click("Correct")
    expect tab.is_visible("Ann: That was Cy.") and tab.value("Time on the rig") == "2 h 30 min"
    tab.type("Supervisor", lab.cy.id)
    tab.click("Hand in")
    expect tab.texts(css(".facts dd")) == ["Force balance", "2 h 30 min", "Bo", "Cy"]
    tab.click("See the entry that this one corrects")
    expect tab.texts(css(".deed")) == ["Bo handed it in", "Ann returned it", "Bo replaced it"]
    expect tab.is_visible("See the corrected entry")

    expect lab.cy.client.send(Server.reading.to_sign())[0].corrects_id is none
    expect lab.ann.client.send(Server.reading.entry(id)).corrected_by_id is none
  })
}
