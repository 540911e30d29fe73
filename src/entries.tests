import tasks
import test_tabs { wait }
import server/scenarios { anonymous }
import ./lab { new_lab }
import ./main { play }
import ./people

test "only the named supervisor signs or returns an entry" with scenarios {
  play(() => {
    lab = new_lab()
    id = lab.hand_in(lab.bo, lab.ann, 1, 60)
    for call in [Server.entries.sign(id), Server.entries.give_back(id, "No.")] {
      for concerned in [copy lab.bo.client, copy lab.head] {
        expect concerned.send(call) fails e and e.message.starts_with("Only the supervisor")
      }

      expect lab.cy.client.send(call) fails e and e.kind is :not_found
      expect anonymous().send(call) fails e and e.kind is :signed_out
    }

    lab.ann.client.send(Server.entries.sign(id))
  })
}

test "nobody names themselves as supervisor, or someone who has left" with scenarios {
  play(() => {
    lab = new_lab()
    expect lab.hand_in(lab.bo, lab.bo, 1, 60) fails e
      and e.message == "You can't supervise yourself."
    lab.head.send(Server.people.set_disabled(lab.ann.id, true))
    hours = Hours { ..lab.hours(lab.ann, 1, 60), supervisor_id: each(lab.ann.id, "nobody") }
    expect lab.bo.client.send(Server.entries.hand_in(hours)) fails e
      and e.message.starts_with("That person isn't in the lab")
  })
}

test "a day can be handed in once it has begun in the lab, whatever the date in UTC"
    with test_tabs, scenarios {
  play(() => {
    lab = new_lab()
    tuesday = Hours { ..lab.hours(lab.ann, 1, 60), day: time.Date { year: 2027, month: 3, day: 2 } }
    wait(19h)  // It's Tuesday in UTC, and 11 on Monday night in Ottawa.
    expect lab.bo.client.send(Server.entries.hand_in(tuesday)) fails e
      and e.message == "That day hasn't come yet."
    wait(1h)
    _ = lab.bo.client.send(Server.entries.hand_in(tuesday))
  })
}

test "a day holds 24 hours, leaving out those that were taken back" with scenarios {
  play(() => {
    lab = new_lab()
    (first, _) = (lab.hand_in(lab.bo, lab.ann, 1, 1_000), lab.train(lab.bo, lab.cy, 1, 440))
    expect lab.hand_in(lab.bo, lab.ann, 1, 1) fails e and e.message.contains("over 24 hours")
    second = lab.bo.client.send(Server.entries.correct(first, lab.hours(lab.ann, 1, 1_000)))
    lab.bo.client.send(Server.entries.withdraw(second))
    _ = lab.hand_in(lab.bo, lab.ann, 1, 1_000)
  })
}

test "a screen that's behind can't sign an entry that has been corrected" with scenarios {
  play(() => {
    lab = new_lab()
    id = lab.hand_in(lab.bo, lab.ann, 1, 60)
    _ = lab.bo.client.send(Server.entries.correct(id, lab.hours(lab.ann, 1, 600)))
    expect lab.ann.client.send(Server.entries.sign(id)) fails e
      and e.message == "That entry has been replaced by a corrected one."
  })
}

test "only its trainee takes an entry back, and only until it's signed" with scenarios {
  play(() => {
    lab = new_lab()
    (waiting, signed) = (lab.hand_in(lab.bo, lab.ann, 1, 60), lab.train(lab.bo, lab.ann, 2, 60))
    expect lab.ann.client.send(Server.entries.withdraw(waiting)) fails e and e.kind is :forbidden
    expect lab.head.send(Server.entries.correct(waiting, lab.hours(lab.cy, 1, 5))) fails e
      and e.kind is :forbidden
    expect lab.bo.client.send(Server.entries.withdraw(signed)) fails e
      and e.message == "That entry has already been signed."
    expect lab.bo.client.send(Server.entries.correct(signed, lab.hours(lab.ann, 2, 600))) fails e
      and e.message == "That entry has already been signed."
  })
}

test "when a signature races a withdrawal, just one of them goes through" with scenarios {
  play(() => {
    simulate(only: [], () => {
      lab = new_lab()
      id = lab.hand_in(lab.bo, lab.ann, 1, 60)
      racers = [
        (copy lab.ann.client, Server.entries.sign(id)),
        (copy lab.bo.client, Server.entries.withdraw(id)),
      ]
      replies = tasks.map_index(2, i => racers[i].0.post_call(racers[i].1))
      expect replies.map(reply => reply.status()).sorted() == [200, 403]
    })
  })
}
