import tasks
import test_tabs { css, wait }
import server/scenarios { becomes_true, kill, start }
import ./impact { lines_of }
import ./lab { colleague, Lab, new_lab }
import ./lab_accounts { invited }
import ./main { play }
import ./reading
import ./rigs

test "a strike delays or undoes every later generation, and reinstating restores them"
    with scenarios {
  play(() => {
    (lab, di) = (new_lab(), colleague("Di"))
    mistaken = lab.train(lab.bo, lab.ann, 2, 600)
    _ = (lab.train(lab.bo, lab.ann, 8, 600), lab.train(lab.cy, lab.bo, 4, 600))
    _ = (lab.train(lab.cy, lab.bo, 12, 600), lab.train(di, lab.cy, 12, 600))

    plan = lab.head.send(Server.striking.preview(mistaken))
    expect lines_of(plan.impact) == ["Bo: 3 to 9", "Cy: 5 to 13", "Di: 13 to never"]
    expect plan.impact.flipped.map(row => (row.day.day, row.verdict)) == [(4, :void), (12, :void)]
    expect di.client.send(Server.striking.preview(mistaken)) == plan

    lab.strike(mistaken)
    kill()
    start([])
    undoing = lab.head.send(Server.striking.preview(mistaken))
    expect lines_of(undoing.impact) == ["Bo: 9 to 3", "Cy: 13 to 5", "Di: never to 13"]
    lab.reinstate(mistaken)
    expect lab.head.send(Server.striking.preview(mistaken)) == StrikePreview { ..plan, round: 2 }
  })
}

test "striking hours that were to spare moves nobody" with scenarios {
  play(() => {
    lab = new_lab()
    (_, spare) = (lab.train(lab.bo, lab.ann, 2, 600), lab.train(lab.bo, lab.ann, 2, 30))
    expect lab.head.send(Server.striking.preview(spare)).impact
      == Impact { shifts: [], flipped: [] }
  })
}

test "a strike is refused if it would now do more than its preview showed" with scenarios {
  play(() => {
    lab = new_lab()
    striking = lab.call_to_strike(lab.train(lab.bo, lab.ann, 2, 600), "Wrong rig.")
    _ = lab.train(lab.cy, lab.bo, 4, 600)
    expect lab.head.send(striking) fails e and e.message.starts_with("The log has changed")
  })
}

test "only the lab head strikes or reinstates, and a second strike doesn't undo the first"
    with scenarios {
  play(() => {
    lab = new_lab()
    id = lab.train(lab.bo, lab.ann, 2, 600)
    striking = lab.call_to_strike(id, "No.")
    expect lab.ann.client.send(striking) fails e and e.kind is :forbidden
    lab.head.send(striking)
    expect lab.head.send(striking) fails e and e.message == "The lab head has struck that entry."

    undoing = Seen.of(lab.bo.client.send(Server.striking.preview(id)))
    expect lab.bo.client.send(Server.striking.reinstate(undoing, "Yes.")) fails e
      and e.kind is :forbidden
  })
}

test "a struck entry can't be signed, or reinstated into a day that has filled up" with scenarios {
  play(() => {
    lab = new_lab()
    id = lab.hand_in(lab.bo, lab.ann, 2, 900)
    lab.strike(id)
    expect lab.ann.client.send(Server.entries.sign(id)) fails e
      and e.message == "The lab head has struck that entry."

    _ = lab.hand_in(lab.bo, lab.ann, 2, 900)
    expect lab.reinstate(id) fails e and e.message.contains("over 24 hours")
  })
}

test "a strike is saved once and whole, even if the server crashes or its disk fails"
    with scenarios {
  play(() => {
    lab = new_lab()
    id = lab.train(lab.bo, lab.ann, 2, 600)
    striking = lab.call_to_strike(id, "No.")
    same_call = lab.head.with_header("idempotency-key", "strike")
    _ = simulate(() => same_call.post_call(striking))
    same_call.send(striking)
    expect lab.head.send(Server.striking.preview(id)).verdict is :struck
  })
}

test "a strike that races a signature further down comes first or is refused" with scenarios {
  play(() => {
    lab = new_lab()
    striking = lab.call_to_strike(lab.train(lab.bo, lab.ann, 2, 600), "Wrong rig.")
    id = lab.hand_in(lab.cy, lab.bo, 4, 600)
    racers = [(copy lab.head, striking), (copy lab.bo.client, Server.entries.sign(id))]
    simulate(only: [], () => {
      is_struck = tasks.map_index(2, i => racers[i].0.post_call(racers[i].1))[0].status() == 200

      page = lab.head.send(Server.rigs.one(lab.rig_id))
      expect page.entries.map(row => row.verdict)
        == if is_struck { [:struck, :void] } else { [:counts, :counts] }
      expect page.corrections[0].shifts.map(it => it.person.name)
        == if is_struck { ["Bo"] } else { ["Ann"] }
    })
  })
}

// ## Through the page

test "the lab head sees who a strike would reach, strikes, and then reinstates"
    with scenarios, test_tabs {
  play(() => {
    lab = new_lab()
    tab = lab.head.open_tab("/entries/{lab.three_generations(colleague("Di")).bos_first}")
    expect tab.texts(css(".headline"))
      == ["This would undo 1 qualification and delay 1 qualification."]
    expect tab.texts(css(".shifts li")) == [
      "Bo Delayed by 9 days, from Feb 4, 2027 to Feb 13, 2027",
      "Cy Undone was qualified from Feb 11, 2027",
    ]
    tab.click("9 h 30 min in 2 signed entries would stop counting")
    expect tab.texts(css(".flipped li"))
      == ["Cy's 7 h on Feb 8, 2027, signed by Bo", "Di's 2 h 30 min on Feb 15, 2027, signed by Cy"]
    expect tab.texts(css(".person.delayed text")) == ["Bo", "Delayed to Feb 13, 2027"]
    expect tab.texts(css(".person.undone text")) == ["Cy", "No longer qualified"]
    expect tab.texts(css(".stream.lost text")) == ["10 h", "7 h", "2 h 30 min"]

    tab.type("Reason", " ")
    tab.click("Strike entry")
    expect tab.is_visible("Give a reason.")
    tab.type("Reason", "The tunnel was down.")
    tab.click("Strike entry")
    expect tab.texts(css(".verdict")) == ["Struck"]
    expect tab.texts(css(".headline"))
      == ["This would bring forward 1 qualification and grant 1 qualification."]

    tab.type("Reason", "That was the week after.")
    tab.click("Reinstate entry")
    expect tab.texts(css(".verdict")) == ["Counts"]
    expect tab.texts(css(".deed"))[2..] == ["Lab head struck it out", "Lab head reinstated it"]
    expect tab.texts(css("blockquote")) == ["The tunnel was down.", "That was the week after."]
  })
}

test "a member sees what rests on an entry, but has no way to strike it" with scenarios, test_tabs {
  play(() => {
    lab = new_lab()
    tab = lab.ann.client.open_tab("/entries/{lab.train(lab.bo, lab.ann, 2, 600)}")
    expect tab.texts(css(".headline")) == ["This would undo 1 qualification."]
    expect not tab.is_visible("Strike entry")
  })
}

test "Strike is stopped once if the preview grew while the lab head was typing"
    with scenarios, test_tabs {
  play(() => {
    lab = new_lab()
    tab = lab.head.open_tab("/entries/{lab.train(lab.bo, lab.ann, 2, 600)}")
    tab.type("Reason", "Wrong rig.")
    _ = lab.train(lab.cy, lab.bo, 4, 600)
    wait(5s)
    expect tab.texts(css(".headline")) == ["This would undo 2 qualifications."]
    tab.click("Strike entry")
    expect tab.has_text(css("body"), "has changed since")
      and tab.texts(css(".verdict")) == ["Counts"]
    tab.click("Strike entry")
    expect tab.texts(css(".verdict")) == ["Struck"]
  })
}

test "a strike, a reinstatement and a second strike are three corrections"
    with scenarios, test_tabs {
  play(() => {
    lab = new_lab()
    id = lab.train(lab.bo, lab.ann, 2, 300)
    lab.strike(id)
    lab.reinstate(id)
    lab.strike(id)
    expect lab.cy.client.open_tab("/rigs/{lab.rig_id}?show=corrections").texts(css(".deed")) == [
      "Lab head struck Bo's 5 h on Feb 2, 2027",
      "Lab head reinstated Bo's 5 h on Feb 2, 2027",
      "Lab head struck Bo's 5 h on Feb 2, 2027",
      "Lab head named Ann a founding operator from Feb 1, 2027",
    ]
  })
}

// ## Two lab heads at one entry

// Ann trains Bo, who trains Cy. Returns Bo's entry too.
fn chain_of_three() -> (Lab, Text) {
  lab = new_lab()
  id = lab.train(lab.bo, lab.ann, 2, 600)
  _ = lab.train(lab.cy, lab.bo, 5, 600)
  (lab, id)
}

// Each strike and reinstatement in the entry's history, with its reason.
fn decisions_on(lab: Lab, id: Str) -> List<Text> {
  lab.head.send(Server.reading.entry(id)).history[2..].map(it => "{it.step.name}: {it.remark}")
}

const struck_elsewhere =
  "This entry has been struck while you had it open. To reinstate it, give a new reason."

const reinstated_elsewhere =
  "This entry has been reinstated while you had it open. To strike it, give a new reason."

test "a reason that was typed for a strike doesn't undo someone else's" with scenarios, test_tabs {
  play(() => {
    (lab, id) = chain_of_three()
    tab = invited("di", :lab_head).0.open_tab("/entries/{id}")
    tab.type("Reason", "Wrong rig")
    lab.strike(id, reason: "A double")
    wait(3s)
    tab.press("s")  // The tail of an old reason isn't a new one.
    is_by_mouse = each(true, false)
    for _ in 0..2 {
      button = css("form button")
      if is_by_mouse {
        tab.click(button)
      } else {
        while not tab.is_focused(button) { tab.press("tab") }
        tab.press("enter")
      }
    }

    expect decisions_on(lab, id) == ["struck: A double"]
    expect lab.first_days() == "Ann Feb 1"
    expect tab.is_visible(struck_elsewhere)

    tab.type("Reason", "Checked the paper log")
    tab.click("Reinstate entry")
    expect decisions_on(lab, id) == ["struck: A double", "reinstated: Checked the paper log"]
    expect lab.first_days() == "Ann Feb 1, Bo Feb 3, Cy Feb 6"
    expect not tab.has_text(css("main"), "while you had it open")
  })
}

test "a reason typed for a reinstatement doesn't undo another, even from one's own second tab"
    with scenarios, test_tabs {
  play(() => {
    (lab, id) = chain_of_three()
    lab.strike(id, reason: "A double")
    typist = if each(true, false) { invited("di", :lab_head).0 } else { copy lab.head }
    (tab, other) = (typist.open_tab("/entries/{id}"), lab.head.open_tab("/entries/{id}"))
    tab.type("Reason", "Struck by mistake")
    other.type("Reason", "It was right")
    other.click("Reinstate entry")
    wait(3s)
    for _ in 0..2 { tab.click(css("form button")) }
    expect decisions_on(lab, id) == ["struck: A double", "reinstated: It was right"]
    expect tab.texts(css(".verdict")) == ["Counts"]
    expect tab.is_visible(reinstated_elsewhere) and not other.is_visible(reinstated_elsewhere)
  })
}

type Happening =
  | types
  | presses
  | decided_elsewhere
  | decided_twice_elsewhere
  | reloads
  | decided_while_away
  | decided_while_closed

fn next_decision(so_far: [Text], reason: Str) -> Text {
  "{if so_far.size % 2 == 0 { "struck" } else { "reinstated" }}: {reason}"
}

fn decide_elsewhere(lab: Lab, id: Str, edit decisions: List<Text>) {
  if lab.head.send(Server.striking.preview(id)).verdict is :struck {
    lab.reinstate(id, reason: "Elsewhere")
  } else {
    lab.strike(id, reason: "Elsewhere")
  }

  decisions.push(next_decision(decisions, "Elsewhere"))
}

// The page puts typing back after a reload or a return, which is another way to keep a reason.
test "a strike's form saves just a reason typed since the entry was last struck or reinstated"
    with scenarios, test_tabs {
  set_time_limit(5m)
  play(() => {
    // Nobody's qualification rests on this entry, so it has no drawing, which would need Chromium.
    lab = new_lab()
    id = lab.train(lab.bo, lab.ann, 2, 60)
    var tab = lab.head.open_tab("/entries/{id}"), decisions = List<Text>()
    for happening in [Happening.types, each(Happening.all), each(Happening.all), :presses] {
      fresh = "Typed after {decisions.size}"
      match happening {
        :types => tab.type("Reason", fresh)
        :presses => {
          if tab.value("Reason") == fresh { decisions.push(next_decision(decisions, fresh)) }
          tab.click(css("form button"))
        }
        :decided_elsewhere => decide_elsewhere(lab, id, edit decisions)
        :decided_twice_elsewhere => for _ in 0..2 { decide_elsewhere(lab, id, edit decisions) }
        :reloads => tab.reload()
        :decided_while_away => {
          tab.click("Rigs")
          decide_elsewhere(lab, id, edit decisions)
          tab.back()
        }
        :decided_while_closed => {
          tab.close()
          decide_elsewhere(lab, id, edit decisions)
          tab = lab.head.open_tab("/entries/{id}")
        }
      }

      wait(3s)
      expect decisions_on(lab, id) == decisions
    }
  })
}

test "a strike that arrives after another strike and its reinstatement is refused" with scenarios {
  play(() => {
    (lab, id) = chain_of_three()
    late = lab.call_to_strike(id, "Wrong rig")
    var decisions = List<Text>()
    for _ in 0..2 { decide_elsewhere(lab, id, edit decisions) }
    expect lab.head.send(late) fails e and e.message.starts_with("The log has changed")
    expect decisions_on(lab, id) == decisions
  })
}

test "a lab head isn't warned of their own strike, even while its reply is lost"
    with scenarios, test_tabs {
  play(() => {
    (lab, id) = chain_of_three()
    tab = lab.head.open_tab("/entries/{id}")
    tab.type("Reason", "Wrong rig")
    tab.set_network(each(:ok, :lost_reply(1), :lost_reply(3)))
    always(
      () => not tab.is_visible(struck_elsewhere),
      () => {
        tab.click("Strike entry")
        expect becomes_true(
          30s,
          () => tab.is_visible("The entry is struck. You can reinstate it here."),
        )
        wait(3s)
      },
    )

    expect decisions_on(lab, id) == ["struck: Wrong rig"]
    expect tab.value("Reason") == ""
    expect tab.texts(css("#notices")) == []
  })
}

test "a strike that's overtaken on its way leaves no reason to reinstate with"
    with scenarios, test_tabs {
  play(() => {
    (lab, id) = chain_of_three()
    tab = invited("di", :lab_head).0.open_tab("/entries/{id}")
    tab.type("Reason", "Wrong rig")
    tab.set_network(:offline)
    lab.strike(id, reason: "A double")
    tab.click("Strike entry")
    tab.set_network(:ok)
    wait(20s)
    expect tab.is_visible(struck_elsewhere)
    for _ in 0..2 { tab.click("Reinstate entry") }
    expect decisions_on(lab, id) == ["struck: A double"]
  })
}
