import test_tabs { css, wait }
import server/scenarios
import ./entries
import ./incident { new_crew }
import ./lab { between, new_lab, since }
import ./main { play }
import ./records { Minutes }

test "a supervisor's queue has their own entries, which they sign or return"
    with scenarios, test_tabs {
  play(() => {
    lab = new_lab()
    signed = lab.hand_in(lab.bo, lab.ann, 3, 150, note: "Drag polar")
    (returned, _) = (lab.hand_in(lab.cy, lab.ann, 2, 45), lab.hand_in(lab.bo, lab.cy, 2, 60))

    tab = lab.ann.client.open_tab("/to-sign")
    expect tab.texts(css(".queue h2")) == ["Bo, 2 h 30 min", "Cy, 45 min"]
    expect tab.texts(css("nav .count")) == ["2"] and tab.is_visible("Drag polar")
    expect tab.count(css(".alert")) == 0
    tab.click("Sign Bo's 2 h 30 min")
    tab.click("Return Cy's 45 min")
    tab.type("What needs correcting?", "That was the 3rd.")
    tab.click("Return entry")
    expect tab.is_visible("Nothing is waiting for your signature.")
    expect tab.count(css("nav .count")) == 0

    tab.visit("/entries/{signed}")
    expect tab.texts(css(".facts dd")) == ["Force balance", "2 h 30 min", "Bo", "Ann"]
    expect tab.texts(css(".explanation"))
      == ["Counts Ann signed it, and was qualified on the day worked."]
    trainee = lab.cy.client.open_tab("/entries/{returned}")
    expect trainee.texts(css(".deed")) == ["Cy handed it in", "Ann returned it"]
    expect trainee.texts(css("blockquote")) == ["That was the 3rd."]
  })
}

test "a supervisor is warned of hours that won't count, and of a double" with scenarios, test_tabs {
  play(() => {
    lab = new_lab()
    _ = (lab.train(lab.bo, lab.ann, 4, 600), lab.train(lab.cy, lab.ann, 4, 60))
    lab.strike(lab.train(lab.cy, lab.ann, 4, 15))
    (same_day, _) = (lab.hand_in(lab.cy, lab.bo, 4, 70), lab.hand_in(lab.cy, lab.bo, 5, 80))
    tab = lab.bo.client.open_tab("/to-sign")
    expect tab.texts(css(".alert")) == [
      "Bo is only qualified on this rig from Feb 5, 2027. As the log stands, these hours won't count even once they're signed.",
      "Cy also has 1 h under Ann on this rig that day.",
    ]

    tab.click("Sign Cy's 1 h 10 min")
    tab.visit("/entries/{same_day}")
    expect tab.texts(css(".explanation"))
      == ["Doesn't count It's signed, but Bo is only qualified on this rig from Feb 5, 2027."]
  })
}

test "an unsigned entry's page says what became of it, and whether it can be struck"
    with scenarios, test_tabs {
  play(() => {
    lab = new_lab()
    ids = [2, 3, 4, 5].map(day => lab.hand_in(lab.bo, lab.ann, day, 60))
    lab.ann.client.send(Server.entries.give_back(ids[0], "Wrong day."))
    lab.bo.client.send(Server.entries.withdraw(ids[1]))
    _ = lab.bo.client.send(Server.entries.correct(ids[2], lab.hours(lab.ann, 4, 30)))
    lab.strike(ids[3])

    pages: List<(Text, List<Text>)> = [
      ("Returned Ann sent it back unsigned.", ["History", "If this entry were struck"]),
      ("Withdrawn Bo took it back.", ["History"]),
      ("Replaced Bo handed in a corrected entry in its place.", ["History"]),
      (
        "Struck The lab head struck it out, so it counts for nothing.",
        ["History", "If this entry were reinstated"],
      ),
    ]
    for at, (explanation, sections) in pages {
      tab = lab.head.open_tab("/entries/{ids[at]}")
      expect tab.texts(css(".explanation")) == [explanation]
      expect tab.texts(css("main h2")) == sections
      tab.close()
    }
  })
}

test "an entry that doesn't count says when its supervisor was suspended"
    with scenarios, test_tabs {
  play(() => {
    crew = new_crew()
    _ = crew.lab.suspend(crew.lab.bo, between(10, 14))
    tab = crew.ed.client.open_tab("/entries/{crew.cy_10}")
    expect tab.texts(css(".explanation"))
      == ["Doesn't count It's signed, but Bo was suspended on this rig that day."]
    tab.visit("/entries/{crew.di_12}")
    expect tab.texts(css(".explanation"))
      == ["Doesn't count It's signed, but Cy is only qualified on this rig from Feb 16, 2027."]
  })
}

test "both people are warned of a supervisor who was suspended on the day chosen"
    with scenarios, test_tabs {
  play(() => {
    crew = new_crew()
    lab = crew.lab
    _ = lab.suspend(lab.ann, since(20, :further_notice))
    form = crew.ed.client.open_tab("/hand-in?rig={lab.rig_id}")
    qualified = css("optgroup[label='Qualified on that day'] option")
    form.type("Day worked", "2027-02-19")
    form.type("Time on the rig", "1")
    form.type("Supervisor", lab.ann.id)
    expect form.texts(qualified) == ["Ann", "Bo", "Cy", "Di"] and form.count(css(".alert")) == 0
    form.type("Day worked", "2027-02-20")
    expect form.texts(qualified) == ["Bo", "Cy", "Di"]
    expect form.has_text(css(".alert"), "Ann was suspended on this rig that day. You can hand")
    form.click("Hand in")

    queue = lab.ann.client.open_tab("/to-sign")
    expect queue.texts(css(".alert")) == [
      "Ann was suspended on this rig that day. As the log stands, these hours won't count even once they're signed.",
    ]
    queue.click("Sign Ed's 1 h")
    wait(5s)
    expect form.texts(css(".verdict")) == ["Doesn't count"]
  })
}

test "a crowded day lists five of its other entries, and counts the rest"
    with scenarios, test_tabs {
  play(() => {
    lab = new_lab()
    ids = [1, 2, 3, 4, 5, 6, 7].map(minutes => lab.hand_in(lab.bo, lab.ann, 4, Minutes(minutes)))
    _ = (lab.hand_in(lab.bo, lab.ann, 5, 10), lab.hand_in(lab.cy, lab.ann, 4, 10))
    listed = [1, 3, 4, 5, 6].map(minutes => "{minutes} min under Ann").join(" and ")
    tab = lab.ann.client.open_tab("/to-sign")
    expect tab.texts(css(".alert"))[1]
      == "Bo also has {listed} and 1 more entry on this rig that day."

    lab.bo.client.send(Server.entries.withdraw(ids[6]))
    tab.visit("/entries/{ids[1]}")
    expect tab.texts(css(".alert")) == ["Bo also has {listed} on this rig that day."]
  })
}

test "hours start to count when their signer's own are signed late" with scenarios {
  play(() => {
    lab = new_lab()
    (slow, id) = (lab.hand_in(lab.bo, lab.ann, 2, 600), lab.train(lab.cy, lab.bo, 3, 60))
    expect lab.cy.client.send(Server.reading.entry(id)).row.verdict is :void
    lab.ann.client.send(Server.entries.sign(slow))
    expect lab.cy.client.send(Server.reading.entry(id)).row.verdict is :counts
  })
}

test "a bystander sees a signed entry without its remarks, and no other entry"
    with scenarios, test_tabs {
  play(() => {
    lab = new_lab()
    (signed, waiting) = (lab.train(lab.bo, lab.ann, 2, 60), lab.hand_in(lab.bo, lab.ann, 2, 90))
    seen = lab.cy.client.send(Server.reading.entry(signed))
    expect seen.history.is_empty() and seen.same_day.is_empty() and seen.actions.is_empty()
    expect lab.head.send(Server.reading.entry(signed)).history.size == 2
    expect lab.cy.client.open_tab("/entries/{waiting}").is_visible("There's no such entry.")
  })
}

test "a signature is saved once, whatever the network does" with scenarios, test_tabs {
  play(() => {
    lab = new_lab()
    tab = lab.ann.client.open_tab("/entries/{lab.hand_in(lab.bo, lab.ann, 2, 60)}")
    tab.set_network(each(:lost_request(1), :lost_reply(1), :repeat(5s)))
    tab.click("Sign Bo's 1 h")
    wait(45s)
    expect tab.texts(css(".deed")) == ["Bo handed it in", "Ann signed it"]
  })
}

test "a supervisor whose signature is overtaken by a withdrawal is told so"
    with scenarios, test_tabs {
  play(() => {
    lab = new_lab()
    id = lab.hand_in(lab.bo, lab.ann, 2, 60)
    (supervisor, trainee) =
      (lab.ann.client.open_tab("/to-sign"), lab.bo.client.open_tab("/entries/{id}"))
    supervisor.set_network(:late_request(2s))
    supervisor.click("Sign Bo's 1 h")
    trainee.click("Withdraw")
    trainee.click("Withdraw entry")
    wait(5s)
    expect supervisor.has_text(css("body"), "That entry has been withdrawn.")
    expect trainee.texts(css(".deed")) == ["Bo handed it in", "Bo withdrew it"]
  })
}
