import test_tabs { css }
import server/scenarios
import ./entries
import ./lab { colleague, february, new_lab, rows_of, since }
import ./lab_accounts { signed_in }
import ./main { play }

test "a trainee's logbook has what counts, what's waiting and what's left"
    with scenarios, test_tabs {
  play(() => {
    (lab, di) = (new_lab(), colleague("Di"))
    _ = lab.three_generations(di)
    lab.ann.client.send(Server.entries.give_back(lab.hand_in(di, lab.ann, 18, 35), "Wrong day."))
    tab = di.client.open_tab("/")
    expect tab.texts(css(".figure")) == ["2 h 30 min of 10 h"]
    expect tab.texts(css(".details li"))
      == ["7 h 30 min to go", "1 h 10 min waiting for a signature", "Trained by Cy (2 h 30 min)"]
    expect tab.attribute(css(".gauge .done"), "style")?.contains("25%") == true
    expect tab.attribute(css(".gauge .pending"), "style")?.contains("11%") == true
    expect tab.texts(css(".returned"))
      == ["Ann returned your 35 min on Feb 18, 2027. See why, and correct it"]
    expect rows_of(tab, ".entries") == [
      "Feb 18, 2027 | Force balance | Ann | 35 min | Returned",
      "Feb 17, 2027 | Force balance | Cy | 1 h 10 min | Waiting",
      "Feb 16, 2027 | Force balance | Ann | 25 min | Struck",
      "Feb 15, 2027 | Force balance | Cy | 2 h 30 min | Counts",
    ]

    // A supervisor sees only their own share of what's waiting, which isn't a total.
    expect not lab.cy.client.open_tab("/people/{di.id}").has_text(css(".details"), "waiting")
    expect lab.head.open_tab("/people/{di.id}").is_visible("1 h 10 min waiting for a signature")

    bystander = lab.bo.client.open_tab("/rigs/{lab.rig_id}")
    bystander.click(css(".person.training"))
    expect bystander.texts(css(".details li")) == ["7 h 30 min to go", "Trained by Cy (2 h 30 min)"]
    expect bystander.texts(css(".verdict")) == ["Struck", "Counts"]
  })
}

test "someone whose qualification was undone from upstream can see why" with scenarios, test_tabs {
  play(() => {
    lab = new_lab()
    landmarks = lab.three_generations(colleague("Di"))
    before = lab.cy.client.open_tab("/")
    expect before.texts(css(".figure")) == ["Qualified since Feb 11, 2027"]
    expect before.is_visible("Has trained Di") and before.count(css(".deed")) == 0

    lab.strike(landmarks.bos_first)
    tab = lab.cy.client.open_tab("/")
    expect tab.texts(css(".details li")) == [
      "7 h to go",
      "7 h 45 min signed by someone who wasn't qualified that day",
      "Trained by Ann (3 h)",
    ]
    expect tab.texts(css(".deed")) == ["Lab head struck Bo's 6 h on Feb 2, 2027"]

    lab.set_founder(lab.cy, february(20))
    tab.reload()
    expect tab.texts(css(".deed"))[0] == "Lab head named Cy a founding operator from Feb 20, 2027"
  })
}

test "a qualification on one rig counts for nothing on another" with scenarios, test_tabs {
  play(() => {
    lab = new_lab()
    other = lab.add_rig("Laser", required_hours: 5)
    _ = (lab.train(lab.bo, lab.ann, 2, 300), other.train(lab.bo, lab.ann, 3, 300))
    tab = lab.bo.client.open_tab("/")
    expect tab.texts(css(".figure")) == ["5 h of 10 h", "0 h of 5 h"]
    expect tab.texts(css(".verdict")) == ["Doesn't count", "Counts"]
  })
}

test "rigs are listed by name, and in a logbook by urgency, without another's unsigned hours"
    with scenarios, test_tabs {
  play(() => {
    lab = new_lab()
    _ = (lab.add_rig("anemometer"), lab.add_rig("Laser"))
    (probe, old_fan, zephyr) = (lab.add_rig("Probe"), lab.add_rig("Old fan"), lab.add_rig("Zephyr"))
    old_fan.edit_rig(it => { it.is_retired = true })
    _ = (lab.train(lab.bo, lab.ann, 2, 600), probe.hand_in(lab.bo, lab.ann, 3, 60))
    _ = zephyr.suspend(lab.bo, since(10, :further_notice))

    (rigs, bos_page) = (css(".cards h2"), "/people/{lab.bo.id}")
    expect lab.head.open_tab("/rigs").texts(rigs)
      == ["anemometer", "Force balance", "Laser", "Probe", "Zephyr", "Old fan"]
    expect lab.bo.client.open_tab("/").texts(rigs)
      == ["Zephyr", "Probe", "Force balance", "anemometer", "Laser"]
    expect lab.head.open_tab(bos_page).texts(rigs) == ["Zephyr", "Probe", "Force balance"]
    expect lab.cy.client.open_tab(bos_page).texts(rigs) == ["Zephyr", "Force balance"]
  })
}

test "a new lab tells its head how to begin" with scenarios, test_tabs {
  play(() => {
    tab = signed_in("admin").open_tab("/")
    expect tab.is_visible("No hours have been handed in yet.")
    tab.click("add the lab's rigs")
    expect tab.is_visible("Add a rig")
  })
}
