import calls
import test_tabs { css, wait }
import server/scenarios
import ./account
import ./entries { Hours }
import ./lab { Lab, colleague, new_lab, rows_of }
import ./lab_accounts { invited, signed_in }
import ./main { play }

test "the lab head adds a rig, and a member's open page shows it" with scenarios, test_tabs {
  play(() => {
    (office, bench) = (signed_in("admin").open_tab("/rigs"), invited("ann").0.open_tab("/rigs"))
    expect bench.is_visible("The lab head hasn't added any rigs yet.")
    expect not bench.is_visible("Add a rig")
    office.click("Add a rig")
    office.type("Name", "Force balance")
    office.type("Hours to qualify", "0")
    office.click("Add rig")
    expect office.is_visible("Enter a whole number from 1 to 5,000.")
    office.type("Hours to qualify", "10")
    office.click("Add rig")
    wait(5s)
    expect bench.texts(css(".cards h2")) == ["Force balance"]
  })
}

test "a member can't add a rig, and the lab head can" with scenarios {
  play(() => {
    head = signed_in("admin")
    details = RigDetails { name: "Force balance", description: "", required_hours: 10 }
    expect invited("ann").0.send(Server.rigs.add(details)) fails e and e.kind is :forbidden
    _ = head.send(Server.rigs.add(details))
  })
}

test "a rig's page adds up its operators' hours" with scenarios, test_tabs {
  play(() => {
    (lab, di) = (new_lab(), colleague("Di"))
    _ = lab.three_generations(di)
    tab = lab.bo.client.open_tab("/rigs/{lab.rig_id}")
    expect tab.texts(css(".stats dd"))
      == ["10 h", "3", "1", "28 h 30 min", "45 min signed, but not counted"]
    expect rows_of(tab, ".operators") == [
      "Ann | Founder | Feb 1, 2027 | 0 h | ",
      "Bo | Qualified | Feb 4, 2027 | 16 h | Ann (10 h)",
      "Cy | Qualified | Feb 11, 2027 | 10 h | Bo (7 h), Ann (3 h)",
      "Di | In training |  | 2 h 30 min | Cy (2 h 30 min)",
    ]
  })
}

test "a rig's log has every signed entry, and a waiting one only for those it concerns"
    with scenarios, test_tabs {
  play(() => {
    (lab, di) = (new_lab(), colleague("Di"))
    _ = lab.three_generations(di)
    signed: List<Text> = [
      "Feb 16, 2027 | Di | Ann | 25 min | Struck",
      "Feb 15, 2027 | Di | Cy | 2 h 30 min | Counts",
      "Feb 12, 2027 | Bo | Ann | 6 h | Counts",
      "Feb 10, 2027 | Cy | Ann | 3 h | Counts",
      "Feb 8, 2027 | Cy | Bo | 7 h | Counts",
      "Feb 3, 2027 | Bo | Ann | 4 h | Counts",
      "Feb 3, 2027 | Cy | Bo | 45 min | Doesn't count",
      "Feb 2, 2027 | Bo | Ann | 6 h | Counts",
    ]
    log = "/rigs/{lab.rig_id}?show=log"
    expect rows_of(lab.bo.client.open_tab(log), ".entries") == signed
    concerned = each(copy lab.head, copy lab.cy.client, copy di.client)
    rows = rows_of(concerned.open_tab(log), ".entries")
    expect rows[0] == "Feb 17, 2027 | Di | Cy | 1 h 10 min | Waiting" and rows[1..] == signed
  })
}

test "a rig's corrections say what each did, and leave out an unsigned entry"
    with scenarios, test_tabs {
  play(() => {
    lab = new_lab()
    landmarks = lab.three_generations(colleague("Di"))
    lab.strike(landmarks.dis_waiting)
    lab.strike(landmarks.bos_first)
    tab = lab.bo.client.open_tab("/rigs/{lab.rig_id}")
    tab.click("Corrections")
    expect tab.texts(css(".deed")) == [
      "Lab head struck Bo's 6 h on Feb 2, 2027",
      "Lab head struck Di's 25 min on Feb 16, 2027",
      "Lab head named Ann a founding operator from Feb 1, 2027",
    ]
    expect tab.texts(css(".shifts li")) == [
      "Bo Delayed by 9 days, from Feb 4, 2027 to Feb 13, 2027",
      "Cy Undone was qualified from Feb 11, 2027",
      "Ann Qualified from Feb 1, 2027",
    ]
  })
}

test "someone who finishes today may supervise from the lab's midnight" with scenarios, test_tabs {
  play(() => {
    lab = new_lab()
    hours = Hours { ..lab.hours(lab.ann, 1, 600), day: lab.head.send(Server.account.me()).today }
    lab.ann.client.send(Server.entries.sign(lab.bo.client.send(Server.entries.hand_in(hours))))
    tab = lab.bo.client.open_tab("/rigs/{lab.rig_id}")
    expect tab.texts(css(".operators .badge")) == ["Founder", "From tomorrow"]
    expect tab.texts(css(".stats dd"))[1..3] == ["1", "0"]
    tab.close()
    wait(20h)
    expect lab.bo.client.open_tab("/rigs/{lab.rig_id}").texts(css(".stats dd"))[1] == "2"
  })
}

test "a rig's required hours can be edited only until an entry is signed"
    with scenarios, test_tabs {
  play(() => {
    lab = new_lab()
    id = lab.hand_in(lab.bo, lab.ann, 2, 60)
    tab = lab.head.open_tab("/rigs/{lab.rig_id}")
    tab.click("Edit")
    tab.type("Hours to qualify", "12")
    tab.click("Save")
    expect tab.texts(css(".stats dd"))[0] == "12 h"

    lab.ann.client.send(Server.entries.sign(id))
    tab.click("Edit")
    expect tab.has_text(css("dialog"), "has been signed, even if that's later struck.")
    tab.type("Hours to qualify", "1")
    tab.click("Save")
    expect tab.has_text(css(".field-error"), "a new number would rewrite who was qualified")
  })
}

test "striking a rig's signed entries doesn't free its required hours" with scenarios {
  play(() => {
    lab = new_lab()
    id = lab.train(lab.bo, lab.ann, 2, 300)
    lab.strike(id)
    expect lab.edit_rig(it => { it.required_hours = 5 }) fails e and e.field == "required_hours"
    lab.edit_rig(it => { it.description = "Six components" })

    lab.reinstate(id)
    rig = lab.bo.client.send(Server.rigs.one(lab.rig_id)).rig
    expect (rig.details.required_hours, rig.details.description) == (10, "Six components")
    bo = rig.standings.first_where(it => it.person.id == lab.bo.id)
    expect bo?.counted_minutes == 300 and bo?.qualified_from is none
  })
}

test "entries that were never signed don't fix a rig's required hours" with scenarios {
  play(() => {
    lab = new_lab()
    _ = lab.train(lab.bo, lab.ann, 2, 300)
    second = lab.add_rig("Probe")
    ids = [3, 4, 5].map(day => second.hand_in(lab.bo, lab.ann, day, 60))
    lab.ann.client.send(Server.entries.give_back(ids[1], "That was the 3rd."))
    second.strike(ids[2])
    second.edit_rig(it => { it.required_hours = 5 })
    expect lab.head.send(Server.rigs.one(second.rig_id)).rig.details.required_hours == 5
  })
}

test "the table of who is qualified can go back to any day" with scenarios, test_tabs {
  play(() => {
    lab = new_lab()
    _ = lab.three_generations(colleague("Di"))
    _ = lab.add_rig("Laser", required_hours: 5)
    tab = lab.bo.client.open_tab("/rigs")
    expect tab.texts(css(".tally")) == [
      "10 h to qualify · 3 qualified · 1 in training",
      "5 h to qualify · 0 qualified · 0 in training",
    ]
    expect tab.texts(css(".rig-card .badge")) == ["Needs a founder"]
    expect rows_of(tab, ".matrix")
      == ["Ann | Founder | ", "Bo | Qualified | ", "Cy | Qualified | ", "Di | Not yet | "]

    tab.type("On", "2027-02-11")
    expect rows_of(tab, ".matrix")[2] == "Cy | Qualified | "
    tab.type("On", "2027-02-10")
    expect rows_of(tab, ".matrix")[1..3] == ["Bo | Qualified | ", "Cy | From Feb 11, 2027 | "]
  })
}
