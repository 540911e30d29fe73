import test_tabs { css }
import server/scenarios { anonymous }
import ./account
import ./impact { lines_of }
import ./lab { Colleague, february, new_lab, rows_of }
import ./lab_accounts { id_of, invited }
import ./main { play }
import ./people
import ./roles { Role }

test "moving or removing a founder reaches their trainees' trainees" with scenarios {
  play(() => {
    lab = new_lab()
    _ = (lab.train(lab.bo, lab.ann, 2, 600), lab.train(lab.bo, lab.ann, 6, 600))
    _ = lab.train(lab.cy, lab.bo, 4, 600)

    later = lab.head.send(Server.founders.preview(lab.rig_id, lab.ann.id, february(3))).impact
    expect lines_of(later) == ["Ann: 1 to 3", "Bo: 3 to 7", "Cy: 5 to never"]
    expect later.flipped.map(row => (row.day.day, row.verdict)) == [(2, :void), (4, :void)]

    lab.set_founder(lab.ann, none)
    back = lab.head.send(Server.founders.preview(lab.rig_id, lab.ann.id, february(1))).impact
    expect lines_of(back) == ["Ann: never to 1", "Bo: never to 3", "Cy: never to 5"]
  })
}

test "a founder isn't removed if someone has come to rely on them since the preview"
    with scenarios {
  play(() => {
    lab = new_lab()
    plan = lab.head.send(Server.founders.preview(lab.rig_id, lab.ann.id, none))
    _ = lab.train(lab.bo, lab.ann, 2, 600)
    expect lab.head.send(Server.founders.set(Seen.of(plan))) fails e
      and e.message.starts_with("The log has changed")
  })
}

test "only the lab head names a founder, who is a real person with a day that has come"
    with scenarios {
  play(() => {
    lab = new_lab()
    plan = lab.head.send(Server.founders.preview(lab.rig_id, lab.bo.id, february(1)))
    expect lab.bo.client.send(Server.founders.set(Seen.of(plan))) fails e and e.kind is :forbidden
    expect lab.set_founder(lab.bo, time.Date.of(2027, 3, 2)) fails e
      and e.message == "That day hasn't come yet."

    var nobody = copy lab.bo
    nobody.id = "nobody"
    expect lab.set_founder(nobody, february(1)) fails e
      and e.message == "Choose someone from the lab."
  })
}

test "the lab head sees what naming, moving or removing a founder would do, and does it"
    with scenarios, test_tabs {
  play(() => {
    lab = new_lab()
    _ = lab.train(lab.cy, lab.bo, 10, 600)
    expect not lab.ann.client.open_tab("/rigs/{lab.rig_id}").is_visible("Founders")
    tab = lab.head.open_tab("/rigs/{lab.rig_id}")
    tab.click("Founders")
    tab.type("Person", lab.bo.id)
    expect tab.texts(css(".headline")) == ["This would grant 1 qualification."]
    tab.type("Qualified from", "2027-02-05")
    expect tab.texts(css(".impact .shifts li"))
      == ["Bo Qualified from Feb 5, 2027", "Cy Qualified from Feb 11, 2027"]
    expect tab.is_visible("10 h in 1 signed entry would start counting")
    tab.click("Name founder")
    expect tab.texts(css(".operators .badge")) == ["Founder", "Founder", "Qualified"]

    tab.click("Founders")
    tab.type("Person", lab.bo.id)
    expect tab.value("Qualified from") == "2027-02-05"
    tab.type("Qualified from", "2027-02-11")
    expect tab.texts(css(".headline"))
      == ["This would undo 1 qualification and delay 1 qualification."]
    tab.click("They were named by mistake")
    expect tab.texts(css(".headline")) == ["This would undo 2 qualifications."]
    tab.click("Remove founder")
    expect tab.texts(css(".operators .badge")) == ["Founder", "In training"]
  })
}

test "an entry and its rig say why hours stop counting when their founder is moved or taken off"
    with scenarios, test_tabs {
  play(() => {
    lab = new_lab()
    address = "/entries/{lab.train(lab.bo, lab.ann, 2, 600)}"
    lab.set_founder(lab.ann, february(3))
    tab = lab.head.open_tab(address)
    expect tab.texts(css(".explanation"))
      == ["Doesn't count It's signed, but Ann is only qualified on this rig from Feb 3, 2027."]

    lab.set_founder(lab.ann, none)
    tab.reload()
    expect tab.texts(css(".explanation"))
      == ["Doesn't count It's signed, but Ann isn't qualified on this rig."]

    tab.visit("/rigs/{lab.rig_id}?show=corrections")
    expect tab.is_visible(
      "No hours on this rig can count until the lab head names a founding operator."
    )
    expect tab.texts(css(".deed"))[..2] == [
      "Lab head took Ann off the founding operators",
      "Lab head moved Ann's founding day to Feb 3, 2027",
    ]
    expect tab.texts(css(".corrections > li:nth-child(2) .shifts li")) == [
      "Ann Delayed by 2 days, from Feb 1, 2027 to Feb 3, 2027",
      "Bo Undone was qualified from Feb 3, 2027",
    ]
  })
}

test "a founder who had already earned the hours keeps their earlier day"
    with scenarios, test_tabs {
  play(() => {
    lab = new_lab()
    _ = lab.train(lab.bo, lab.ann, 2, 600)
    lab.set_founder(lab.bo, february(20))
    expect lab.bo.client.open_tab("/").texts(css(".figure")) == ["Qualified since Feb 3, 2027"]
  })
}

test "the lab head names a founder who has left, and their account stays disabled"
    with scenarios, test_tabs {
  play(() => {
    lab = new_lab()
    _ = lab.train(lab.bo, lab.cy, 2, 600)
    lab.head.send(Server.people.set_disabled(lab.cy.id, true))
    tab = lab.head.open_tab("/rigs/{lab.rig_id}")
    tab.click("Founders")
    expect tab.texts(css("dialog option"))
      == ["Choose someone", "Ann", "Bo", "Cy (disabled)", "Lab head"]
    tab.type("Person", lab.cy.id)
    tab.type("Qualified from", "2027-01-05")
    expect tab.texts(css(".impact .shifts li"))
      == ["Cy Qualified from Jan 5, 2027", "Bo Qualified from Feb 3, 2027"]
    tab.click("Name founder")

    tab.click("Corrections")
    expect tab.texts(css(".deed")) == [
      "Lab head named Cy a founding operator from Jan 5, 2027",
      "Lab head named Ann a founding operator from Feb 1, 2027",
    ]
    expect lab.head.send(Server.people.list()).first_where(it => it.id == lab.cy.id)?.status
      == :disabled
    expect anonymous().send(Server.account.sign_in("cy@example.com", "a-password")) fails e
      and e.message == "That account has been disabled."
  })
}

test "the founders dialog offers every account once, and naming one leaves the account as it was"
    with scenarios, test_tabs {
  play(() => {
    (lab, role, has_joined) = (new_lab(), each(Role.all), each(true, false))
    if has_joined {
      _ = invited("di", role, shown_as: "Di")
    } else {
      lab.head.send(Server.people.invite("Di", "di@example.com", role))
    }

    (di, is_disabled) = (Colleague { ..lab.ann, id: id_of(lab.head, "di") }, each(false, true))
    if each(false, true) { lab.set_founder(di, february(9)) }
    if is_disabled { lab.head.send(Server.people.set_disabled(di.id, true)) }
    accounts = lab.head.send(Server.people.list())

    tab = lab.head.open_tab("/rigs/{lab.rig_id}")
    tab.click("Founders")
    expect tab.count(css("dialog option")) == 1 + accounts.size
    expect tab.texts(css("option[value='{di.id}']"))
      == [if is_disabled { "Di (disabled)" } else { "Di" }]
    tab.type("Person", di.id)
    tab.type("Qualified from", "2027-02-05")
    tab.click(css("dialog .primary"))
    expect rows_of(tab, ".operators")[1] == "Di | Founder | Feb 5, 2027 | 0 h | "
    expect lab.head.send(Server.people.list()) == accounts
  })
}
