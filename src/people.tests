import test_tabs { css }
import server/scenarios { anonymous, checkpoint, kill, start }
import ./account
import ./lab { Colleague, colleague, february, new_lab, rows_of }
import ./lab_accounts { id_of, invited, mailed_code, signed_in }
import ./main { play }
import ./people
import ./reset

test "a lab head invites a second one, renames them, demotes them, and disables them"
    with scenarios, test_tabs {
  play(() => {
    (office, since) = (signed_in("admin").open_tab("/"), checkpoint())
    office.click("People")
    office.click("Invite someone")
    office.type("Their name", "ann")
    office.type("Their email", "ann@example.com")
    office.type("Their role", "lab_head")
    office.click("Invite")
    expect office.texts(css("tbody .status")) == ["Invited", "Active"]
    anonymous().send(Server.reset.set_password(mailed_code("ann", since), "a-password"))

    ann = signed_in("ann")
    expect ann.send(Server.people.list()).size == 2
    office.click("Actions for ann")
    office.click("Rename")
    office.type("Name in the log", "Ann Roy")
    office.click("Save")
    expect ann.send(Server.account.me()).name == "Ann Roy"

    office.click("Actions for Ann Roy")
    office.click("Make member")
    expect ann.send(Server.people.list()) fails e and e.kind is :forbidden
    office.click("Actions for Ann Roy")
    office.click("Disable")
    expect ann.send(Server.people.list()) fails e and e.kind is :signed_out
  })
}

test "a member can't invite, promote, rename or disable anyone" with scenarios {
  play(() => {
    ((ann, ann_id), (_, bo_id)) = (invited("ann"), invited("bo"))
    inviting = Server.people.invite("cy", "cy@example.com", :member)
    expect ann.send(inviting) fails e and e.kind is :forbidden
    expect ann.send(Server.people.set_role(ann_id, :lab_head)) fails e and e.kind is :forbidden
    expect ann.send(Server.people.rename(ann_id, Edit.of("ann", "cy"))) fails e
      and e.kind is :forbidden
    expect ann.send(Server.people.set_disabled(bo_id, true)) fails e and e.kind is :forbidden
  })
}

test "two people can't have one name" with scenarios {
  play(() => {
    (_, (_, bo_id), head) = (invited("ann"), invited("bo"), signed_in("admin"))
    taken = "Someone else has that name. Add an initial."
    expect head.send(Server.people.invite("Ann", "a2@example.com", :member)) fails e
      and e.message == taken
    expect head.send(Server.people.rename(bo_id, Edit.of("bo", "ANN"))) fails e
      and e.message == taken
  })
}

test "a name isn't made new by spaces or letters that don't show" with scenarios {
  play(() => {
    (head, _) = (signed_in("admin"), invited("marie", shown_as: "Marie Roy"))
    twin: UserName = each("Marie  Roy", "Marie\u{a0}Roy", "MarieRoy", "Ma\u{200b}rie Roy")
    expect head.send(Server.people.invite(twin, "twin@example.com", :member)) fails e
      and e.message == "Someone else has that name. Add an initial."
    expect head.send(Server.people.invite("Marie\nRoy", "twin@example.com", :member)) fails e
      and e.message.starts_with("That name has a control character")
  })
}

test "a founder whose invitation was withdrawn isn't taken for whoever gets their name"
    with scenarios, test_tabs {
  play(() => {
    lab = new_lab()
    lab.head.send(Server.people.invite("Di", "mistyped@example.com", :member))
    absent = Colleague { ..lab.ann, id: id_of(lab.head, "mistyped") }
    lab.set_founder(absent, february(2))
    waiting = lab.hand_in(lab.bo, absent, 3, 60)
    lab.head.send(Server.people.withdraw(absent.id))

    _ = lab.train(lab.bo, colleague("Di"), 4, 60)
    tab = lab.bo.client.open_tab("/rigs/{lab.rig_id}")
    expect rows_of(tab, ".operators")[1] == "Di (never joined) | Founder | Feb 2, 2027 | 0 h | "
    tab.visit("/entries/{waiting}")
    expect tab.texts(css(".explanation")) == ["Waiting Only Di (never joined) can sign it."]
  })
}

test "even the longest name can be freed again and again" with scenarios {
  play(() => {
    (head, name) = (signed_in("admin"), UserName(each("x", "é").repeat(100)))
    for _ in 0..3 {
      head.send(Server.people.invite(name, "di@example.com", :member))
      expect head.send(Server.people.list())[1].name == name
      head.send(Server.people.withdraw(id_of(head, "di")))
    }
  })
}

test "a lab head who is added by a new setting has a name of their own" with scenarios {
  play(() => {
    head = signed_in("admin")
    for address in ["second@example.com", "third@example.com"] {
      kill()
      start(["ADMIN_EMAIL={address}"])
    }

    expect head.send(Server.people.list()).map(it => Text(it.name))
      == ["Lab head", "Lab head 2", "Lab head 3"]
  })
}

test "a lab head can disable another, even the first, but not themselves" with scenarios {
  play(() => {
    ((ann, ann_id), first) = (invited("ann", :lab_head), signed_in("admin"))
    ann.send(Server.people.set_disabled(id_of(ann, "admin"), true))
    expect first.send(Server.people.list()) fails e and e.kind is :signed_out
    expect ann.send(Server.people.set_disabled(ann_id, true)) fails e and e.kind is :forbidden
  })
}

test "an invitation can be sent again, or withdrawn to free its name" with scenarios, test_tabs {
  play(() => {
    head = signed_in("admin")
    head.send(Server.people.invite("Ann", "amn@example.com", :member))
    tab = head.open_tab("/people")
    tab.click("Actions for Ann")
    tab.click("Invite again")
    expect tab.is_visible("A new link is on its way to amn@example.com.")
    tab.click("Actions for Ann")
    tab.click("Withdraw invitation")
    head.send(Server.people.invite("Ann", "ann@example.com", :member))
    expect head.send(Server.people.list()).map(it => it.email)
      == ["admin@example.com", "ann@example.com"]
  })
}
