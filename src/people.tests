// What a lab head does to people's accounts: their roles, and disabling them.
import test_tabs { css }
import server/scenarios { anonymous, checkpoint }
import ./account
import ./lab { new_lab }
import ./lab_accounts { id_of, invited, mailed_code, signed_in }
import ./main { play }
import ./people
import ./reset
import ./rigs

test "a lab head invites a second one, renames them, demotes them, and disables them"
    with scenarios, test_tabs {
  play(() => {
    (office, since) = (signed_in("admin").open_tab("/"), checkpoint())
    office.click("People")
    office.click("Invite someone")
    office.type("Their name", "ann")
    office.type("Their email", "ann@example.com")
    office.type("Their role", "lab_head")
    office.click("Invite")
    expect office.texts(css("tbody .status")) == ["Invited", "Active"]
    anonymous().send(Server.reset.set_password(mailed_code("ann", since), "a-password"))

    ann = signed_in("ann")
    expect ann.send(Server.people.list()).size == 2
    office.click("Actions for ann")
    office.click("Rename")
    office.type("Name in the log", "Ann Roy")
    office.click("Save")
    expect ann.send(Server.account.me()).name == "Ann Roy"

    office.click("Actions for Ann Roy")
    office.click("Make member")
    expect ann.send(Server.people.list()) fails e and e.kind is :forbidden
    office.click("Actions for Ann Roy")
    office.click("Disable")
    expect ann.send(Server.people.list()) fails e and e.kind is :signed_out
  })
}

test "a member can't invite, promote, rename or disable anyone" with scenarios {
  play(() => {
    ((ann, ann_id), (_, bo_id)) = (invited("ann"), invited("bo"))
    inviting = Server.people.invite("cy", "cy@example.com", :member)
    expect ann.send(inviting) fails e and e.kind is :forbidden
    expect ann.send(Server.people.set_role(ann_id, :lab_head)) fails e and e.kind is :forbidden
    expect ann.send(Server.people.rename(ann_id, Edit.of("ann", "cy"))) fails e
      and e.kind is :forbidden
    expect ann.send(Server.people.set_disabled(bo_id, true)) fails e and e.kind is :forbidden
  })
}

test "a lab head can disable another, even the first, but not themselves" with scenarios {
  play(() => {
    ((ann, ann_id), first) = (invited("ann", :lab_head), signed_in("admin"))
    ann.send(Server.people.set_disabled(id_of(ann, "admin"), true))
    expect first.send(Server.people.list()) fails e and e.kind is :signed_out
    expect ann.send(Server.people.set_disabled(ann_id, true)) fails e and e.kind is :forbidden
  })
}

test "someone who has left stays in the log, and what they signed still counts" with scenarios {
  play(() => {
    lab = new_lab()
    _ = lab.train(lab.bo, lab.ann, 2, 600)
    before = lab.head.send(Server.rigs.one(lab.rig_id))
    lab.head.send(Server.people.set_disabled(lab.ann.id, true))
    expect lab.head.send(Server.rigs.one(lab.rig_id)) == before
  })
}
