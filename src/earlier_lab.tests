// Scenes on data from before senders were recorded, when spacing still told names apart. That
// release saved test/earlier_lab in a scene, so its links are in date on a scene's clock. It has:
// - the lab from `new_lab`, and Di, a second lab head
// - the members "Jo Ann", "JoAnn" and just U+3164, who sign in as jo, joann and blank
// - the rigs "PIV 2", "PIV2" and "Hot\twire"
// - invitations for Ed, as a lab head, and for "B o", at flo@example.com
import calls
import test_tabs
import server/scenarios
import ./account
import ./lab { Colleague, Lab, rows_of }
import ./lab_accounts { accept, Dismissal, id_of, invite, invitees, signed_in }
import ./main { play_on }
import ./people
import ./renamings
import ./rigs { RigDetails }

const state_0: [u8] = embed "../test/earlier_lab/state.0"
const state_1: [u8] = embed "../test/earlier_lab/state.1"
const state_end: [u8] = embed "../test/earlier_lab/state.end"
const state_repeats: [u8] = embed "../test/earlier_lab/state.repeats"
const eds_code = "619c6a4d702a1baa6c17e6c7ba7549bn"

fn play_earlier(scene: fn()) {
  files: [(Str, [u8])] = [
    ("data/state.0", state_0),
    ("data/state.1", state_1),
    ("data/state.end", state_end),
    ("data/state.repeats", state_repeats),
  ]

  play_on(files, () => {
    // Every scene sends the same idempotency keys, and the saved ones last for a day.
    scenarios.wait(26h)
    scene()
  })
}

test "an invitation with no known sender outlasts anyone who can't have sent it"
    with scenarios, test_tabs {
  play_earlier(() => {
    head = signed_in("admin")
    if each(false, true) { each(Dismissal.all).apply(head, id_of(head, "cy")) }
    if each(false, true) { Dismissal.demoting.apply(head, id_of(head, "ed")) }
    rows = rows_of(head.open_tab("/people"), "table")
    expect rows.has("B o | flo@example.com | Member | Invited | Not known | ")
    expect accept(eds_code)
  })
}

test "an invitation with no known sender ends with any lab head's dismissal, unless it was resent"
    with scenarios {
  play_earlier(() => {
    (head, is_sent_again) = (signed_in("admin"), each(false, true))
    code = if is_sent_again { invite(head, "Ed") } else { Text(eds_code) }
    each(Dismissal.all).apply(head, id_of(head, "di"))
    expect invitees(head).join(", ") == if is_sent_again { "Ed" } else { "" }
    expect accept(code) == is_sent_again
  })
}

fn colleague_at(address: Str) -> Colleague {
  client = signed_in(address)
  Colleague { id: client.send(Server.account.me()).id, client }
}

fn lab_at(rig_name: Str) -> Lab {
  head = signed_in("admin")
  rig = head.send(Server.rigs.list()).first_where(it => it.details.name == rig_name)
    else panic("not listed")
  Lab {
    rig_id: rig.id,
    head,
    ann: colleague_at("ann"),
    bo: colleague_at("bo"),
    cy: colleague_at("cy"),
  }
}

test "people whose names would now be refused keep them, and can hand in and sign" with scenarios {
  play_earlier(() => {
    lab = lab_at("PIV2")
    (jo, joann, blank) = (colleague_at("jo"), colleague_at("joann"), colleague_at("blank"))
    _ = (lab.train(jo, joann, 2, 60), lab.train(joann, jo, 3, 60), lab.train(jo, blank, 4, 60))
    rows = lab.head.send(Server.rigs.one(lab.rig_id)).entries
    expect rows.map(it => it.supervisor.name) == ["JoAnn", "Jo Ann", "\u{3164}"]

    lab.rename(jo, "Jo Ann", "Jo Ann")
    lab.head.send(Server.people.invite("B o", "flo@example.com", :member))
    expect lab.rename(jo, "Jo Ann", "JO ANN") fails e
      and e.message == "Someone else has that name. Add an initial."

    lab.rename(blank, "\u{3164}", "Kim")
    expect lab.head.send(Server.renamings.list()).map(it => Text(it.becomes)) == ["Kim"]
  })
}

test "a rig whose name would now be refused can be described, retired and renamed" with scenarios {
  play_earlier(() => {
    lab = lab_at(each("PIV 2", "PIV2", "Hot\twire"))
    lab.edit_rig(it => { it.description = "Sold" })
    lab.edit_rig(it => { it.is_retired = true })
    expect lab.edit_rig(it => { it.name = "piv 2" }) fails e
      and e.message == "There's already a rig with that name."

    lab.edit_rig(it => { it.name = "Laser" })
    expect lab.head.send(Server.rigs.one(lab.rig_id)).rig.details
      == RigDetails { name: "Laser", description: "Sold", required_hours: 10, is_retired: true }
  })
}
