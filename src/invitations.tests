// What becomes of an invitation when its sender stops being a lab head.
import server/scenarios { TestClient, anonymous, checkpoint, kill, start, wait }
import ./account { mailed_code, signed_in }
import ./main { play }
import ./people { id_of, invited }
import ./reset
import ./roles { Role }

// Returns the code in the link.
pub fn invite(sender: TestClient, name: Str, role: Role = :member) -> Text {
  since = checkpoint()
  sender.send(Server.people.invite(name, "{name.lower_ascii()}@example.com", role))
  mailed_code(name, since)
}

pub fn accept(code: Str) -> Bool {
  anonymous().post_call(Server.reset.set_password(code, "a-password")).status() == 200
}

// Asks for a new password, as someone who has lost their link would.
fn is_sent_another_link(name: Str) -> Bool {
  wait(15m)
  since = checkpoint()
  anonymous().send(Server.reset.send_link("{name}@example.com"))
  wait(1m)
  not since.outgoing_calls("MAIL {name}@example.com").is_empty()
}

pub fn invitees(head: TestClient) -> List<Text> {
  head.send(Server.people.list()).filter(it => it.status is :invited).map(it => Text(it.name))
}

pub type Dismissal = disabling | demoting

pub fn Dismissal.apply(self, head: TestClient, id: Str) {
  match self {
    :disabling => head.send(Server.people.set_disabled(id, true))
    :demoting => head.send(Server.people.set_role(id, :member))
  }
}

fn Dismissal.undo(self, head: TestClient, id: Str) {
  match self {
    :disabling => head.send(Server.people.set_disabled(id, false))
    :demoting => head.send(Server.people.set_role(id, :lab_head))
  }
}

test "disabling or demoting a lab head withdraws the invitations that they sent last"
    with scenarios {
  play(() => {
    (head, (di, di_id)) = (signed_in("admin"), invited("di", :lab_head))
    (eds, flos_first) = (invite(di, "Ed", :lab_head), invite(di, "Flo"))
    expect accept(invite(di, "Gil"))
    (hals, flos) = (invite(head, "Hal"), invite(head, "Flo"))
    if each(false, true) {
      wait(5s)
      kill()
      start([])
    }

    dismissal = each(Dismissal.all)
    dismissal.apply(head, di_id)
    expect not accept(eds)
    expect invitees(head) == ["Flo", "Hal"]
    expect not is_sent_another_link("ed")

    dismissal.undo(head, di_id)
    expect not accept(eds) and not accept(flos_first)
    expect accept(flos) and accept(hals)
    expect signed_in("gil").send(Server.account.me()).name == "Gil"
    expect is_sent_another_link("gil")
  })
}
