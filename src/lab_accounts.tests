// How the scenes get their people: by an invitation, its mailed link and a sign-in. Everyone's
// address is at example.com, and their password is "a-password".
//
// `Server.FILE.NAME(…)` makes the call that the page would. A client's `send` sends it and returns
// the result, or fails as it would on the page. `post_call` returns the whole reply.
import test_tabs { BrowserTab }
import server/scenarios {
  Checkpoint, TestClient, anonymous, as_user, becomes_true, checkpoint, last_as_reply,
}
import ./account
import ./people
import ./reset
import ./roles { Role }

// The settings in `play` add an admin, who is `signed_in("admin")`.
pub fn signed_in(name: Str) -> TestClient {
  signing_in = Server.account.sign_in("{name}@example.com", "a-password")
  as_user(name).with_login(anonymous().post_call(signing_in))
}

pub fn sign_in_by_form(tab: BrowserTab, name: Str, password: Str) {
  tab.type("Email", "{name}@example.com")
  tab.type("Password", password)
  tab.click("Sign in")
}

// Returns someone who has accepted the lab head's invitation, and their account's id.
pub fn invited(name: Str, role: Role = :member, shown_as: Str? = none) -> (TestClient, Text) {
  admin = signed_in("admin")
  expect accept(invite(admin, shown_as else name, role, mailbox: name))
  (signed_in(name), id_of(admin, name))
}

pub fn id_of(staff: TestClient, name: Str) -> Text {
  everyone = staff.send(Server.people.list())
  copy (everyone.first_where(it => it.email == "{name}@example.com") else panic("not listed")).id
}

// ## Invitations

// Returns the code in the link. Their address begins with `mailbox`, or else with their name.
pub fn invite(sender: TestClient, name: Str, role: Role = :member, mailbox: Str? = none) -> Text {
  (since, address) = (checkpoint(), (mailbox else name).lower_ascii())
  sender.send(Server.people.invite(name, "{address}@example.com", role))
  mailed_code(address, since)
}

// Returns the code that ends the link in the newest mail to them.
pub fn mailed_code(name: Str, since: Checkpoint) -> Text {
  to_them: Text = "MAIL {name.lower_ascii()}@example.com"
  expect becomes_true(20s, () => not since.outgoing_calls(to_them).is_empty())
  line = copy last_as_reply(since.outgoing_calls(to_them)).body.lines()[0]
  Text(line.cut('#').1 else panic("a mail begins with its link"))
}

pub fn accept(code: Str) -> Bool {
  anonymous().post_call(Server.reset.set_password(code, "a-password")).status() == 200
}

pub fn invitees(head: TestClient) -> List<Text> {
  head.send(Server.people.list()).filter(it => it.status is :invited).map(it => Text(it.name))
}

pub type Dismissal = disabling | demoting

pub fn Dismissal.apply(self, head: TestClient, id: Str) {
  match self {
    :disabling => head.send(Server.people.set_disabled(id, true))
    :demoting => head.send(Server.people.set_role(id, :member))
  }
}

pub fn Dismissal.undo(self, head: TestClient, id: Str) {
  match self {
    :disabling => head.send(Server.people.set_disabled(id, false))
    :demoting => head.send(Server.people.set_role(id, :lab_head))
  }
}
