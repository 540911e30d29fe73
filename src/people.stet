// The lab's people, and what a lab head does to their accounts. Lab heads can demote or disable
// each other, but not themselves, so one is always left.
//
// Nothing here sets a password or an address, since whoever can do that can sign in as anyone, and
// sign hours in their name. People choose their own passwords, by a link that's mailed to them.
import calls { Edit }
import fields
import unicode
import server/backend { After, Staff, Tx, User }
import server/members
import server/password_reset
import ./account
import ./account { UserName }
import ./account_mail
import ./naming
import ./roles
import ./roles { Role }
import ./shown { Named }
import ./state { database, State }

// If the role went to whoever joined first, a stranger could take over a new server. If no lab head
// can sign in, a new ADMIN_EMAIL adds another, who can then disable the old ones.
pub fn add_first_lab_head() {
  members.add_admin_from_env_with(
    "ADMIN_EMAIL",
    "ADMIN_PASSWORD",
    database,
    Role.lab_head.rank(),
    (draft, head) => {
      draft.state.names.insert(head.id, unused_name(draft.state, "Lab head"))
    },
  )
}

pub type AccountStatus = active | invited | disabled

pub data Person {
  key id: Text,
  name: UserName,
  email: Text,
  role: Role,
  status: AccountStatus,
  is_me: Bool,
}

pub Person is fields.Fields

export query list(head: Staff) -> List<Person> {
  database.members().list().items.map(member => Person {
    id: member.id,
    name: database.state().names.get(member.id) else panic("every account has a name"),
    email: member.name,
    role: roles.with_rank(member.role),
    status: if member.disabled { :disabled } else if member.invited { :invited } else { :active },
    is_me: member.id == head.id,
  })
}

// Everyone else who could sign an entry, by name.
export query colleagues(user: User) -> List<Named> {
  others = database.members().list().items.filter(it => it.id != user.id and not it.disabled)
  others.map(it => shown.person(database.state(), it.id)).sorted_by(it => unicode.name_key(it.name))
}

// Adds a member, and mails them a link. Until they've used it, inviting them again sends a new one.
// Checking the mail settings needs a port, which a transaction can't use. So this returns `After`,
// and Invitation's `save` is the transaction.
export mutation invite(_: Staff, name: UserName, email: Text, role: Role) -> After<Invitation, ()> {
  account_mail.check_can_send()
  After(Invitation { name, email, role })
}

data Invitation { name: UserName, email: Text, role: Role }

Invitation is backend.Change {
  fn save(self, head: Staff, edit db: State, edit tx: Tx) {
    member = password_reset.invite(edit tx, @email, members.as_staff(head), database)
    members.set_role(edit tx, member.id, @role.rank(), members.as_staff(head), database)
    give_name(edit db, tx, member.id, @name)
  }
}

// A signature is read by its name, so people don't choose their own.
export mutation rename(
  _: Staff,
  edit db: State,
  edit tx: Tx,
  id: Text,
  name: Edit<UserName>,
) -> UserName {
  new_name = name.over(db.names.get(id) else fail calls.not_found("That person has been removed."))
  give_name(edit db, tx, id, new_name)
  new_name
}

// Someone whose invitation was withdrawn gives up their name. The log may still have them as a
// founder or a supervisor, so they're marked, or they'd be taken for its new owner.
fn give_name(edit db: State, tx: Tx, person_id: Str, name: UserName) {
  for id in ids_named(db, name) {
    if id == person_id { continue }
    if tx.members.get(id) is not none {
      fail calls.invalid("Someone else has that name. Add an initial.", field: "name")
    }

    db.names.put(id, unused_name(db, "{name.first_bytes(75)} (never joined)"))
  }

  db.names.put(person_id, name)
}

fn ids_named(db: State, name: Str) -> List<Text> {
  alike = db.names.all().to_list().filter(((_, other)) => naming.key(other) == naming.key(name))
  alike.map(((id, _)) => id)
}

// Adds a number to `wanted` if that's taken.
fn unused_name(db: State, wanted: Str) -> UserName {
  var name = Text(wanted), number = 1
  while not ids_named(db, name).is_empty() {
    number += 1
    name = "{wanted} {number}"
  }

  UserName.of(name) else panic("the callers leave room for a number")
}

// Removes someone who hasn't accepted, which ends their link and frees their address. Their name
// stays, since the log may already mention them.
export mutation withdraw(head: Staff, edit _db: State, edit tx: Tx, id: Text) {
  members.withdraw_invitation(edit tx, id, members.as_staff(head), database)
}

export mutation set_role(head: Staff, edit _db: State, edit tx: Tx, id: Text, role: Role) {
  members.set_role(edit tx, id, role.rank(), members.as_staff(head), database)
}

// For someone who has left. They're signed out and can't sign in, and what they signed stands.
export mutation set_disabled(
  head: Staff,
  edit _db: State,
  edit tx: Tx,
  id: Text,
  is_disabled: Bool,
) {
  if is_disabled {
    members.disable(edit tx, id, members.as_staff(head), database)
  } else {
    members.enable(edit tx, id, members.as_staff(head), database)
  }
}
