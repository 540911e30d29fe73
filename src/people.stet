// The lab's accounts, and what a lab head does to them. Lab heads can demote or disable each other,
// but not themselves, so one is always left.
//
// Nothing here sets a password or an address, since whoever can do that can sign in as anyone, and
// sign hours in their name. People choose their own passwords, by a link that's mailed to them.
import calls { Edit }
import fields
import unicode
import server/backend { After, Staff, Tx, User }
import server/members
import ./account_mail
import ./invitations { Invitation }
import ./naming
import ./records { UserName }
import ./roles { Role }
import ./shown { Named }
import ./state { database, State }

// If the role went to whoever joined first, a stranger could take over a new server. If no lab head
// can sign in, a new ADMIN_EMAIL adds another, who can then disable the old ones.
pub fn add_first_lab_head() {
  members.add_admin_from_env_with(
    "ADMIN_EMAIL",
    "ADMIN_PASSWORD",
    database,
    Role.lab_head.rank(),
    (draft, head) => {
      // A first name that nobody has needs none of `give_name`'s work.
      draft.state.names.insert(head.id, naming.unused_name(draft.state, "Lab head"))
    },
  )
}

pub type AccountStatus = active | invited | disabled

pub data Person {
  key id: Text,
  name: UserName,
  email: Text,
  role: Role,
  status: AccountStatus,
  invited_by: Text?,  // the sender's name, until the invitation is accepted, if it's known
  is_me: Bool,
}

pub Person is fields.Fields

export query list(head: Staff) -> List<Person> {
  database.members().list().items.map(member => Person {
    id: member.id,
    name: database.state().names.get(member.id) else panic("every account has a name"),
    email: member.name,
    role: roles.with_rank(member.role),
    status: if member.disabled { :disabled } else if member.invited { :invited } else { :active },
    invited_by: if member.invited {
      invitations.sender_name(database.state(), member.id)
    } else {
      none
    },
    is_me: member.id == head.id,
  })
}

// Everyone else who could sign an entry, by name.
export query colleagues(user: User) -> List<Named> {
  others = database.members().list().items.filter(it => it.id != user.id and not it.disabled)
  others.map(it => shown.person(database.state(), it.id)).sorted_by(it => unicode.name_key(it.name))
}

export mutation set_role(head: Staff, edit db: State, edit tx: Tx, id: Text, role: Role) {
  if role is not :lab_head { invitations.withdraw_sent_by(head, db, edit tx, id) }
  members.set_role(edit tx, id, role.rank(), members.as_staff(head), database)
}

// For someone who has left. They're signed out and can't sign in, and what they signed stands.
export mutation set_disabled(
  head: Staff,
  edit db: State,
  edit tx: Tx,
  id: Text,
  is_disabled: Bool,
) {
  if is_disabled {
    invitations.withdraw_sent_by(head, db, edit tx, id)
    members.disable(edit tx, id, members.as_staff(head), database)
  } else {
    members.enable(edit tx, id, members.as_staff(head), database)
  }
}

// ## Routes whose work is in invitations.stet and naming.stet
// A route's address is made from the name of its file, so these have to be here.

// Checking the mail settings needs a port, which a transaction can't use. So this returns `After`,
// and Invitation's `save` is the transaction.
export mutation invite(_: Staff, name: UserName, email: Text, role: Role) -> After<Invitation, ()> {
  account_mail.check_can_send()
  After(Invitation { name, email, role })
}

export mutation withdraw(head: Staff, edit _db: State, edit tx: Tx, id: Text) {
  invitations.withdraw(head, edit tx, id)
}

// A signature is read by its name, so people don't choose their own.
export mutation rename(
  _: Staff,
  edit db: State,
  edit tx: Tx,
  id: Text,
  name: Edit<UserName>,
) -> UserName {
  new_name = name.over(db.names.get(id) else fail calls.not_found("That person has been removed."))
  naming.give_name(edit db, edit tx, id, new_name)
  new_name
}
