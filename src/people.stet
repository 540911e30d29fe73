// The lab's people, and what a lab head does to their accounts. Lab heads can demote or disable
// each other, but not themselves, so one is always left.
//
// Nothing here sets a password or an address, since whoever can do that can sign in as anyone, and
// sign hours in their name. People choose their own passwords, by a link that's mailed to them.
import calls { Edit }
import fields
import unicode
import server/backend { After, Staff, Tx, User }
import server/members
import server/password_reset
import ./account
import ./account { UserName }
import ./account_mail
import ./naming
import ./records { Renaming }
import ./roles
import ./roles { Role }
import ./shown { Named }
import ./state { database, State }

// If the role went to whoever joined first, a stranger could take over a new server. If no lab head
// can sign in, a new ADMIN_EMAIL adds another, who can then disable the old ones.
pub fn add_first_lab_head() {
  members.add_admin_from_env_with(
    "ADMIN_EMAIL",
    "ADMIN_PASSWORD",
    database,
    Role.lab_head.rank(),
    (draft, head) => {
      draft.state.names.insert(head.id, unused_name(draft.state, "Lab head"))
    },
  )
}

pub type AccountStatus = active | invited | disabled

pub data Person {
  key id: Text,
  name: UserName,
  email: Text,
  role: Role,
  status: AccountStatus,
  invited_by: Text?,  // the sender's name, until the invitation is accepted, if it's known
  is_me: Bool,
}

pub Person is fields.Fields

export query list(head: Staff) -> List<Person> {
  database.members().list().items.map(member => Person {
    id: member.id,
    name: database.state().names.get(member.id) else panic("every account has a name"),
    email: member.name,
    role: roles.with_rank(member.role),
    status: if member.disabled { :disabled } else if member.invited { :invited } else { :active },
    invited_by: if member.invited { sender_name(database.state(), member.id) } else { none },
    is_me: member.id == head.id,
  })
}

fn sender_name(db: State, invitee_id: Str) -> Text? {
  account.name_of(db, try db.senders.get(invitee_id))
}

// Everyone else who could sign an entry, by name.
export query colleagues(user: User) -> List<Named> {
  others = database.members().list().items.filter(it => it.id != user.id and not it.disabled)
  others.map(it => shown.person(database.state(), it.id)).sorted_by(it => unicode.name_key(it.name))
}

// Adds a member, and mails them a link. Until they've used it, inviting them again sends a new one.
// Checking the mail settings needs a port, which a transaction can't use. So this returns `After`,
// and Invitation's `save` is the transaction.
export mutation invite(_: Staff, name: UserName, email: Text, role: Role) -> After<Invitation, ()> {
  account_mail.check_can_send()
  After(Invitation { name, email, role })
}

data Invitation { name: UserName, email: Text, role: Role }

Invitation is backend.Change {
  fn save(self, head: Staff, edit db: State, edit tx: Tx) {
    member = password_reset.invite(edit tx, @email, members.as_staff(head), database)
    members.set_role(edit tx, member.id, @role.rank(), members.as_staff(head), database)
    give_name(edit db, edit tx, member.id, @name)
    db.senders.put(member.id, tx.user_id)
  }
}

// A signature is read by its name, so people don't choose their own.
export mutation rename(
  _: Staff,
  edit db: State,
  edit tx: Tx,
  id: Text,
  name: Edit<UserName>,
) -> UserName {
  new_name = name.over(db.names.get(id) else fail calls.not_found("That person has been removed."))
  give_name(edit db, edit tx, id, new_name)
  new_name
}

// Someone whose invitation was withdrawn gives up their name. The log may still have them as a
// founder or a supervisor, so they're marked, or they'd be taken for its new owner.
fn give_name(edit db: State, edit tx: Tx, person_id: Str, name: UserName) {
  if db.names.get(person_id) == name { return }  // It may be from before today's rule.
  if naming.fault(name) is some(why) { fail calls.invalid(why, field: "name") }

  holders = ids_named(db, name)
  for done, id in holders {
    // Nobody is renamed twice, so each record runs from the saved name to the final one.
    invariant db.names.row(person_id) == (old db).names.row(person_id)
    invariant every i in done..holders.size {
      db.names.row(holders[i]) == (old db).names.row(holders[i])
    }

    invariant are_on_record(old db, db, tx.user_id, tx.now)

    if id == person_id { continue }
    if tx.members.get(id) is not none {
      fail calls.invalid("Someone else has that name. Add an initial.", field: "name")
    }

    save_name(edit db, edit tx, id, unused_name(db, "{name.first_bytes(75)} (never joined)"))
  }

  save_name(edit db, edit tx, person_id, name)
}

// What the rules about renamings need to know, partway through a change.
spec fn are_on_record(was: State, now: State, author_id: Str, at: Moment) -> Bool {
  one_each = every id: Text {
    is_renamed = was.names.row(id) is not none and now.names.row(id) != was.names.row(id)
    now.renamings.count_in(:under(id))
      == was.renamings.count_in(:under(id)) + if is_renamed { 1 } else { 0 }
  }

  one_each and every key: (Text, Text) {
    now.renamings.row(key) == was.renamings.row(key)
      or (now.renamings.row(key) is some(added)
        and added.was != added.becomes
        and added.was == was.names.row(key.0)
        and added.becomes == now.names.row(key.0)
        and added.author_id == author_id
        and added.at == at)
  }
}

// Saves a name, along with a record of the one that it replaces.
fn save_name(edit db: State, edit tx: Tx, person_id: Str, name: UserName) {
  if db.names.get(person_id) is some(was) and was != name {
    renaming = Renaming { was, becomes: name, author_id: tx.user_id, at: tx.now }
    db.renamings.insert((person_id, tx.new_id()), renaming)
  }

  db.names.put(person_id, name)
}

fn ids_named(db: State, name: Str) -> List<Text> {
  claim result.all_distinct(id => id)

  alike = db.names.all().to_list().filter(((_, other)) => naming.key(other) == naming.key(name))
  alike.map(((id, _)) => id)
}

// Adds a number to `wanted` if that's taken.
fn unused_name(db: State, wanted: Str) -> UserName {
  var name = Text(wanted), number = 1
  while not ids_named(db, name).is_empty() {
    number += 1
    name = "{wanted} {number}"
  }

  UserName.of(name) else panic("the callers leave room for a number")
}

// Removes someone who hasn't accepted, which ends their link and frees their address. Their name
// stays, since the log may already mention them.
export mutation withdraw(head: Staff, edit _db: State, edit tx: Tx, id: Text) {
  members.withdraw_invitation(edit tx, id, members.as_staff(head), database)
}

export mutation set_role(head: Staff, edit db: State, edit tx: Tx, id: Text, role: Role) {
  if role is not :lab_head { withdraw_invitations_of(head, db, edit tx, id) }
  members.set_role(edit tx, id, role.rank(), members.as_staff(head), database)
}

// For someone who has left. They're signed out and can't sign in, and what they signed stands.
export mutation set_disabled(
  head: Staff,
  edit db: State,
  edit tx: Tx,
  id: Text,
  is_disabled: Bool,
) {
  if is_disabled {
    withdraw_invitations_of(head, db, edit tx, id)
    members.disable(edit tx, id, members.as_staff(head), database)
  } else {
    members.enable(edit tx, id, members.as_staff(head), database)
  }
}

// For a lab head who is about to stop being one. An invitation with no known sender may be theirs,
// unless they never accepted their own.
fn withdraw_invitations_of(head: Staff, db: State, edit tx: Tx, id: Str) {
  sender = tx.members.get(id) else return
  if roles.with_rank(sender.role) is not :lab_head or sender.invited { return }
  invitees = tx.members.list().items.filter(it => it.invited)
  for invitee in invitees {
    if db.senders.get(invitee.id) is some(sender_id) and sender_id != id { continue }
    members.withdraw_invitation(edit tx, invitee.id, members.as_staff(head), database)
  }
}
