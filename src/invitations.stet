// Sending an invitation, and ending those of a lab head who stops being one. The page reaches these
// through people.stet.
import server/backend { Staff, Tx }
import server/members
import server/password_reset
import ./account
import ./naming
import ./records { UserName }
import ./roles { Role }
import ./state { database, State }

pub data Invitation { name: UserName, email: Text, role: Role }

// This adds a member, and mails them a link. Until they've used it, inviting them again sends a new
// one.
pub Invitation is backend.Change {
  fn save(self, head: Staff, edit db: State, edit tx: Tx) {
    member = password_reset.invite(edit tx, @email, members.as_staff(head), database)
    members.set_role(edit tx, member.id, @role.rank(), members.as_staff(head), database)
    naming.give_name(edit db, edit tx, member.id, @name)
    db.senders.put(member.id, tx.user_id)
  }
}

// It's none for an earlier release's invitation.
pub fn sender_name(db: State, invitee_id: Str) -> Text? {
  account.name_of(db, try db.senders.get(invitee_id))
}

// Removes someone who hasn't accepted, which ends their link and frees their address. Their name
// stays, since the log may already mention them.
pub fn withdraw(head: Staff, edit tx: Tx, invitee_id: Str) {
  members.withdraw_invitation(edit tx, invitee_id, members.as_staff(head), database)
}

// For a lab head who is about to stop being one. An invitation with no known sender may be theirs,
// unless they never accepted their own.
pub fn withdraw_sent_by(head: Staff, db: State, edit tx: Tx, id: Str) {
  sender = tx.members.get(id) else return
  if roles.with_rank(sender.role) is not :lab_head or sender.invited { return }
  invitees = tx.members.list().items.filter(it => it.invited)
  for invitee in invitees {
    if db.senders.get(invitee.id) is some(sender_id) and sender_id != id { continue }
    withdraw(head, edit tx, invitee.id)
  }
}
