// That what's written on an entry makes no difference to what a bystander is sent. Nothing calls
// this code: main.stet imports it so that it's proved.
import server/backend { User }
import server/private_rows { Private }
import ../access
import ../reading
import ../records { Event }
import ../roles { Role }
import ../state { State }

// A refusal can give a secret away too, so it's compared as a reply is.
type Outcome<T, E> = replied(T) | refused(E)

fn outcome<T, E>(call: fn() -> T fails E) -> Outcome<T, E> {
  :replied(call() catch refusal { return :refused(refusal) })
}

// Adding or rewording any line of history leaves an entry's page as it was, for everyone but its
// trainee, its supervisor and the lab head.
pub fn history_changes_no_reply(
  edit db: State,
  user: User,
  id: Text,
  key: (Text, Text),
  line: Private<Event>,
) -> ProofOnly<Bool> fails nothing {
  claim result

  // This doesn't ask access.stet, or a slip there would change the rule along with the code.
  work = db.entries.get(id)?.work
  is_named = user.id == work?.trainee_id or user.id == work?.supervisor_id
  if is_named or user.role >= Role.lab_head.rank() { return proof_only(true) }

  // The proof is much quicker if it first settles the three parts that walk a table.
  rig_id = work?.rig_id else ""
  log = outcome(() => access.ledger(db, user, rig_id))
  events = outcome(() => access.history(db, user, id))
  successor = outcome(() => access.successor_id(db, user, id))
  before = outcome(() => reading.entry(user, db, id))

  db.history.put(key, line)

  new_log = outcome(() => access.ledger(db, user, rig_id))
  new_events = outcome(() => access.history(db, user, id))
  new_successor = outcome(() => access.successor_id(db, user, id))
  prove identical(log, new_log)              // the rig's entries
  prove identical(events, new_events)        // the history, which is empty both times
  prove identical(successor, new_successor)  // the entry that replaces this one
  after = outcome(() => reading.entry(user, db, id))
  proof_only(identical(before, after))
}
