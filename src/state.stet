// The server's tables, and the rules that every change to them has to follow. Rows are held in
// memory, and each change is synced to a log on disk before the reply is sent.
import server/members
import server/saved_state
import server/store
import ./records { Rig, UserName }
import ./roles { Role }

pub type State {
  // By user id. Show these to others, and not email addresses.
  pub names: store.Table<Text, UserName> = store.Table(),
  pub rigs: store.Table<Text, Rig> = store.Table(),  // by id
}

pub State is store.Tables

pub const database = saved_state.Database<State>.new()

// Users sign in with an email address that they've shown is theirs. Their session is in a cookie.
pub const store_options: saved_state.Options = saved_state.Options {
  members: members.Options {
    token_transport: :cookie,
    names: :confirmed_emails,
    top_role: Role.lab_head.rank(),  // so that a lab head who leaves can be removed by another
  },
}

pub State is saved_state.Stored {
  keeps_members = true
  keeps_jobs = true
  staff_role = Role.lab_head.rank()  // An export that takes `Staff` is the lab head's.

  // This runs after every change, whichever mutation made it. If a rule is broken, nothing is
  // saved.
  fn rules(before: State, after: State, edit tx: saved_state.Tx) {
    State { names, rigs } = after
    is_head = tx.role >= Role.lab_head.rank()

    only_own_name = names.all_changes(before.names, (member_id, _, _) => member_id == tx.user_id)
    tx.guard_rule("only the lab head can set someone else's name", only_own_name or is_head)

    rigs_are_untouched = rigs.all_changes(before.rigs, (_, _, _) => false)
    tx.guard_rule("only the lab head can add or change a rig", rigs_are_untouched or is_head)
  }
}
