// Signing in, and a user's own account.
import calls
import time
import server/backend { Now, Password, Session, User }
import ./access
import ./records { UserName }
import ./state { database, State }

pub fn name_of(db: State, user_id: Str) -> Text { db.names.get(user_id) else "" }

// `today` is the lab's, wherever the person is.
pub data Me { id: Text, name: Text, is_lab_head: Bool, today: time.Date }

export query me(user: User, db: State, now: Now) -> Me {
  Me {
    id: user.id,
    name: name_of(db, user.id),
    is_lab_head: access.is_lab_head(user),
    today: db.today(now),
  }
}

// People only join by an invitation. No page of ours calls this, but whoever does is told why.
export mutation join(
  edit _session: Session,
  name: UserName,
  email: Text,
  password: Password,
  code: Text?,
) by anyone {
  safe to repeat

  _ = (name, email, password, code)  // A caller sends them by these names, so none takes a _.
  fail calls.forbidden("You need an invitation to join.")
}

export mutation sign_in(edit session: Session, email: Text, password: Password) by anyone {
  safe to repeat

  backend.sign_in(edit session, email, password, database)
}

export mutation change_password(
  edit session: Session,
  user: User,
  old_password: Password,
  new_password: Password,
) {
  backend.change_password(edit session, user, old_password, new_password, database, (_, _) => {})
}
