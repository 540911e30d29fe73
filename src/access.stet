// Who may see and do what. Queries and mutations get their rows from these functions, and don't
// test the user themselves.
import server/backend { User }
import ./records { Rig }
import ./roles { Role }
import ./state { State }

pub fn is_lab_head(user: User) -> Bool { user.role >= Role.lab_head.rank() }

// Every member sees every rig. Those in use come first, each group by name.
pub fn rigs(db: State, _user: User) -> List<(Text, Rig)> {
  db.rigs.all().to_list().sorted_by(((_, rig)) => (rig.is_retired, rig.name.lower_ascii()))
}
