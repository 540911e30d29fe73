// The changes to people's names, as the lab reads them.
import server/backend { User }
import ./access
import ./records { Renaming }
import ./shown { Named }
import ./state { State }

// `person` and `author` have the names that they go by today.
pub data ShownRenaming {
  key id: Text,
  person: Named,
  was: Text,
  becomes: Text,
  author: Named,
  at: Moment,
}

// Newest first.
export query list(user: User, db: State) -> List<ShownRenaming> {
  claim succeeds and lists(result, db, _ => true)

  in_order(db, access.renamings(db, user)).reversed()
}

// Those of its trainee and its supervisor since it was handed in. Oldest first, as its history is.
export query of_entry(user: User, db: State, entry_id: Text) -> List<ShownRenaming> {
  claim succeeds == (db.entries.row(entry_id) is some(entry) and access.is_open_to(user, entry))
  claim if succeeds and db.entries.row(entry_id) is some(entry) {
    lists(result, db, key => {
      (key.0 == entry.work.trainee_id or key.0 == entry.work.supervisor_id) and key.1 > entry_id
    })
  }

  in_order(db, access.renamings_since(db, user, entry_id))
}

// The rows are the saved renamings whose keys are wanted, with none left out or altered.
spec fn lists(rows: [ShownRenaming], db: State, is_wanted: fn((Text, Text)) -> Bool) -> Bool {
  misses_none = every key: (Text, Text) {
    if db.renamings.row(key) is not none and is_wanted(key) {
      any row in rows { (row.person.id, row.id) == key }
    }
  }

  misses_none and every row in rows {
    is_wanted((row.person.id, row.id))
      and db.renamings.row((row.person.id, row.id)) is some(saved)
      and (row.was, row.becomes) == (saved.was, saved.becomes)
      and (row.author.id, row.at) == (saved.author_id, saved.at)
  }
}

fn in_order(db: State, rows: [((Text, Text), Renaming)]) -> List<ShownRenaming> {
  claim every row in rows { result.has(show(db, row.0, row.1)) }
  claim every it in result {
    any row in rows { it == show(db, row.0, row.1) }
  }

  rows.map(row => show(db, row.0, row.1)).sorted_by(it => it.id[..])
}

fn show(db: State, key: (Text, Text), saved: Renaming) -> ShownRenaming {
  ShownRenaming {
    id: key.1,
    person: shown.person(db, key.0),
    was: saved.was,
    becomes: saved.becomes,
    author: shown.person(db, saved.author_id),
    at: saved.at,
  }
}
