// Why adding up one trainee's day gives the same total as going through the whole table.
part of state

proof fn their_rows_are_enough(
  db: State,
  theirs: [(Text, Entry)],
  trainee_id: Str,
  day: time.Date,
) {
  require theirs.all_distinct(row => row.0)
  require every row in theirs { db.entries.row(row.0) == row.1 }
  require every id: Text {
    if db.entries.row(id) is some(entry) and standing_minutes(entry, trainee_id, day) > 0 {
      any row in theirs { row.0 == id }
    }
  }

  claim theirs.sum(row => standing_minutes(row.1, trainee_id, day))
    == db.entries.sum(entry => standing_minutes(entry, trainee_id, day))

  stored = db.entries.contents()
  all = stored.entry_list().map(it => (it.key, it.value))
  prove db.entries.sum(entry => standing_minutes(entry, trainee_id, day))
    == all.sum(row => standing_minutes(row.1, trainee_id, day))
  prove every row in all { db.entries.row(row.0) == row.1 }
  prove every row in theirs { stored.get(row.0) == row.1 }
  prove every row in theirs {
    any it in stored.entry_list() { it.key == row.0 and it.value == row.1 }
  }

  prove every row in theirs { all.has(row) }
  prove every row in all {
    if standing_minutes(row.1, trainee_id, day) > 0 { theirs.has(row) }
  }

  sums.sum_within(
    theirs,
    all,
    row => standing_minutes(row.1, trainee_id, day),
    row => standing_minutes(row.1, trainee_id, day),
  )
  sums.sum_within(
    all,
    theirs,
    row => standing_minutes(row.1, trainee_id, day),
    row => standing_minutes(row.1, trainee_id, day),
  )
}
