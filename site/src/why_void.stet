// Why the hours under some supervisor don't count, or won't. Each answer is none if they do.
import locale
import time
import ../../src/reading { FullEntry }
import ../../src/rigs { ListedRig }
import ../../src/shown { Named }
import ./standing

pub fn of_entry(entry: FullEntry) -> Text? {
  FullEntry { row, supervisor_qualified_from, was_supervisor_suspended, .. } = entry
  in_words(row.supervisor.name, supervisor_qualified_from, was_supervisor_suspended, row.day)
}

// For hours that are still being filled in. There's nothing to say until they have a rig.
pub fn under(supervisor: Named, rig: ListedRig?, day: time.Date) -> Text? {
  it = (try rig).standings.first_where(other => other.person.id == supervisor.id)
    else return in_words(supervisor.name, none, false, day)

  in_words(supervisor.name, it.qualified_from, standing.is_suspended(day, it), day)
}

fn in_words(name: Str, qualified_from: time.Date?, was_suspended: Bool, day: time.Date) -> Text? {
  if was_suspended { return "{name} was suspended on this rig that day." }
  first = qualified_from else return "{name} isn't qualified on this rig."
  if first <= day { return none }
  "{name} is only qualified on this rig from {locale.date(first)}."
}
