// Where each person stands on a rig.
import time
import ./ledger { Ledger }
import ./shown { Named }
import ./state { State }

pub data Teacher { person: Named, minutes: Int }

// `qualified_from` is earlier than `founder_since` for a founder who had already earned the hours.
pub data Standing {
  person: Named,
  qualified_from: time.Date?,
  founder_since: time.Date?,
  counted_minutes: Int,
  void_minutes: Int,
  teachers: List<Teacher>,
}

pub fn of(db: State, ledger: Ledger, person_id: Str) -> Standing {
  teachers = ledger.teachers_of(person_id)
    .map((id, minutes) => Teacher { person: shown.person(db, id), minutes })
  Standing {
    person: shown.person(db, person_id),
    qualified_from: ledger.qualified_from(person_id),
    founder_since: ledger.log.founders.get(person_id),
    counted_minutes: ledger.minutes_of(person_id, :counts),
    void_minutes: ledger.minutes_of(person_id, :void),
    teachers: teachers.sorted_by(teacher => -teacher.minutes),
  }
}

// Those who are qualified come first, by seniority, and then the trainees who are nearest to it.
pub fn on_rig(db: State, ledger: Ledger) -> List<Standing> {
  everyone = ledger.people().map(id => of(db, ledger, id))
  everyone.sorted_by(standing => {
    first_day = standing.qualified_from?.day_number() else Int.max_value()
    (first_day, -standing.counted_minutes, standing.person.name[..])
  })
}
