// Where each person stands on a rig.
import time
import ./ledger { Ledger, teachers_come_first }
import ./qualifying { Cover }
import ./records { Span, Terms }
import ./shown { Named }
import ./state { State }

pub data Teacher { person: Named, minutes: Int }

// `days` has those that it covers, and `minutes` the counted hours from after its first day.
pub data ShownSuspension { key id: Text, terms: Terms, days: Span, minutes: Int }

// `qualified_from` is earlier than `founder_since` for a founder who had already earned the hours,
// and later for one who was suspended. Someone who isn't enrolled is here only for a suspension.
pub data Standing {
  person: Named,
  qualified_from: time.Date?,
  founder_since: time.Date?,
  counted_minutes: Int,
  void_minutes: Int,
  teachers: List<Teacher>,
  suspensions: List<ShownSuspension>,
  is_enrolled: Bool,
}

// The standing has its person's own days, hours and suspensions, and each of their teachers, once.
pub spec fn is_true(it: Standing, ledger: Ledger) -> Bool {
  id = it.person.id
  it.qualified_from == ledger.qualified_from(id)
    and it.founder_since == ledger.log.founders.get(id)
    and it.counted_minutes == ledger.counted_minutes(id)
    and it.void_minutes == ledger.signed_minutes(id) - ledger.counted_minutes(id)
    and are_teachers_of(it.teachers, ledger, id)
    and it.suspensions == ledger.covers_of(id).map(show)
}

pub spec fn are_teachers_of(teachers: [Teacher], ledger: Ledger, trainee_id: Str) -> Bool {
  misses_none = every id: Text {
    if ledger.minutes_taught(id, trainee_id) > 0 {
      any teacher in teachers { teacher.person.id == id }
    }
  }

  misses_none
    and teachers.all_distinct(teacher => teacher.person.id)
    and every teacher in teachers {
      0 < teacher.minutes == ledger.minutes_taught(teacher.person.id, trainee_id)
    }
}

pub spec fn are_true(standings: [Standing], ledger: Ledger) -> Bool {
  misses_nobody = every id: Text {
    if ledger.qualified_from(id) is not none
        or ledger.signed_minutes(id) > 0
        or ledger.has_suspension(id) {
      any it in standings { it.person.id == id }
    }
  }

  misses_nobody
    and standings.all_distinct(it => it.person.id)
    and every it in standings { is_true(it, ledger) }
}

pub fn of(db: State, ledger: Ledger, person_id: Str) -> Standing {
  claim result.person.id == person_id and is_true(result, ledger)

  teachers = ledger.teachers_of(person_id)
    .map((id, minutes) => Teacher { person: shown.person(db, id), minutes })
  Standing {
    person: shown.person(db, person_id),
    qualified_from: ledger.qualified_from(person_id),
    founder_since: ledger.log.founders.get(person_id),
    counted_minutes: ledger.minutes_of(person_id, :counts),
    void_minutes: ledger.minutes_of(person_id, :void),
    teachers: teachers.sorted_by(teacher => -teacher.minutes),
    suspensions: ledger.covers_of(person_id).map(show),
    is_enrolled: ledger.is_enrolled(person_id),
  }
}

fn show(cover: Cover) -> ShownSuspension {
  claim (result.id, result.terms) == (cover.id, cover.suspension.terms)
  claim (result.days, result.minutes) == (cover.days, cover.minutes)

  ShownSuspension {
    id: cover.id,
    terms: cover.suspension.terms,
    days: cover.days,
    minutes: cover.minutes,
  }
}

// Those who are qualified come first, by seniority, and then the trainees who are nearest to it.
pub fn on_rig(db: State, ledger: Ledger) -> List<Standing> {
  claim are_true(result, ledger)

  // The drawing relies on this to put each teacher in an earlier generation.
  claim every i, teacher in result {
    every j, trainee in result {
      if ledger.minutes_taught(teacher.person.id, trainee.person.id) > 0 { i < j }
    }
  }

  everyone = ledger.people().map(id => of(db, ledger, id))
  prove every teacher in everyone {
    every trainee in everyone {
      if ledger.minutes_taught(teacher.person.id, trainee.person.id) > 0 {
        seniority(teacher) < seniority(trainee)
      }
    }
  } by {
    teachers_come_first(ledger, teacher.person.id, trainee.person.id)
  }

  everyone.sorted_by(it => (seniority(it), -it.counted_minutes, it.person.name[..]))
}

fn seniority(it: Standing) -> Int { it.qualified_from?.day_number() else Int.max_value() }
