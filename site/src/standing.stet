// How a person's standing on a rig is put into words.
import locale
import time
import ../../src/standings { Standing }
import ./durations
import ./terms

pub type Stage = founder | qualified | qualified_soon | training | suspended

// Whoever finishes their hours today is `qualified_soon`.
pub fn stage_on(day: time.Date, standing: Standing) -> Stage {
  if is_suspended(day, standing) { return :suspended }
  first = standing.qualified_from else return :training
  if first > day {
    :qualified_soon
  } else if standing.founder_since is some(since) and since <= first {
    :founder
  } else {
    :qualified
  }
}

pub fn may_supervise(day: time.Date, standing: Standing) -> Bool {
  stage_on(day, standing) is :founder | :qualified
}

pub fn is_suspended(day: time.Date, standing: Standing) -> Bool {
  standing.suspensions.any(it => terms.is_in_force(it, day))
}

// Someone who's suspended, or is qualified from tomorrow, is in neither count.
pub data Headcount { qualified: Int, in_training: Int }

pub fn headcount(today: time.Date, standings: [Standing]) -> Headcount {
  Headcount {
    qualified: standings.count(it => may_supervise(today, it)),
    in_training: standings.count(it => it.is_enrolled and stage_on(today, it) is :training),
  }
}

// What's left of each suspension that covers today, with the longest first.
pub fn outlooks(today: time.Date, standing: Standing) -> List<Text> {
  in_force = standing.suspensions.filter(it => terms.is_in_force(it, today))
  in_force.sorted_by(terms.weight).map(terms.outlook)
}

// Someone who's suspended may have all their hours, and yet never have been qualified.
pub fn minutes_to_go(standing: Standing, required_hours: Int) -> Int {
  if standing.founder_since is not none { return 0 }
  max(0, required_hours * 60 - standing.counted_minutes)
}

pub fn summary(today: time.Date, standing: Standing, required_hours: Int) -> Text {
  first = standing.qualified_from.map(day => locale.date(day)) else ""
  match stage_on(today, standing) {
    :founder => "Founder since {standing.founder_since.map(day => locale.date(day)) else ""}"
    :qualified => "Qualified since {first}"
    :qualified_soon => "Qualified from {first}"
    :training => "{durations.text(standing.counted_minutes)} of {required_hours} h"
    :suspended => "Suspended"
  }
}

pub fn teachers_text(standing: Standing) -> Text {
  standing.teachers.map(it => "{it.person.name} ({durations.text(it.minutes)})").join(", ")
}

pub view StageBadge(stage: Stage) {
  match stage {
    :founder => <span class="badge primary">"Founder"</span>
    :qualified => <span class="badge success">"Qualified"</span>
    :qualified_soon => <span class="badge success">"From tomorrow"</span>
    :training => <span class="badge">"In training"</span>
    :suspended => <span class="badge danger">"Suspended"</span>
  }
}
