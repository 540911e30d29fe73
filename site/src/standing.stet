// How a person's standing on a rig is put into words.
import locale
import time
import ../../src/standings { Standing }
import ./durations

pub type Stage = founder | qualified | qualified_soon | training

// Whoever finishes their hours today is `qualified_soon`.
pub fn stage_on(day: time.Date, standing: Standing) -> Stage {
  first = standing.qualified_from else return :training
  if first > day {
    :qualified_soon
  } else if standing.founder_since == first {
    :founder
  } else {
    :qualified
  }
}

pub fn may_supervise(day: time.Date, standing: Standing) -> Bool {
  stage_on(day, standing) is :founder | :qualified
}

pub fn summary(today: time.Date, standing: Standing, required_hours: Int) -> Text {
  first = standing.qualified_from.map(day => locale.date(day)) else ""
  match stage_on(today, standing) {
    :founder => "Founder since {first}"
    :qualified => "Qualified since {first}"
    :qualified_soon => "Qualified from {first}"
    :training => "{durations.text(standing.counted_minutes)} of {required_hours} h"
  }
}

pub fn teachers_text(standing: Standing) -> Text {
  standing.teachers.map(it => "{it.person.name} ({durations.text(it.minutes)})").join(", ")
}

pub view StageBadge(stage: Stage) {
  match stage {
    :founder => <span class="badge primary">"Founder"</span>
    :qualified => <span class="badge success">"Qualified"</span>
    :qualified_soon => <span class="badge success">"From tomorrow"</span>
    :training => <span class="badge">"In training"</span>
  }
}
