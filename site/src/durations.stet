// Lengths of time, as people read and type them.

pub fn text(minutes: Int) -> Text {
  match (minutes / 60, minutes % 60) {
    (hours, 0) => "{hours} h"
    (0, rest) => "{rest} min"
    (hours, rest) => "{hours} h {rest} min"
  }
}

expect [0, 45, 120, 150].map(text) == ["0 h", "45 min", "2 h", "2 h 30 min"]
