// What a card in the drawing says under its person's name.
import locale
import time
import ../../src/impact { ShownShift }
import ../../src/standings { Standing }
import ./consequences
import ./standing

pub data Captions { first: Text, second: Text? = none }

pub fn of_standing(today: time.Date, it: Standing, required_hours: Int) -> Captions {
  Captions {
    first: standing.summary(today, it, required_hours),
    second: standing.outlooks(today, it).first(),
  }
}

// For someone whom a strike would reach. That only takes days away, so if it leaves their first
// day, it has prolonged a suspension.
pub fn of_strike(shift: ShownShift) -> Captions {
  first = match consequences.effect_of(shift) {
    :undone => "No longer qualified"
    :delayed => "Delayed to {locale.date(shift.becomes[0].first)}"
    else => "Suspended for longer"
  }

  Captions { first }
}
