// Lengths of time, as people read and type them.

pub fn text(minutes: Int) -> Text {
  match (minutes / 60, minutes % 60) {
    (hours, 0) => "{hours} h"
    (0, rest) => "{rest} min"
    (hours, rest) => "{hours} h {rest} min"
  }
}

expect [0, 45, 120, 150].map(text) == ["0 h", "45 min", "2 h", "2 h 30 min"]

// Reads 2.5, 2,5, 2:30, 2h30, 45 min, or whatever `text` writes. A bare number is of hours.
pub fn read(typed: Str) -> Int? {
  if has_gap_between_digits(typed) { return none }
  tight = typed.lower_ascii().replace(" ", "").replace(",", ".").replace(":", "h")
  (before, after) = tight.cut('h')
  rest = after else {
    return if tight.strip_suffix("min") is some(minutes) {
      number(minutes)
    } else {
      decimal_hours(tight)
    }
  }

  if rest.is_empty() { return decimal_hours(before) }
  minutes = try number(rest.strip_suffix("min") else rest)
  if minutes < 60 { (try number(before)) * 60 + minutes } else { none }
}

// Without its space, "0 20" would be 20 hours.
fn has_gap_between_digits(typed: Str) -> Bool {
  words = typed.words().list()
  for i in 1..words.size {
    if words[i - 1].bytes.last()?.is_digit() == true and words[i][0].is_digit() { return true }
  }

  false
}

// To the nearest minute, so that 1.33 is an hour and 20 minutes.
fn decimal_hours(typed: Str) -> Int? {
  (whole, fraction) = typed.cut('.')
  digits = fraction else return (try number(whole)) * 60
  hours = if whole.is_empty() { 0 } else { try number(whole) }
  share = try number(digits)
  scale = 10.pow(digits.size)
  hours * 60 + (share * 60 + scale / 2) / scale
}

fn number(digits: Str) -> Int? {
  if digits.size > 6 { none } else { digits.parse_digits(10) }
}

expect read(each("2.5", "2,50", "2:30", "2h30", " 2 H 30 min", "2.5 h", "150 min")) == 150
expect read("1.33") == 80 and read(".25") == 15 and read("8") == 480
expect read(each("", "two", "-1", "2:60", "1.5:30", "1:2:3", "99999999999999999999")) is none
expect read("0 20") is none

test "every length of time that's written can be read back" {
  for minutes in 0..=1_440 { expect read(text(minutes)) == minutes }
}

test "two numbers are read as hours and minutes, or refused" {
  (between, unit) = (each(" ", "  ", "\t", ":", " : ", "h", " h "), each("", "h", " min"))
  for hours in 0..=24 {
    for minutes in 0..100 {
      found = read("{hours}{between}{minutes}{unit}")
      expect found is none or found == hours * 60 + minutes
    }
  }
}
