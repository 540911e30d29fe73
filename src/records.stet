// The rows that the server saves. A form shows the message that follows each `where`.

pub type UserName = Text
  where not it.is_blank() and it.char_count() <= 100, "Enter a name of up to 100 characters."

// ## Rigs

pub type RigName = Text
  where not it.is_blank() and it.char_count() <= 60, "Enter a name of up to 60 characters."

pub type RigDescription = Text
  where it.char_count() <= 300, "Keep the description to 300 characters."

pub type RequiredHours = Int where 1 <= it <= 5_000, "Enter a whole number from 1 to 5,000."

// A retired rig takes no new hours, and keeps its log.
pub data Rig {
  name: RigName,
  description: RigDescription,
  required_hours: RequiredHours,
  is_retired: Bool = false,
}

// ## Entries

pub const minutes_in_a_day = 24 * 60

pub type Minutes = Int where 1 <= it <= minutes_in_a_day, "Enter a time from 1 minute to 24 hours."
