// The rows that the server saves. A form shows the message that follows each `where`.
import time
import server/store
import ../share/limits { minutes_in_a_day }

pub type UserName = Text
  where not it.is_blank() and it.char_count() <= 100, "Enter a name of up to 100 characters."

// A signature is read by its signer's name, so each change to a name is kept.
pub data Renaming { was: UserName, becomes: UserName, author_id: Text, at: Moment }

// ## Rigs

pub type RigName = Text
  where not it.is_blank() and it.char_count() <= 60, "Enter a name of up to 60 characters."

pub type RigDescription = Text
  where it.char_count() <= 300, "Keep the description to 300 characters."

pub type RequiredHours = Int where 1 <= it <= 5_000, "Enter a whole number from 1 to 5,000."

// A retired rig takes no new hours, and keeps its log.
pub data Rig {
  name: RigName,
  description: RigDescription,
  required_hours: RequiredHours,
  is_retired: Bool = false,
  retired_on: time.Date? = none,  // An earlier release retired rigs without recording the day.
}

// ## Entries

pub type Minutes = Int where 1 <= it <= minutes_in_a_day, "Enter a time from 1 minute to 24 hours."

// What an entry says. It never changes, so a signature is always for what its signer read.
pub data Work {
  rig_id: Text,
  trainee_id: Text,
  supervisor_id: Text,
  day: time.Date,
  minutes: Minutes,
} where trainee_id != supervisor_id, "Nobody supervises themselves."

// An entry is `corrected` once its trainee has handed in a replacement, whose `corrects_id` is its
// id. Those two names are saved, so they stay. A "correction" is always a lab head's, as below.
pub type Status = waiting | signed | returned | withdrawn | corrected

// A strike is kept apart from the status, so that an entry that's reinstated is just as it was.
pub data Entry {
  work: Work,
  corrects_id: Text? = none,
  status: Status = :waiting,
  is_struck: Bool = false,
}

// Whether the entry is put forward as hours worked, signed or not.
pub fn Entry.is_standing(self) -> Bool { @status is :waiting | :signed and not @is_struck }

pub fn Entry.stands_signed(self) -> Bool { @status is :signed and not @is_struck }

pub type Remark = Text where it.char_count() <= 1_000, "Keep it to 1,000 characters."

pub type Reason = Remark where not it.is_blank(), "Give a reason."

pub type Step = handed_in | signed | returned | withdrawn | corrected | struck | reinstated

// One step in an entry's life, with whatever its author wrote about it.
pub data Event { step: Step, author_id: Text, at: Moment, remark: Remark }

// ## Suspensions

pub type RefresherHours = Int where 1 <= it <= 5_000, "Enter a whole number from 1 to 5,000."

pub type Lasting = through(time.Date) | refresher(RefresherHours) | further_notice

pub data Terms { first_day: time.Date, lasting: Lasting }
  where not (lasting is :through(last_day) and last_day < first_day),
    "The last day can't be before the first."

pub data Suspension { person_id: Text, terms: Terms }

// The days from `first` through `last`, or with no end.
pub data Span { first: time.Date, last: time.Date? } where not (last is some(day) and day < first)

// ## A lab head's corrections

// A change to the days on which someone is qualified.
pub data Shift { person_id: Text, was: List<Span>, becomes: List<Span> }

pub Shift is store.Row {
  version = 2

  fn upgrade(take old: ShiftV1) -> Shift {
    Shift { person_id: old.person_id, was: days_from(old.was), becomes: days_from(old.becomes) }
  }
}

// Before there were suspensions, a first day said it all.
data ShiftV1 { person_id: Text, was: time.Date?, becomes: time.Date? }

pub ShiftV1 is store.Row

fn days_from(first_day: time.Date?) -> List<Span> {
  [Span { first: first_day else return [], last: none }]
}

// A move of someone's founding day. None means that they aren't a founder.
pub data Founding { person_id: Text, was: time.Date?, becomes: time.Date? }

// A change to a suspension's terms. It has none before it's made, or once it's cancelled.
pub data Ruling { suspension_id: Text, person_id: Text, was: Terms?, becomes: Terms? }

// What the lab head did: to the entry with this id, to someone's founding day, or to a suspension.
pub type Change = struck(Text) | reinstated(Text) | founding(Founding) | ruling(Ruling)

// It keeps what the change did at the time, so that those whom it reached can find out why.
pub data Correction { change: Change, author_id: Text, at: Moment, shifts: List<Shift> }
