// What an entry amounts to, with the word for it on the page and in the spreadsheet. One that's
// `void` is signed, by someone who wasn't qualified that day.
pub table Verdict | label: Str {
  counts          | "Counts"
  void            | "Doesn't count"
  waiting         | "Waiting"
  returned        | "Returned"
  withdrawn       | "Withdrawn"
  corrected       | "Replaced"
  struck          | "Struck"
}
