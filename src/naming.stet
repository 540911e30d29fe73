// Which names people and rigs may be given, and giving a person theirs. renamings.stet reads back
// the record of each change.
import calls
import unicode
import server/backend { Tx }
import ./account
import ./records { Renaming, UserName }
import ./state { State }

// ## A new name

// Refuses a name that can't be read, or that reads like one in `in_use`. `if_taken` says the
// latter.
pub fn check_new_name(name: Str, in_use: [Text], if_taken: Str) {
  if fault(name) is some(why) { fail calls.invalid(why, field: "name") }
  wanted = key(name)
  if in_use.any(other => key(other) == wanted) { fail calls.invalid(if_taken, field: "name") }
}

// Says why nobody and nothing may be given this name, whatever the others are called. It isn't a
// `where` on the name's type, since the names that an earlier release saved have to stay.
pub fn fault(name: Str) -> Text? {
  for letter in name.chars {
    if unicode.category(letter) is :control {
      return "That name has a control character, such as a tab or a line break. Type it again."
    }

    if reorders_text(letter) {
      return "That name has a hidden character that reorders text. Type it again."
    }
  }

  if key(name).is_empty() {
    return "That name shows nothing. Enter one that can be read."
  }

  none
}

// Two names with the same key read alike.
pub fn key(name: Str) -> Text {
  var visible = ""
  for letter in name.chars {
    if not shows_nothing(letter) { visible.push_char(letter) }
  }

  // In Turkish, the capital of ı is I and that of i is İ, so all four count as one letter.
  unicode.name_key(visible).replace("ı", "i").replace("i\u{307}", "i")
}

expect key(each("ÉVE ROY", " e\u{301}ve \t roy ", "É\u{ad}ve\u{a0}Roy", "ÉveRoy")) == key("Éve Roy")
expect key(each("Eve Roy", "Éve Roy B.")) != key("Éve Roy")
expect key("ALİ YILDIZ") == key("Ali Yıldız")

// Some fonts leave a blank for a code that Unicode hasn't assigned.
fn shows_nothing(letter: Char) -> Bool {
  letter.is_space()
    or unicode.is_default_ignorable(letter)
    or unicode.category(letter) is :control | :format | :unassigned
    or other_blanks.has(letter)
}

// Unicode counts these as symbols, letters or marks.
const other_blanks: List<Char> = [
  '\u{2800}',   // Braille pattern blank
  '\u{303f}',   // ideographic half fill space
  '\u{fffc}',   // object replacement character
  '\u{13441}',  // Egyptian hieroglyph full blank
  '\u{13442}',  // Egyptian hieroglyph half blank
  '\u{16fe4}',  // Khitan small script filler
  '\u{1d159}',  // musical symbol null notehead
]

// Unicode's Bidi_Control.
fn reorders_text(letter: Char) -> Bool {
  letter is '\u{61c}' | '\u{200e}' | '\u{200f}' | '\u{202a}'..='\u{202e}' | '\u{2066}'..='\u{2069}'
}

// ## A person's name

// A name has at most 100 characters. " (never joined)" takes 15, and 10 are kept for a space and a
// number. No character is under a byte, so this many bytes always fit in what's left.
const most_marked_bytes = 75

// Someone whose invitation was withdrawn gives up their name. The log may still have them as a
// founder or a supervisor, so they're marked, or they'd be taken for its new owner.
pub fn give_name(edit db: State, edit tx: Tx, person_id: Str, name: UserName) {
  if db.names.get(person_id) == name { return }  // It may be from before today's rule.
  holders = ids_named(db, name)
  colleagues = holders.filter(id => id != person_id and tx.members.get(id) is not none)
  if_taken = "Someone else has that name. Add an initial."
  check_new_name(name, colleagues.map(id => account.name_of(db, id)), if_taken)

  // The proof of the rules on renamings needs this loop to go by position, over distinct ids.
  for done, id in holders {
    // Nobody is renamed twice, so each record runs from the saved name to the final one.
    invariant db.names.row(person_id) == (old db).names.row(person_id)
    invariant every i in done..holders.size {
      db.names.row(holders[i]) == (old db).names.row(holders[i])
    }

    invariant are_on_record(old db, db, tx.user_id, tx.now)

    if id == person_id { continue }
    marked = "{name.first_bytes(most_marked_bytes)} (never joined)"
    save_name(edit db, edit tx, id, unused_name(db, marked))
  }

  save_name(edit db, edit tx, person_id, name)
}

// What the rules about renamings need to know, partway through a change.
spec fn are_on_record(was: State, now: State, author_id: Str, at: Moment) -> Bool {
  one_each = every id: Text {
    is_renamed = was.names.row(id) is not none and now.names.row(id) != was.names.row(id)
    now.renamings.count_in(:under(id))
      == was.renamings.count_in(:under(id)) + if is_renamed { 1 } else { 0 }
  }

  one_each and every row_key: (Text, Text) {
    now.renamings.row(row_key) == was.renamings.row(row_key)
      or (now.renamings.row(row_key) is some(added)
        and added.was != added.becomes
        and added.was == was.names.row(row_key.0)
        and added.becomes == now.names.row(row_key.0)
        and added.author_id == author_id
        and added.at == at)
  }
}

// Saves a name, along with a record of the one that it replaces.
fn save_name(edit db: State, edit tx: Tx, person_id: Str, name: UserName) {
  if db.names.get(person_id) is some(was) and was != name {
    renaming = Renaming { was, becomes: name, author_id: tx.user_id, at: tx.now }
    db.renamings.insert((person_id, tx.new_id()), renaming)
  }

  db.names.put(person_id, name)
}

fn ids_named(db: State, name: Str) -> List<Text> {
  claim result.all_distinct(id => id)

  wanted = key(name)
  alike = db.names.all().to_list().filter(((_, other)) => key(other) == wanted)
  alike.map(((id, _)) => id)
}

// Adds a number to `wanted` if that's taken.
pub fn unused_name(db: State, wanted: Str) -> UserName {
  var name = Text(wanted), number = 1
  while not ids_named(db, name).is_empty() {
    number += 1
    name = "{wanted} {number}"
  }

  UserName.of(name) else panic("the callers leave room for a number")
}
