// Telling names apart, as someone who reads the log has to. People and rigs have the same rule.
import unicode

// Says why nobody and nothing may be given this name, whatever the others are called. It isn't a
// `where` on the name's type, since the names that an earlier release saved have to stay.
pub fn fault(name: Str) -> Text? {
  for letter in name.chars {
    if unicode.category(letter) is :control {
      return "That name has a control character, such as a tab or a line break. Type it again."
    }

    if reorders_text(letter) {
      return "That name has a hidden character that reorders text. Type it again."
    }
  }

  if key(name).is_empty() {
    return "That name shows nothing. Enter one that can be read."
  }

  none
}

// Two names with the same key read alike.
pub fn key(name: Str) -> Text {
  var visible = ""
  for letter in name.chars {
    if not shows_nothing(letter) { visible.push_char(letter) }
  }

  // In Turkish, the capital of ı is I and that of i is İ, so all four count as one letter.
  unicode.name_key(visible).replace("ı", "i").replace("i\u{307}", "i")
}

expect key(each("ÉVE ROY", " e\u{301}ve \t roy ", "É\u{ad}ve\u{a0}Roy", "ÉveRoy")) == key("Éve Roy")
expect key(each("Eve Roy", "Éve Roy B.")) != key("Éve Roy")
expect key("ALİ YILDIZ") == key("Ali Yıldız")

// Some fonts leave a blank for a code that Unicode hasn't assigned.
fn shows_nothing(letter: Char) -> Bool {
  letter.is_space()
    or unicode.is_default_ignorable(letter)
    or unicode.category(letter) is :control | :format | :unassigned
    or other_blanks.has(letter)
}

// Unicode counts these as symbols, letters or marks.
const other_blanks: List<Char> = [
  '\u{2800}',   // Braille pattern blank
  '\u{303f}',   // ideographic half fill space
  '\u{fffc}',   // object replacement character
  '\u{13441}',  // Egyptian hieroglyph full blank
  '\u{13442}',  // Egyptian hieroglyph half blank
  '\u{16fe4}',  // Khitan small script filler
  '\u{1d159}',  // musical symbol null notehead
]

// Unicode's Bidi_Control.
fn reorders_text(letter: Char) -> Bool {
  letter is '\u{61c}' | '\u{200e}' | '\u{200f}' | '\u{202a}'..='\u{202e}' | '\u{2066}'..='\u{2069}'
}
