// Telling names apart, as someone who reads the log has to.
import unicode

// Two names with the same key read alike. A page shows any run of spaces as one.
pub fn key(name: Str) -> Text {
  var visible = ""
  for letter in name.chars {
    if not unicode.is_default_ignorable(letter) { visible.push_char(letter) }
  }

  unicode.words(unicode.name_key(visible)).join(" ")
}

expect key(each("ÉVE ROY", " e\u{301}ve \t roy ", "É\u{ad}ve\u{a0}Roy")) == key("Éve Roy")
expect key(each("Eve Roy", "ÉveRoy", "Éve Roy B.")) != key("Éve Roy")
