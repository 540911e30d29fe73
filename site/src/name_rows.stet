// Breaks a name into the rows of its card, since text in a drawing doesn't wrap.
import unicode

// A row is only too wide if it's a single character.
pub data Row { text: Text, is_too_wide: Bool = false }

// A row keeps the space that ends it, so together they still read as the name.
pub fn wrap(name: Str, fits: fn(Str) -> Bool) -> List<Row> {
  if fits(name) { return [Row { text: name }] }
  pieces = words(name)
    .flat_map(word => if fits(word) { [word] } else { graphemes(word) })
    .flat_map(piece => if fits(piece) { [piece] } else { piece.chars.list().map(it => "{it}") })

  var rows = List<Text>()
  for piece in pieces {
    if rows.last() is some(last) and (piece == " " or fits(last + piece)) {
      rows[rows.size - 1].add(piece)
    } else {
      rows.push(piece)
    }
  }

  rows.map(text => Row { text, is_too_wide: not fits(text) })
}

// Each ends after a space or a hyphen.
fn words(name: Str) -> List<Text> {
  var found = List<Text>(), word = ""
  for letter in graphemes(name) {
    word.add(letter)
    if letter is " " | "-" { found.push(replace(edit word, "")) }
  }

  if not word.is_empty() { found.push(word) }
  found
}

fn graphemes(text: Str) -> List<Text> { unicode.graphemes(text).list().map(it => Text(it)) }
