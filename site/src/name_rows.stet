// Breaks a name into the rows of its card, since text in a drawing doesn't wrap.
import browser
import unicode

// A row is only too wide if it's a single character.
pub data Row { text: Text, is_too_wide: Bool = false }

// Only the browser knows how wide a name is in the reader's fonts. The size and the weight here
// are those of `.person .name` in style.css.
pub fn measure(names: [Text], width: Int) -> Map<Text, List<Row>> {
  pen = OffscreenCanvas(1, 1).get_context("2d") else panic("a new canvas has a 2D context")
  pen.font = "600 16px {window.get_computed_style(document.body).get_property_value("font-family")}"
  Map.of(
    names,
    name => (name, wrap(name, text => pen.measure_text(text.trim()).width <= F64(width))),
  )
}

// A row keeps the space that ends it, so together they still read as the name.
pub fn wrap(name: Str, fits: fn(Str) -> Bool) -> List<Row> {
  if fits(name) { return [Row { text: name }] }
  pieces = words(name)
    .flat_map(word => if fits(word) { [word] } else { graphemes(word) })
    .flat_map(piece => if fits(piece) { [piece] } else { piece.chars.list().map(it => "{it}") })

  var rows = List<Text>()
  for piece in pieces {
    if rows.last() is some(last) and (piece == " " or fits(last + piece)) {
      rows[rows.size - 1].add(piece)
    } else {
      rows.push(piece)
    }
  }

  rows.map(text => Row { text, is_too_wide: not fits(text) })
}

// Each ends after a space or a hyphen.
fn words(name: Str) -> List<Text> {
  var found = List<Text>(), word = ""
  for letter in graphemes(name) {
    word.add(letter)
    if letter is " " | "-" { found.push(replace(edit word, "")) }
  }

  if not word.is_empty() { found.push(word) }
  found
}

fn graphemes(text: Str) -> List<Text> { unicode.graphemes(text).list().map(it => Text(it)) }
