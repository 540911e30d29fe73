// Where each person and each line goes in the drawing of who trained whom. Generations run from
// left to right. A line that skips a generation gets a lane of its own through that column, so that
// it never passes behind someone who had no part in it.

pub const card_width = 188
pub const label_width = 68  // Each line runs level for this far before its card, under its label.
pub const column_pitch = card_width + label_width + 52
pub const row_pitch = 20  // between the rows of a long name

const margin = 16
const least_card_height = 64
const lane_height = 12
const port_pitch = 28
const gap = 18

// People are known by their positions in a list, in which teachers come before their trainees.
pub data Lesson { teacher: Size, trainee: Size, minutes: Int } where teacher < trainee

pub data Card { column: Int = 0, top: Int = 0, height: Int = 0 }

pub fn Card.left(self) -> Int { left_of(@column) }
pub fn Card.middle(self) -> Int { @top + @height / 2 }

// `levels` has the line's height in each column, from its teacher's to its trainee's.
pub data Line { lesson: Lesson, levels: List<Int> }

pub data Layout { cards: List<Card>, lines: List<Line>, width: Int, height: Int }

pub fn left_of(column: Int) -> Int { margin + column * column_pitch }

// `row_counts` says how many rows each person's name takes.
pub fn arrange(row_counts: [Int], lessons: [Lesson]) -> Layout {
  var layout = Layout {
    cards: sized_cards(row_counts, lessons),
    lines: lessons.map(lesson => Line { lesson, levels: [] }),
    width: 0,
    height: 0,
  }

  last_column = layout.cards.map(card => card.column).max() else 0
  for column in 0..=last_column { layout.fill(column) }
  layout.move_into_view()
  layout.width = left_of(last_column) + card_width + margin
  layout
}

// Each person comes one column after their latest teacher, with room for a line from each.
fn sized_cards(row_counts: [Int], lessons: [Lesson]) -> List<Card> {
  var cards = List<Card>()
  for person, row_count in row_counts {
    theirs = lessons.filter(lesson => lesson.trainee == person)
    column = theirs.map(lesson => cards[lesson.teacher].column + 1).max() else 0
    text_height = least_card_height + (row_count - 1) * row_pitch
    cards.push(Card { column, height: max(text_height, theirs.size * port_pitch + 8) })
  }

  cards
}

// One place in a column. It would like its middle to be level with the lines that come into it.
type Occupant = person(Size) | line(Size)
data Slot { occupant: Occupant, height: Int, wish: Int }

fn Layout.fill(edit self, column: Int) {
  slots = @slots_in(column).sorted_by(slot => slot.wish)
  for i, top in stacked(slots) {
    match slots[i].occupant {
      :person(person) => @place(person, top)
      :line(line) => @lines[line].levels.push(top + lane_height / 2)
    }
  }
}

fn Layout.slots_in(self, column: Int) -> List<Slot> {
  var slots = List<Slot>()
  for person, card in @cards {
    if card.column != column { continue }
    levels = @lines_into(person).map(line => @latest_level(line))
    slots.push(Slot { occupant: :person(person), height: card.height, wish: mean(levels) })
  }

  for i, line in @lines {
    if @cards[line.lesson.teacher].column < column < @cards[line.lesson.trainee].column {
      slots.push(Slot { occupant: :line(i), height: lane_height, wish: @latest_level(i) })
    }
  }

  slots
}

// The slots' tops. They're pushed down clear of each other, and then all moved back together.
fn stacked(slots: [Slot]) -> List<Int> {
  var tops = List<Int>(), pushes = List<Int>()
  for i, slot in slots {
    wished = slot.wish - slot.height / 2
    top = if i == 0 { wished } else { max(wished, tops[i - 1] + slots[i - 1].height + gap) }
    tops.push(top)
    pushes.push(top - wished)
  }

  tops.map(top => top - mean(pushes))
}

// Lines come into a card in the order that they arrive in, so they don't cross at the last moment.
fn Layout.place(edit self, person: Size, top: Int) {
  @cards[person].top = top
  middle = @cards[person].middle()
  incoming = @lines_into(person).sorted_by(line => @latest_level(line))
  for port, line in incoming {
    @lines[line].levels.push(middle + (2 * port + 1 - incoming.size) * port_pitch / 2)
  }

  for edit line in @lines {
    if line.lesson.teacher == person { line.levels.push(middle) }
  }
}

fn Layout.move_into_view(edit self) {
  tops = @cards.map(card => card.top) + @lines.flat_map(line => line.levels)
  shift = margin - (tops.min() else 0)
  for edit card in @cards { card.top += shift }
  for edit line in @lines { line.levels = line.levels.map(level => level + shift) }
  bottoms = @cards.map(card => card.top + card.height) + @lines.flat_map(line => line.levels)
  @height = (bottoms.max() else 0) + margin
}

fn Layout.lines_into(self, person: Size) -> List<Size> {
  var found = List<Size>()
  for i, line in @lines {
    if line.lesson.trainee == person { found.push(i) }
  }

  found
}

fn Layout.latest_level(self, line: Size) -> Int {
  @lines[line].levels.last() else panic("a teacher is placed before their trainees")
}

fn mean(numbers: [Int]) -> Int {
  if numbers.is_empty() { 0 } else { numbers.sum() / numbers.size }
}

// This person, everyone whom their training goes back to, and everyone whom it was passed on to.
pub fn Layout.family_of(self, person: Size) -> Set<Size> {
  lessons = @lines.map(line => line.lesson).sorted_by(lesson => lesson.trainee)
  var above = Set.of([person]), below = Set.of([person])
  for lesson in reverse lessons {
    if above.has(lesson.trainee) { _ = above.add(lesson.teacher) }
  }

  for lesson in lessons {
    if below.has(lesson.teacher) { _ = below.add(lesson.trainee) }
  }

  for later in below { _ = above.add(later) }
  above
}
