fn lesson(teacher: Size, trainee: Size) -> Lesson { Lesson { teacher, trainee, minutes: 60 } }

test "a person comes one generation after their latest teacher" {
  layout = arrange([1; 5], [lesson(0, 2), lesson(0, 3), lesson(2, 3), lesson(1, 4)])
  expect layout.cards.map(card => card.column) == [0, 0, 1, 2, 1]
}

test "a family has teachers and trainees of every generation, but no classmates" {
  layout = arrange([1; 6], [lesson(0, 1), lesson(1, 2), lesson(1, 3), lesson(2, 4), lesson(4, 5)])
  expect layout.family_of(2).map(it => it).sorted() == [0, 1, 2, 4, 5]
}

type Someone = Size where it < 9
type RowCount = Int where 1 <= it <= 100

test "no card overlaps or leaves the drawing, and each line joins its own two people" (
  pairs: List<(Someone, Someone)>,
  row_counts: [RowCount; 9],
) {
  lessons = Set.of(pairs.filter(pair => pair.0 < pair.1)).map(pair => lesson(pair.0, pair.1))
  layout = arrange(row_counts.map(it => Int(it)), lessons)
  for i, card in layout.cards {
    expect 0 <= card.top and card.top + card.height <= layout.height
    expect card.left() + card_width <= layout.width
    for other in layout.cards[..i] {
      expect other.column != card.column
        or not covers(other, card.top) and not covers(card, other.top)
    }
  }

  for line in layout.lines {
    (teacher, trainee) = (layout.cards[line.lesson.teacher], layout.cards[line.lesson.trainee])
    expect line.levels.size == trainee.column - teacher.column + 1
    for step, level in line.levels {
      expect 0 <= level <= layout.height
      touched =
        layout.cards.filter(card => card.column == teacher.column + step and covers(card, level))
      if step == 0 {
        expect touched == [teacher]
      } else if step == line.levels.size - 1 {
        expect touched == [trainee]
      } else {
        expect touched.is_empty()
      }
    }
  }
}

fn covers(card: Card, level: Int) -> Bool { card.top <= level <= card.top + card.height }
