// The drawing of who trained whom. Each line is as thick as the teacher's share of the hours.
import router
import time
import extra/zoomable { Zoomable }
import ../../src/impact { ShownShift }
import ../../src/rigs { ListedRig }
import ../../src/shown { EntryRow }
import ../../src/standings { Standing }
import ./captions { Captions }
import ./consequences
import ./durations
import ./lineage_layout { Card, card_width, label_width, Layout, Lesson, Line, row_pitch }
import ./name_rows { Row }
import ./standing

const inner_width = card_width - 24

// Someone whose hours have never counted has no place in the drawing, unless they're a founder or
// are suspended.
pub fn is_drawn(today: time.Date, it: Standing) -> Bool {
  it.founder_since is not none or it.counted_minutes > 0 or standing.is_suspended(today, it)
}

// Standings come by seniority, which puts every teacher before their trainees.
fn lessons_among(people: [Standing]) -> List<Lesson> {
  var lessons = List<Lesson>()
  for trainee, it in people {
    for taught in it.teachers {
      teacher = people.find_where(other => other.person.id == taught.person.id)
        else panic("a teacher is qualified, and so is drawn")
      lessons.push(Lesson { teacher, trainee, minutes: taught.minutes })
    }
  }

  lessons
}

// In the preview of a strike, `shifts` marks the people whom it would reach, and `lost` the lines
// whose hours would no longer all count.
pub view Lineage(
  rig: ListedRig,
  today: time.Date,
  shifts: List<ShownShift> = [],
  lost: List<EntryRow> = [],
) {
  live people = rig.standings.filter(it => is_drawn(today, it))
  live names = @people.map(it => it.person.name)
  var wrapped = Map<Text, List<Row>>()
  live rows = @names.map(name => @wrapped.get(name) else [Row { text: name }])
  live layout = lineage_layout.arrange(@rows.map(it => it.size), lessons_among(@people))
  var pointed_id = ""
  live family =
    @people.find_where(it => it.person.id == @pointed_id).map(at => @layout.family_of(at))

  task wrap_names {
    restart on @names

    @wrapped = name_rows.measure(@names, inner_width)
  }

  <Zoomable
    label="Who trained whom on {rig.details.name}"
    class="lineage"
    most={most_zoom(@layout)}
  >
    <svg viewBox="0 0 {@layout.width} {@layout.height}" style.max-width="{@layout.width}px">
      for line in @layout.lines key (line.lesson.teacher, line.lesson.trainee) {
        Lesson { teacher, trainee, minutes } = line.lesson
        <Stream
          line={line}
          layout={@layout}
          required_hours={rig.details.required_hours}
          class.lost={lost.any(row => is_part_of(row, @people[teacher], @people[trainee]))}
          description="{@people[teacher].person.name} trained {@people[trainee].person.name} for {durations.text(minutes)}"
          class.faded={
            @family is some(family) and not (family.has(teacher) and family.has(trainee))
          }
        />
      }
      for at, it in @people key it.person.id {
        shift: read ShownShift? = shifts.first_where(moved => moved.person.id == it.person.id)
        effect = shift.map(moved => consequences.effect_of(moved))
        <g
          role="link"
          tabindex="0"
          on.click={router.push("/people/{it.person.id}")}
          on.keydown.enter={router.push("/people/{it.person.id}")}
          class="person {standing.stage_on(today, it).name}"
          class.undone={effect == :undone}
          class.delayed={effect is some(:delayed | :interrupted)}
          class.faded={@family is some(family) and not family.has(at)}
          on.pointerenter={@pointed_id = it.person.id}
          on.pointerleave={@pointed_id = ""}
          on.focus={@pointed_id = it.person.id}
          on.blur={@pointed_id = ""}
        >
          <PersonCard
            card={@layout.cards[at]}
            it={it}
            rows={@rows[at]}
            words={
              shift.map(moved => captions.of_strike(moved))
                else captions.of_standing(today, it, rig.details.required_hours)
            }
            required_hours={rig.details.required_hours}
          />
        </g>
      }
    </svg>
  </Zoomable>
}

// The whole drawing shrinks to fit its frame, so a larger one has to zoom further. This gets back
// to full size even if its longer side was shrunk to 128 pixels.
fn most_zoom(layout: Layout) -> F64 { F64(max(8, max(layout.width, layout.height).ceil_div(128))) }

// Practice and refreshers are no part of a line.
fn is_part_of(entry: EntryRow, teacher: Standing, trainee: Standing) -> Bool {
  entry.supervisor.id == teacher.person.id
    and entry.trainee.id == trainee.person.id
    and not (trainee.qualified_from is some(first) and first <= entry.day)
}

view Stream(line: Line, layout: Layout, required_hours: Int, description: Text, ...g) {
  live end = (layout.cards[line.lesson.trainee].left(), line.levels.last() else 0)
  live thickness = 2 + min(8, 8 * line.lesson.minutes / (required_hours * 60))

  <g class="stream" role="img" aria-label={description} ...>
    <path d={path_of(line, layout)} stroke-width="{@thickness}"/>
    <text x="{@end.0 - 6}" y="{@end.1 - @thickness / 2 - 3}">
      {durations.text(line.lesson.minutes)}
    </text>
  </g>
}

// It curves in the gap between two columns, and runs level under its label and through a lane.
fn path_of(line: Line, layout: Layout) -> Text {
  first_column = layout.cards[line.lesson.teacher].column
  var path = "M{lineage_layout.left_of(first_column) + card_width} {line.levels[0]}"
  for step in 1..line.levels.size {
    left = lineage_layout.left_of(first_column + step)
    (from_x, to_x) =
      (lineage_layout.left_of(first_column + step - 1) + card_width, left - label_width)
    (from_y, to_y, bend) = (line.levels[step - 1], line.levels[step], (from_x + to_x) / 2)
    is_last = step == line.levels.size - 1
    path.add(
      "C{bend} {from_y} {bend} {to_y} {to_x} {to_y}H{if is_last { left } else { left + card_width }}"
    )
  }

  path
}

view PersonCard(card: Card, it: Standing, rows: List<Row>, words: Captions, required_hours: Int) {
  live extra_height = (rows.size - 1) * row_pitch
  live middle = (card.height + @extra_height) / 2 - if words.second is none { 0 } else { 7 }

  <g transform="translate({card.left()} {card.top})">
    <rect class="box" width="{card_width}" height="{card.height}" rx="8"/>
    <text class="name">
      for i, row in rows key i {
        <tspan
          x="12"
          y="{@middle - 6 - @extra_height + i * row_pitch}"
          textLength={if row.is_too_wide { "{inner_width}" }}
          lengthAdjust="spacingAndGlyphs"
        >
          {row.text}
        </tspan>
      }
    </text>
    <text class="caption" x="12" y="{@middle + 13}">{words.first}</text>
    if words.second is some(text) {
      <text class="caption" x="12" y="{@middle + 29}">{text}</text>
    } else if standing.minutes_to_go(it, required_hours) > 0 {
      y = card.height - 9
      <rect class="track" x="12" y="{y}" width="{inner_width}" height="3"/>
      <rect
        class="progress"
        x="12"
        y="{y}"
        width="{inner_width * it.counted_minutes / (required_hours * 60)}"
        height="3"
      />
    }
  </g>
}
