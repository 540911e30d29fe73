// People by rigs: who was qualified on which, on one day.
import locale
import time
import extra/data_table
import ../../src/rigs { ListedRig }
import ../../src/shown { Named }
import ../../src/standings { Standing }
import ./standing { StageBadge }

pub view QualificationTable(rigs: List<ListedRig>, day: time.Date) {
  live people =
    Map.of(rigs.flat_map(rig => rig.standings), it => (it.person.id, it.person)).values()
  live columns = [data_table.column("name", "Name")]
    + rigs.map(rig => data_table.column(rig.id, rig.details.name, has_data: false))
  live table = data_table.table(@people, person => person.id, @columns, default_sort: "name")

  <data_table.Table
    table={@table}
    label="Who is qualified"
    empty="Nobody has begun on a rig yet."
    class="matrix pin-first"
  >
    view cell(person, field) {
      if field == "name" {
        <a href="/people/{person.id}">{person.name}</a>
      } else if standing_of(person, rigs, field) is some(it) {
        <Cell it={it} day={day}/>
      }
    }
  </data_table.Table>
  if @table.page_count > 1 {
    <data_table.Footer table={@table} label="Pages of people"/>
  }
}

fn standing_of(person: Named, rigs: [ListedRig], rig_id: Str) -> read Standing? {
  from rigs

  (try rigs.first_where(rig => rig.id == rig_id)).standings.first_where(
    it => it.person.id == person.id
  )
}

view Cell(it: Standing, day: time.Date) {
  if standing.may_supervise(day, it) or standing.is_suspended(day, it) {
    <StageBadge stage={standing.stage_on(day, it)}/>
  } else if it.qualified_from is some(first) {
    <span class="muted">"From {locale.date(first)}"</span>
  } else {
    <span class="muted">"Not yet"</span>
  }
}
