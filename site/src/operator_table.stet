// Everyone who operates a rig or is learning to, or is suspended from it.
import fields
import locale
import time
import extra/data_table
import ../../src/standings { Standing }
import ./durations
import ./standing { Stage, StageBadge }

data OperatorRow {
  id: Text,
  name: Text,
  stage: Stage,
  outlook: Text,
  qualified_from: time.Date?,
  minutes: Int,
  teachers: Text,
}

OperatorRow is fields.Fields

pub view OperatorTable(standings: List<Standing>, today: time.Date) {
  live listed = standings.filter(it => it.is_enrolled or standing.is_suspended(today, it))
  live rows = @listed.map(it => OperatorRow {
    id: it.person.id,
    name: it.person.name,
    stage: standing.stage_on(today, it),
    outlook: standing.outlooks(today, it).join("\n"),
    qualified_from: it.qualified_from,
    minutes: it.counted_minutes,
    teachers: standing.teachers_text(it),
  })

  live columns = [
    data_table.column("name", "Name"),
    data_table.column("stage", "Standing", cell_class: "card-top"),
    data_table.column("qualified_from", "Qualified from"),
    data_table.column("minutes", "Counted"),
    data_table.column("teachers", "Trained by", sortable: false, cell_class: "wrap"),
  ]
  live table = data_table.table(@rows, row => row.id, @columns)

  <data_table.Table
    table={@table}
    label="Operators"
    empty="Nobody operates this rig yet."
    class="operators"
  >
    view cell(row, field) {
      match field {
        "name" => <a class="row-link" href="/people/{row.id}">{row.name}</a>
        "stage" => {
          <StageBadge stage={row.stage}/>
          if row.stage is :suspended { " " <small class="outlook muted">{row.outlook}</small> }
        }
        "qualified_from" => "{row.qualified_from.map(day => locale.date(day)) else ""}"
        "minutes" => "{durations.text(row.minutes)}"
        else => "{@table.cell_text(row, field)}"
      }
    }
  </data_table.Table>
  if @table.page_count > 1 {
    <data_table.Footer table={@table} label="Pages of operators"/>
  }
}
