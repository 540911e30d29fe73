// A list of entries to search, filter and sort.
import locale
import extra/data_table { DataTable, FilterOption }
import ../../share/verdicts { Verdict }
import ../../src/shown { EntryRow }
import ./durations
import ./parts { VerdictBadge }

// A rig's log says whose each entry is, and a person's says which rig it's on.
pub type Scope = one_rig | one_person

pub view EntryTable(entries: List<EntryRow>, scope: Scope) {
  live statuses = Verdict.all.map(it => FilterOption { value: it.name, label: it.label })
  live columns = [
    data_table.column("day", "Day"),
    match scope {
      :one_rig => data_table.column("trainee.name", "Trainee", filter: true)
      :one_person => data_table.column("rig.name", "Rig", filter: true)
    },
    data_table.column("supervisor.name", "Supervisor", filter: true),
    data_table.column("minutes", "Time", searchable: false),
    data_table.column(
      "verdict",
      "Status",
      options: @statuses,
      cell_class: "card-top",
      searchable: false,
    ),
  ]
  live table = data_table.table(entries, entry => entry.id, @columns, default_sort: "-day")

  <DataTable
    table={@table}
    label="Entries"
    empty="No hours have been handed in yet."
    class="entries"
  >
    view cell(entry, field) {
      match field {
        "day" => <a class="row-link" href="/entries/{entry.id}">{locale.date(entry.day)}</a>
        "minutes" => <span class.struck={entry.verdict is :struck}>
          {durations.text(entry.minutes)}
        </span>
        "verdict" => <VerdictBadge verdict={entry.verdict}/>
        else => "{@table.cell_text(entry, field)}"
      }
    }
  </DataTable>
}
