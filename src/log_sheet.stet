// A rig's log as a spreadsheet, for an audit.
import csv
import error
import server/backend { User }
import server/http { Request }
import server/sheets
import server/verbs { Verbs }
import ./access
import ./ledger { Ledger, Line }
import ./reading
import ./records { Entry, Event, Reason, Step }
import ./roles { Role }
import ./shown { EntryRow }
import ./state { database, State }

pub fn add_route(edit router: backend.Router) {
  router.read(
    "GET /logs/:id",
    (user: User, request: Request, id: Text) => database.read(request, db => {
      ledger = access.ledger(db, user, id) catch _ { fail error.not_found() }
      sheets.download("training-log.csv", sheet_of(db, user, ledger))
    }),
  )
}

// Lengths are in minutes, so that they add up exactly.
fn sheet_of(db: State, user: User, ledger: Ledger) -> csv.Writer {
  var sheet = csv.Writer.for_people(',', Column.all.map(it => it.format))
  sheet.write_row(Column.all.map(it => Text(it.heading)))
  lab_zone = db.zone.load()
  reasons = first_reasons(db, user, ledger.log.rig_id)
  for line in ledger.log.lines.sorted_by(it => it.entry.work.day) {
    SheetRow { entry, signed_at, note, why } = row_of(db, user, ledger, reasons, line)
    sheet.write_row([
      entry.rig.name,
      "{entry.day}",
      entry.trainee.name,
      entry.supervisor.name,
      "{entry.minutes}",
      entry.verdict.label,
      signed_at.map(at => lab_zone.format("%Y-%m-%d %H:%M", at)) else "",
      note,
      why,
    ])
  }

  sheet
}

table Column | heading: Str | format: csv.ColumnFormat {
  rig        | "Rig"        | :words
  day        | "Day"        | :general
  trainee    | "Trainee"    | :words
  supervisor | "Supervisor" | :words
  minutes    | "Minutes"    | :general
  status     | "Status"     | :words
  signed     | "Signed"     | :general
  note       | "Note"       | :words
  why        | "Why"        | :words
}

// What comes from the entry's history is left out for a reader whom the entry doesn't concern.
data SheetRow { entry: EntryRow, signed_at: Moment?, note: Text, why: Text }

fn row_of(db: State, user: User, ledger: Ledger, reasons: Reasons, line: Line) -> SheetRow {
  claim shown.is_row_of(result.entry, line.id, line.entry, ledger)

  // It's the very row that heads the entry's page, status and all.
  claim if access.ledger(db, user, line.entry.work.rig_id) returns saved
      and identical(saved, ledger)
      and db.entries.row(line.id) == line.entry
      and reading.entry(user, db, line.id) returns page {
    result.entry == page.row
  }

  // A bystander gets nothing from the entry's history.
  claim if db.entries.row(line.id) is some(Entry { work, .. })
      and user.id != work.trainee_id
      and user.id != work.supervisor_id
      and user.role < Role.lab_head.rank() {
    result.signed_at is none
      and result.note == ""
      and (result.why == "" or result.entry.verdict is :void)
  }

  history = access.history(db, user, line.id) catch _ {
    panic("a ledger has only the entries that its reader may see")
  }

  entry = shown.entry_row(db, ledger, line.id, line.entry)
  why = match entry.verdict {
    :struck => latest_remark(history, :struck)
    :returned => latest_remark(history, :returned)
    :void => why_void(entry, ledger, reasons)
    :counts | :waiting | :withdrawn | :corrected => ""
  }

  SheetRow {
    entry,
    signed_at: history.first_where(event => event.step is :signed)?.at,
    note: latest_remark(history, :handed_in),
    why,
  }
}

fn latest_remark(history: [Event], step: Step) -> Text {
  history.last_where(event => event.step == step)?.remark else ""
}

fn why_void(entry: EntryRow, ledger: Ledger, reasons: Reasons) -> Text {
  name = entry.supervisor.name
  ids = ledger.suspensions_on(entry.supervisor.id, entry.day)
  if ids.is_empty() { return "{name} wasn't qualified" }
  readable = ids.filter_map(id => copy reasons.get(id))
  if readable.is_empty() {
    "{name} was suspended"
  } else {
    "{name} was suspended: {readable.join("; ")}"
  }
}

// By the suspension's id.
type Reasons = Map<Text, Reason>

// The reason that was given when each suspension was made, if this user may read it.
fn first_reasons(db: State, user: User, rig_id: Str) -> Reasons {
  var reasons = Reasons()
  for (id, correction) in access.corrections(db, user, rig_id) {
    if correction.change is :ruling(ruling) and ruling.was is none {
      reason = access.reason(db, user, (rig_id, id)) else continue
      reasons[ruling.suspension_id] = reason
    }
  }

  reasons
}
