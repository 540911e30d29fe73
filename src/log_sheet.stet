// A rig's log as a spreadsheet, for an audit.
import csv
import error
import server/backend { User }
import server/http { Request }
import server/sheets
import server/verbs { Verbs }
import ./access
import ./ledger { Ledger, Line }
import ./records { Event, Step }
import ./shown { EntryRow }
import ./state { database, State }

pub fn add_route(edit router: backend.Router) {
  router.read(
    "GET /logs/:id",
    (user: User, request: Request, id: Text) => database.read(request, db => {
      ledger = access.ledger(db, user, id) catch _ { fail error.not_found() }
      sheets.download("training-log.csv", sheet_of(db, user, ledger))
    }),
  )
}

// Lengths are in minutes, so that they add up exactly.
fn sheet_of(db: State, user: User, ledger: Ledger) -> csv.Writer {
  var sheet = csv.Writer.for_people(',', [
    :words, :general, :words, :words, :general, :words, :general, :words,
  ])
  sheet.write_row(["Rig", "Day", "Trainee", "Supervisor", "Minutes", "Status", "Signed", "Note"])
  lab_zone = db.zone.load()
  for line in ledger.log.lines.sorted_by(it => it.entry.work.day) {
    SheetRow { entry, signed_at, note } = row_of(db, user, ledger, line)
    sheet.write_row([
      entry.rig.name,
      "{entry.day}",
      entry.trainee.name,
      entry.supervisor.name,
      "{entry.minutes}",
      entry.verdict.label,
      signed_at.map(at => lab_zone.format("%Y-%m-%d %H:%M", at)) else "",
      note,
    ])
  }

  sheet
}

// What comes from the entry's history is left out for a reader whom the entry doesn't concern.
data SheetRow { entry: EntryRow, signed_at: Moment?, note: Text }

fn row_of(db: State, user: User, ledger: Ledger, line: Line) -> SheetRow {
  history = access.history(db, user, line.id) catch _ {
    panic("the reader may see their own ledger")
  }

  SheetRow {
    entry: shown.entry_row(db, ledger, line.id, line.entry),
    signed_at: history.first_where(event => event.step is :signed)?.at,
    note: latest_remark(history, :handed_in),
  }
}

fn latest_remark(history: [Event], step: Step) -> Text {
  history.last_where(event => event.step == step)?.remark else ""
}
