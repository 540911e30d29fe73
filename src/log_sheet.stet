// A rig's log as a spreadsheet, for an audit.
import csv
import error
import server/backend { User }
import server/http { Request }
import server/sheets
import server/verbs { Verbs }
import ./access
import ./ledger { Ledger }
import ./shown
import ./state { database, State }

pub fn add_route(edit router: backend.Router) {
  router.read(
    "GET /logs/:id",
    (user: User, request: Request, id: Text) => database.read(request, db => {
      ledger = access.ledger(db, user, id) catch _ { fail error.not_found() }
      sheets.download("training-log.csv", sheet_of(db, ledger))
    }),
  )
}

// Lengths are in minutes, so that they add up exactly.
fn sheet_of(db: State, ledger: Ledger) -> csv.Writer {
  var sheet = csv.Writer.for_people(',', [:words, :general, :words, :words, :general, :words])
  sheet.write_row(["Rig", "Day", "Trainee", "Supervisor", "Minutes", "Status"])
  for line in ledger.log.lines.sorted_by(it => it.entry.work.day) {
    row = shown.entry_row(db, ledger, line.id, line.entry)
    sheet.write_row([
      row.rig.name,
      "{row.day}",
      row.trainee.name,
      row.supervisor.name,
      "{row.minutes}",
      row.verdict.label,
    ])
  }

  sheet
}
