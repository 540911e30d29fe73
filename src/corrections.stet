// The lab head's past corrections, as the lab reads them.
import server/backend { User }
import ./access
import ./founders { ShownFounding }
import ./impact { ShownShift }
import ./ledger { Ledger }
import ./records { Terms }
import ./shown { EntryRow, Named }
import ./state { State }

// `reason` is none for a reader who may not see it.
pub data ShownRuling {
  suspension_id: Text,
  person: Named,
  was: Terms?,
  becomes: Terms?,
  reason: Text?,
}

pub type ShownChange =
  | struck(EntryRow)
  | reinstated(EntryRow)
  | founding(ShownFounding)
  | ruling(ShownRuling)

pub data ShownCorrection {
  key id: Text,
  rig: Named,
  author: Named,
  at: Moment,
  change: ShownChange,
  shifts: List<ShownShift>,
}

// Newest first.
pub fn on_rig(db: State, user: User, ledger: Ledger) -> List<ShownCorrection> {
  access.corrections(db, user, ledger.log.rig_id).map(((id, correction)) => ShownCorrection {
    id,
    rig: shown.rig(ledger),
    author: shown.person(db, correction.author_id),
    at: correction.at,
    change: match correction.change {
      :struck(entry_id) => :struck(row_of(db, user, ledger, entry_id))
      :reinstated(entry_id) => :reinstated(row_of(db, user, ledger, entry_id))
      :founding(founding) => :founding(founders.show(db, founding))
      :ruling(ruling) => :ruling(ShownRuling {
        suspension_id: ruling.suspension_id,
        person: shown.person(db, ruling.person_id),
        was: ruling.was,
        becomes: ruling.becomes,
        reason: access.reason(db, user, (ledger.log.rig_id, id)),
      })
    },
    shifts: impact.show_shifts(db, correction.shifts),
  })
}

fn row_of(db: State, user: User, ledger: Ledger, entry_id: Str) -> EntryRow {
  shown.entry_row(db, ledger, entry_id, access.entry(db, user, entry_id))
}
