// The lab head's past corrections, as the lab reads them.
import server/backend { User }
import ./access
import ./founders { ShownFounding }
import ./impact { ShownShift }
import ./ledger { Ledger }
import ./shown { EntryRow, Named }
import ./state { State }

pub type ShownChange = struck(EntryRow) | reinstated(EntryRow) | founding(ShownFounding)

pub data ShownCorrection {
  key id: Text,
  rig: Named,
  author: Named,
  at: Moment,
  change: ShownChange,
  shifts: List<ShownShift>,
}

// Newest first.
pub fn on_rig(db: State, user: User, ledger: Ledger) -> List<ShownCorrection> {
  access.corrections(db, user, ledger.log.rig_id).map(((id, correction)) => ShownCorrection {
    id,
    rig: shown.rig(ledger),
    author: shown.person(db, correction.author_id),
    at: correction.at,
    change: match correction.change {
      :struck(entry_id) => :struck(row_of(db, user, ledger, entry_id))
      :reinstated(entry_id) => :reinstated(row_of(db, user, ledger, entry_id))
      :founding(founding) => :founding(founders.show(db, founding))
    },
    shifts: impact.show_shifts(db, correction.shifts),
  })
}

fn row_of(db: State, user: User, ledger: Ledger, entry_id: Str) -> EntryRow {
  shown.entry_row(db, ledger, entry_id, access.entry(db, user, entry_id))
}
