// The lab's time zone, which says when each of its days begins.
import calls { Edit }
import server/backend { Staff, User }
import ./lab_time { LabZone }
import ./state { State }

export query zone(_: User, db: State) -> LabZone { db.zone }

export mutation set_zone(_: Staff, edit db: State, change: Edit<LabZone>) -> LabZone {
  db.zone = change.over(db.zone)
  db.zone
}
