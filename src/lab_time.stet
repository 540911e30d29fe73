// The lab's own calendar. An evening run in Ottawa is already tomorrow in UTC.
import time
import tzdata
import zone

pub table LabZone | iana_name: Str {
  pacific         | "America/Vancouver"
  yukon           | "America/Whitehorse"
  mountain        | "America/Edmonton"
  saskatchewan    | "America/Regina"
  central         | "America/Winnipeg"
  eastern         | "America/Toronto"
  atlantic        | "America/Halifax"
  newfoundland    | "America/St_Johns"
}

// Each call parses the zone again, so keep the result for a loop.
pub fn LabZone.load(self) -> zone.Zone {
  tzdata.load(@iana_name) else panic("every zone in the table is in the database")
}

pub fn LabZone.day_at(self, moment: Moment) -> time.Date { @load().to_local(moment).date }

test "the day turns at the lab's midnight" {
  moment = time.parse("2027-03-02T04:30:00Z") else panic("that's a moment")
  expect LabZone.all.filter(it => it.day_at(moment).day == 2) == [:atlantic, :newfoundland]
}
