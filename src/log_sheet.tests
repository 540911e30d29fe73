import calls { Edit }
import csv
import test_tabs
import time
import server/scenarios { anonymous, move_clock, TestClient }
import ./account { signed_in }
import ./calendar
import ./entries { Hours }
import ./lab { Colleague, Lab, new_lab }
import ./main { play }
import ./records { Remark }

fn Lab.sheet_for(self, reader: TestClient) -> List<List<Text>> {
  reply = reader.get("/logs/{@rig_id}")
  expect reply.status() == 200
  csv.rows(reply.body, ',')
}

// The cells under one heading.
fn Lab.column(self, reader: TestClient, heading: Str) -> List<Text> {
  sheet = @sheet_for(reader)
  at = sheet[0].find_where(it => it == heading) else panic("there's no such heading")
  sheet[1..].map(row => row[at])
}

fn Lab.hand_in_noting(self, trainee: Colleague, hours: Hours, note: Remark) -> Text {
  trainee.client.send(Server.entries.hand_in(Hours { ..hours, note }))
}

// It's 14:05 on March 1 in the lab. Bo has just handed in ten hours for February 2, and Ann has
// signed them. Returns that entry's id too.
fn audited_lab() -> (Lab, Text) {
  lab = new_lab()
  lab.edit_rig(it => { it.name = "Balance" })
  move_clock(10h + 5m)
  id = lab.hand_in_noting(lab.bo, lab.hours(lab.ann, 2, 600), "Calibrated the sting")
  lab.ann.client.send(Server.entries.sign(id))
  (lab, id)
}

const bos_row: List<Text> = [
  "Balance",
  "2027-02-02",
  "Bo",
  "Ann",
  "600",
  "Counts",
  "2027-03-01 14:05",
  "Calibrated the sting",
]

test "the spreadsheet has the entries that its reader may see, by day" with scenarios, test_tabs {
  play(() => {
    lab = new_lab()
    _ = (
      lab.train(lab.bo, lab.ann, 9, 90),
      lab.train(lab.cy, lab.bo, 3, 45),
      lab.hand_in(lab.bo, lab.ann, 5, 10),
    )
    tab = lab.cy.client.open_tab("/rigs/{lab.rig_id}?show=log")
    address = tab.attribute("Download as a spreadsheet", "href") else panic("it's a link")
    expect lab.cy.client.get(address).body.lines()[1..] == [
      "Force balance,2027-02-03,Cy,Bo,45,Doesn't count,2027-03-01 04:00,",
      "Force balance,2027-02-09,Bo,Ann,90,Counts,,",
    ]
    expect lab.head.get(address).contains("2027-02-05,Bo,Ann,10,Waiting")
    expect anonymous().get(address).status() == 401
  })
}

test "a row says when it was signed and what was done, to those whom it concerns" with scenarios {
  play(() => {
    (lab, _) = audited_lab()
    headings: List<Text> = [
      "Rig", "Day", "Trainee", "Supervisor", "Minutes", "Status", "Signed", "Note",
    ]
    for reader in [copy lab.head, copy lab.bo.client, copy lab.ann.client] {
      expect lab.sheet_for(reader) == [headings, bos_row]
    }

    expect lab.sheet_for(lab.cy.client)[1].join("|") == "Balance|2027-02-02|Bo|Ann|600|Counts||"
  })
}

test "the time of signing is in the lab's present zone, summer time included" with scenarios {
  play(() => {
    (lab, _) = audited_lab()
    (second, third) = (lab.hand_in(lab.bo, lab.ann, 3, 60), lab.hand_in(lab.bo, lab.ann, 4, 60))
    move_clock(7h + 25m)  // to 02:30 UTC on March 2
    lab.ann.client.send(Server.entries.sign(second))
    move_clock(24h * 13 + 13h + 30m)  // to 16:00 UTC on March 15
    signed_in("ann").send(Server.entries.sign(third))

    head = signed_in("admin")
    expect lab.column(head, "Signed")
      == ["2027-03-01 14:05", "2027-03-01 21:30", "2027-03-15 12:00"]
    _ = head.send(Server.calendar.set_zone(Edit.of(:eastern, :newfoundland)))
    expect lab.column(head, "Signed")
      == ["2027-03-01 15:35", "2027-03-01 23:00", "2027-03-15 13:30"]
  })
}
