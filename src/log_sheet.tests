import calls { Edit }
import csv
import test_tabs
import server/scenarios { anonymous, move_clock, TestClient }
import ./calendar
import ./entries { Hours }
import ./lab { between, colleague, fan_guard, Lab, new_lab, since }
import ./lab_accounts { signed_in }
import ./main { play }
import ./records { Reason, Remark }

fn Lab.sheet_for(self, reader: TestClient) -> List<List<Text>> {
  reply = reader.get("/logs/{@rig_id}")
  expect reply.status() == 200
  csv.rows(reply.body, ',')
}

// The cells under one heading.
fn Lab.column(self, reader: TestClient, heading: Str) -> List<Text> {
  sheet = @sheet_for(reader)
  at = sheet[0].find_where(it => it == heading) else panic("there's no such heading")
  sheet[1..].map(row => row[at])
}

// It's 14:05 on March 1 in the lab. Bo has just handed in ten hours for February 2, and Ann has
// signed them. Returns that entry's id too.
fn audited_lab() -> (Lab, Text) {
  lab = new_lab()
  lab.edit_rig(it => { it.name = "Balance" })
  move_clock(10h + 5m)
  id = lab.train(lab.bo, lab.ann, 2, 600, note: "Calibrated the sting")
  (lab, id)
}

const bos_row = "Balance,2027-02-02,Bo,Ann,600,Counts,2027-03-01 14:05,Calibrated the sting,"

test "the spreadsheet has the entries that its reader may see, by day" with scenarios, test_tabs {
  play(() => {
    lab = new_lab()
    _ = (
      lab.train(lab.bo, lab.ann, 9, 90),
      lab.train(lab.cy, lab.bo, 3, 45),
      lab.hand_in(lab.bo, lab.ann, 5, 10),
    )
    tab = lab.cy.client.open_tab("/rigs/{lab.rig_id}?show=log")
    address = tab.attribute("Download as a spreadsheet", "href") else panic("it's a link")
    expect lab.cy.client.get(address).body.lines()[1..] == [
      "Force balance,2027-02-03,Cy,Bo,45,Doesn't count,2027-03-01 04:00,,Bo wasn't qualified",
      "Force balance,2027-02-09,Bo,Ann,90,Counts,,,",
    ]
    expect lab.head.get(address).contains("2027-02-05,Bo,Ann,10,Waiting")
    expect anonymous().get(address).status() == 401
  })
}

test "a spreadsheet's row has Signed and Note for those whom the entry concerns" with scenarios {
  play(() => {
    (lab, _) = audited_lab()
    headings = "Rig,Day,Trainee,Supervisor,Minutes,Status,Signed,Note,Why"
    for reader in [copy lab.head, copy lab.bo.client, copy lab.ann.client] {
      expect lab.sheet_for(reader).map(row => row.join(",")) == [headings, bos_row]
    }

    expect lab.sheet_for(lab.cy.client)[1].join(",") == "Balance,2027-02-02,Bo,Ann,600,Counts,,,"
  })
}

test "a spreadsheet's Signed is in the lab's present zone, summer time included" with scenarios {
  play(() => {
    (lab, _) = audited_lab()
    (second, third) = (lab.hand_in(lab.bo, lab.ann, 3, 60), lab.hand_in(lab.bo, lab.ann, 4, 60))
    move_clock(7h + 25m)  // to 02:30 UTC on March 2
    lab.ann.client.send(Server.entries.sign(second))
    move_clock(24h * 13 + 13h + 30m)  // to 16:00 UTC on March 15
    signed_in("ann").send(Server.entries.sign(third))

    head = signed_in("admin")
    expect lab.column(head, "Signed")
      == ["2027-03-01 14:05", "2027-03-01 21:30", "2027-03-15 12:00"]
    _ = head.send(Server.calendar.set_zone(Edit.of(:eastern, :newfoundland)))
    expect lab.column(head, "Signed")
      == ["2027-03-01 15:35", "2027-03-01 23:00", "2027-03-15 13:30"]
  })
}

test "a spreadsheet has a Why for an unsigned entry only while it's returned or struck"
    with scenarios {
  play(() => {
    (lab, _) = audited_lab()
    (bo, cy) = (copy lab.bo.client, copy lab.cy.client)
    ids = [4, 5, 6, 7].map(day => lab.hand_in(lab.cy, lab.bo, day, 60))
    bo.send(Server.entries.give_back(ids[1], "Wrong day"))
    cy.send(Server.entries.withdraw(ids[2]))
    bo.send(Server.entries.give_back(ids[3], "Too long"))
    shorter = Hours { ..lab.hours(lab.bo, 7, 30), note: "Half an hour" }
    _ = cy.send(Server.entries.correct(ids[3], shorter))
    rows = lab.sheet_for(lab.head)[2..]
    expect rows.map(row => row[4..].join(",")) == [
      "60,Waiting,,,",
      "60,Returned,,,Wrong day",
      "60,Withdrawn,,,",
      "60,Replaced,,,",
      "30,Waiting,,Half an hour,",
    ]

    lab.strike(ids[1], reason: "A double")
    expect lab.sheet_for(lab.head)[3][5..].join(",") == "Struck,,,A double"
    lab.reinstate(ids[1])
    expect lab.sheet_for(lab.head)[2..] == rows
  })
}

test "a spreadsheet has the latest strike's reason, and why the hours that rested on it are void"
    with scenarios {
  play(() => {
    (lab, id) = audited_lab()
    _ = (lab.train(lab.cy, lab.bo, 2, 120), lab.train(lab.cy, lab.bo, 3, 180))
    expect lab.column(lab.head, "Status") == ["Counts", "Doesn't count", "Counts"]
    expect lab.column(lab.head, "Why") == ["", "Bo wasn't qualified", ""]

    lab.strike(id, reason: "Wrong rig")
    expect lab.sheet_for(lab.head)[1][5..].join(",")
      == "Struck,2027-03-01 14:05,Calibrated the sting,Wrong rig"
    expect lab.column(lab.head, "Why")[1..] == ["Bo wasn't qualified", "Bo wasn't qualified"]
    expect lab.column(lab.cy.client, "Why") == ["", "Bo wasn't qualified", "Bo wasn't qualified"]

    lab.reinstate(id)
    expect lab.sheet_for(lab.head)[1].join(",") == bos_row
    lab.strike(id, reason: "A double")
    expect lab.column(lab.head, "Why")[0] == "A double"
  })
}

test "a spreadsheet's Why has the first reason of each suspension that covered the supervisor"
    with scenarios {
  play(() => {
    (lab, _) = audited_lab()
    for day in [9, 10, 12, 16] { _ = lab.train(lab.cy, lab.bo, day, 60) }
    first = lab.suspend(lab.bo, between(12, 15), reason: "Late report")
    second = lab.suspend(lab.bo, between(10, 14), reason: fan_guard)
    one = "Bo was suspended: Left the fan guard off"
    both = "Bo was suspended: Late report; Left the fan guard off"
    expect lab.column(lab.head, "Status")[1..]
      == ["Counts", "Doesn't count", "Doesn't count", "Counts"]
    expect lab.column(lab.head, "Why")[1..] == ["", one, both, ""]

    lab.change_suspension(second, lab.bo, between(11, 14), reason: "Wrong date")
    expect lab.column(lab.head, "Status")[1..] == ["Counts", "Counts", "Doesn't count", "Counts"]
    expect lab.column(lab.head, "Why")[1..] == ["", "", both, ""]

    lab.change_suspension(first, lab.bo, none, reason: "It was on time")
    expect lab.column(lab.head, "Why")[1..] == ["", "", one, ""]
  })
}

test "a spreadsheet gives a suspension's reason only to its person and the lab head"
    with scenarios {
  play(() => {
    (lab, di) = (new_lab(), colleague("Di"))
    _ = lab.train(lab.cy, lab.bo, 10, 60)  // Bo has never been qualified, and is suspended too.
    _ = lab.suspend(lab.bo, since(10, :refresher(4)), reason: fan_guard)
    _ = lab.suspend(lab.cy, since(1, :further_notice), reason: "Late report")
    for reader in [copy lab.head, copy lab.bo.client] {
      expect lab.column(reader, "Why") == ["Bo was suspended: Left the fan guard off"]
    }

    for reader in [copy lab.cy.client, copy di.client] {
      expect lab.column(reader, "Why") == ["Bo was suspended"]
    }
  })
}

test "a spreadsheet has a whole note in one cell, and marks one like a formula as text"
    with scenarios {
  play(() => {
    lab = new_lab()
    awkward: Remark = "Sting, \"long\" one\nRéglé"
    _ = lab.hand_in(lab.bo, lab.ann, 2, 60, note: awkward)
    id = lab.hand_in(lab.bo, lab.ann, 3, 60, note: "=1+1")
    lab.ann.client.send(Server.entries.give_back(id, "@Ann"))
    expect lab.column(lab.head, "Note") == [Text(awkward), "'=1+1"]
    expect lab.column(lab.head, "Why") == ["", "'@Ann"]

    // A space before the sign makes it text, and the quotes keep the space from being trimmed.
    _ = lab.hand_in(lab.bo, lab.ann, 4, 60, note: " =1+1")
    expect lab.head.get("/logs/{lab.rig_id}").contains(`," =1+1",`)
  })
}

table Piece | text: Str {
  word      | "a"
  digit     | "1"
  accent    | "é"
  space     | " "
  comma     | ","
  semicolon | ";"
  quote     | "\""
  mark      | "'"
  tab       | "\t"
  line_feed | "\n"
  carriage  | "\r"
  equals    | "="
  plus      | "+a"
  minus     | "-a"
  at_sign   | "@"
}

type Pieces = List<Piece> where it.size <= 12

test "whatever is typed, an entry is one row, and no cell begins as a formula does" (pieces: Pieces)
    with scenarios {
  set_time_limit(2m)
  typed = Reason("{pieces.map(it => Text(it.text)).join("")}.")
  play(() => {
    lab = new_lab()
    ids = [2, 3, 4].map(day => lab.hand_in(lab.bo, lab.ann, day, 60, note: typed))
    lab.ann.client.send(Server.entries.give_back(ids[0], typed))
    lab.strike(ids[1], reason: typed)
    lab.ann.client.send(Server.entries.sign(ids[2]))
    _ = lab.suspend(lab.ann, between(4, 4), reason: typed)

    rows = lab.sheet_for(lab.head)[1..]
    expect rows.map(row => row.size) == [9, 9, 9]
    expect rows.all(row => csv.unescape_formula(row[7]) == typed)
    expect rows.map(row => csv.unescape_formula(row[8]))
      == [Text(typed), Text(typed), "Ann was suspended: {typed}"]
    for cell in rows.flat_map(row => row) {
      expect not ["=", "+", "-", "@", "\t", "\r", "\n"].any(sign => cell.starts_with(sign))
    }
  })
}
