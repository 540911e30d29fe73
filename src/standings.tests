// How the screens show someone who's suspended.
import test_tabs { BrowserTab, css, wait }
import server/scenarios
import ./entries { Hours }
import ./incident { Crew, new_crew }
import ./lab { between, march, rows_of, since }
import ./main { play }

fn rig_tab(crew: Crew) -> BrowserTab { crew.di.client.open_tab("/rigs/{crew.lab.rig_id}") }

test "who is qualified goes by the day chosen, and a past suspension leaves no mark on today"
    with scenarios, test_tabs {
  play(() => {
    crew = new_crew()
    lab = crew.lab
    _ = (lab.suspend(lab.bo, between(10, 14)), lab.suspend(crew.ed, between(10, 10)))
    tab = crew.di.client.open_tab("/rigs")
    expect tab.texts(css(".tally")) == ["10 h to qualify · 3 qualified · 1 in training"]
    for (day, bo, ed) in [
      ("09", "Qualified", "Not yet"),
      ("10", "Suspended", "Suspended"),
      ("14", "Suspended", "Not yet"),
      ("15", "Qualified", "Not yet"),
    ] {
      tab.type("On", "2027-02-{day}")
      rows = rows_of(tab, ".matrix")
      expect rows[1] == "Bo | {bo}" and rows[4] == "Ed | {ed}"
    }

    rig = rig_tab(crew)
    expect rig.texts(css(".operators .badge"))
      == ["Founder", "Qualified", "Qualified", "In training"]
    expect rig.texts(css(".person .name")) == ["Ann", "Bo", "Cy"]
  })
}

test "a refresher's progress shows in the table, the drawing and the logbook, and follows a strike"
    with scenarios, test_tabs {
  play(() => {
    crew = new_crew()
    lab = crew.lab
    _ = crew.begin_refresher()
    (rig, book) = (rig_tab(crew), lab.bo.client.open_tab("/"))
    expect rows_of(rig, ".operators")[1]
      == "Bo | Suspended Refresher: 3 h of 4 h | Feb 3, 2027 | 15 h | Ann (10 h)"
    expect rig.texts(css(".person.suspended text")) == ["Bo", "Suspended", "Refresher: 3 h of 4 h"]
    expect rig.texts(css(".stats dd"))[1..3] == ["3", "0"]
    expect book.texts(css(".figure")) == ["Suspended"]
    expect book.texts(css(".details li"))[0] == "Refresher: 3 h of 4 h"

    (last_hour, _, _) = crew.finish_refresher()
    wait(5s)
    expect rows_of(rig, ".operators")[1] == "Bo | Qualified | Feb 3, 2027 | 16 h | Ann (10 h)"
    expect rig.count(css(".stream[aria-label$='trained Bo for 10 h']")) == 1
    expect rig.count(css(".stream[aria-label*='trained Bo']")) == 1

    entry = lab.head.open_tab("/entries/{last_hour}")
    expect entry.texts(css(".headline"))
      == ["This would undo 1 qualification and interrupt 1 qualification."]
    expect entry.texts(css(".shifts li")) == [
      "Bo Interrupted was qualified from Feb 3, 2027 through Feb 15, 2027 and again from Feb 23, 2027; now only from Feb 3, 2027 through Feb 15, 2027",
      "Ed Undone was qualified from Feb 24, 2027",
    ]
    expect entry.texts(css(".person.delayed text")) == ["Bo", "Suspended for longer"]
    expect entry.count(css(".stream.lost")) == 1  // This is Ed's. Bo's own training stands.

    lab.strike(crew.cy_8)
    wait(5s)
    expect rig.texts(css(".person.suspended text")) == ["Bo", "Suspended", "Refresher: 1 h of 4 h"]
  })
}

test "two people can't refresh each other, and overlapping suspensions each have to end"
    with scenarios, test_tabs {
  play(() => {
    crew = new_crew()
    lab = crew.lab
    _ = (
      lab.suspend(lab.bo, since(16, :refresher(2))),
      lab.suspend(lab.cy, since(16, :refresher(2))),
    )
    _ = (lab.train(lab.bo, lab.cy, 18, 120), lab.train(lab.cy, lab.bo, 18, 120))
    _ = (lab.suspend(lab.bo, between(17, 25)), lab.train(lab.bo, lab.ann, 19, 120))
    rig = rig_tab(crew)
    expect rig.texts(css(".stats dd"))[4] == "4 h signed, but not counted"
    expect rig.texts(css(".person.suspended text")) == ["Cy", "Suspended", "Refresher: 0 h of 2 h"]

    tab = lab.bo.client.open_tab("/rigs?day=2027-02-25")
    expect rows_of(tab, ".matrix")[1..3] == ["Bo | Suspended", "Cy | Suspended"]
    tab.type("On", "2027-02-26")
    expect rows_of(tab, ".matrix")[1..3] == ["Bo | Qualified", "Cy | Suspended"]
  })
}

test "a suspended trainee and a suspended founder are neither qualified nor in training"
    with scenarios, test_tabs {
  play(() => {
    crew = new_crew()
    lab = crew.lab
    _ = lab.suspend(crew.ed, since(1, :through(march(10))))
    _ = lab.suspend(lab.ann, since(20, :further_notice))
    rig = rig_tab(crew)
    expect rows_of(rig, ".operators")[4] == "Ed | Suspended Through Mar 10, 2027 |  | 0 h | "
    expect rig.texts(css(".stats dd"))[1..3] == ["3", "0"]
    expect crew.ed.client.open_tab("/").texts(css(".details li"))
      == ["Through Mar 10, 2027", "10 h to go in training"]

    _ = lab.train(crew.ed, lab.ann, 19, 600)
    wait(5s)
    rows = rows_of(rig, ".operators")
    expect rows[0] == "Ann | Suspended Until further notice | Feb 1, 2027 | 0 h | "
    expect rows[4] == "Ed | Suspended Through Mar 10, 2027 | Mar 11, 2027 | 10 h | Ann (10 h)"
    expect rig.texts(css(".stats dd"))[1..3] == ["3", "0"]
  })
}

test "a founder who was suspended from the start is still drawn, and still a founder afterwards"
    with scenarios, test_tabs {
  play(() => {
    crew = new_crew()
    lab = crew.lab
    ann = lab.ann
    _ = (lab.suspend(ann, since(1, :through(march(1)))), lab.suspend(ann, since(5, :refresher(2))))
    id = lab.suspend(ann, since(1, :further_notice))
    expect rig_tab(crew).texts(css(".person text")) == ["Ann", "Suspended", "Until further notice"]
    expect ann.client.open_tab("/").texts(css(".details li"))
      == ["Until further notice", "Refresher: 0 h of 2 h", "Through Mar 1, 2027"]
    expect ann.client.open_tab("/rigs").count(css(".rig-card .badge")) == 0

    // Ann's refresher is today, so her last day is too.
    lab.change_suspension(id, ann, none)
    lab.set_founder(crew.ed, march(1))
    hours = Hours { ..lab.hours(crew.ed, 1, 120), day: march(1) }
    crew.ed.client.send(Server.entries.sign(ann.client.send(Server.entries.hand_in(hours))))
    expect ann.client.open_tab("/").texts(css(".details li"))[..2]
      == ["Through Mar 1, 2027", "Through Mar 1, 2027"]
    wait(20h)
    expect ann.client.open_tab("/").texts(css(".figure")) == ["Founder since Feb 1, 2027"]
  })
}
