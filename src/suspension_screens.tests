// Suspensions on the page: how the screens show them, and the lab head's dialogs.
import calls
import test_tabs { BrowserTab, css, wait }
import server/scenarios { anonymous, kill, start }
import ./entries { Hours }
import ./incident { Crew, new_crew }
import ./lab { between, fan_guard, march, rows_of, since }
import ./lab_accounts { id_of }
import ./logbook
import ./main { play }
import ./people
import ./rigs

// ## Showing someone who's suspended

fn rig_tab(crew: Crew) -> BrowserTab { crew.di.client.open_tab("/rigs/{crew.lab.rig_id}") }

test "who is qualified goes by the day chosen, and a past suspension leaves no mark on today"
    with scenarios, test_tabs {
  play(() => {
    crew = new_crew()
    lab = crew.lab
    _ = (lab.suspend(lab.bo, between(10, 14)), lab.suspend(crew.ed, between(10, 10)))
    tab = crew.di.client.open_tab("/rigs")
    expect tab.texts(css(".tally")) == ["10 h to qualify · 3 qualified · 1 in training"]
    for (day, bo, ed) in [
      ("09", "Qualified", "Not yet"),
      ("10", "Suspended", "Suspended"),
      ("14", "Suspended", "Not yet"),
      ("15", "Qualified", "Not yet"),
    ] {
      tab.type("On", "2027-02-{day}")
      rows = rows_of(tab, ".matrix")
      expect rows[1] == "Bo | {bo}" and rows[4] == "Ed | {ed}"
    }

    rig = rig_tab(crew)
    expect rig.texts(css(".operators .badge"))
      == ["Founder", "Qualified", "Qualified", "In training"]
    expect rig.texts(css(".person .name")) == ["Ann", "Bo", "Cy"]
  })
}

test "a refresher's progress shows in the table, the drawing and the logbook, and follows a strike"
    with scenarios, test_tabs {
  play(() => {
    crew = new_crew()
    lab = crew.lab
    _ = crew.begin_refresher()
    (rig, book) = (rig_tab(crew), lab.bo.client.open_tab("/"))
    expect rows_of(rig, ".operators")[1]
      == "Bo | Suspended Refresher: 3 h of 4 h | Feb 3, 2027 | 15 h | Ann (10 h)"
    expect rig.texts(css(".person.suspended text")) == ["Bo", "Suspended", "Refresher: 3 h of 4 h"]
    expect rig.texts(css(".stats dd"))[1..3] == ["3", "0"]
    expect book.texts(css(".figure")) == ["Suspended"]
    expect book.texts(css(".details li"))[0] == "Refresher: 3 h of 4 h"

    (last_hour, _, _) = crew.finish_refresher()
    wait(5s)
    expect rows_of(rig, ".operators")[1] == "Bo | Qualified | Feb 3, 2027 | 16 h | Ann (10 h)"
    expect rig.count(css(".stream[aria-label$='trained Bo for 10 h']")) == 1
    expect rig.count(css(".stream[aria-label*='trained Bo']")) == 1

    entry = lab.head.open_tab("/entries/{last_hour}")
    expect entry.texts(css(".headline"))
      == ["This would undo 1 qualification and interrupt 1 qualification."]
    expect entry.texts(css(".shifts li")) == [
      "Bo Interrupted was qualified from Feb 3, 2027 through Feb 15, 2027 and again from Feb 23, 2027; now only from Feb 3, 2027 through Feb 15, 2027",
      "Ed Undone was qualified from Feb 24, 2027",
    ]
    expect entry.texts(css(".person.delayed text")) == ["Bo", "Suspended for longer"]
    expect entry.count(css(".stream.lost")) == 1  // This is Ed's. Bo's own training stands.

    lab.strike(crew.cy_8)
    wait(5s)
    expect rig.texts(css(".person.suspended text")) == ["Bo", "Suspended", "Refresher: 1 h of 4 h"]
  })
}

test "two people can't refresh each other, and overlapping suspensions each have to end"
    with scenarios, test_tabs {
  play(() => {
    crew = new_crew()
    lab = crew.lab
    _ = (
      lab.suspend(lab.bo, since(16, :refresher(2))),
      lab.suspend(lab.cy, since(16, :refresher(2))),
    )
    _ = (lab.train(lab.bo, lab.cy, 18, 120), lab.train(lab.cy, lab.bo, 18, 120))
    _ = (lab.suspend(lab.bo, between(17, 25)), lab.train(lab.bo, lab.ann, 19, 120))
    rig = rig_tab(crew)
    expect rig.texts(css(".stats dd"))[4] == "4 h signed, but not counted"
    expect rig.texts(css(".person.suspended text")) == ["Cy", "Suspended", "Refresher: 0 h of 2 h"]

    tab = lab.bo.client.open_tab("/rigs?day=2027-02-25")
    expect rows_of(tab, ".matrix")[1..3] == ["Bo | Suspended", "Cy | Suspended"]
    tab.type("On", "2027-02-26")
    expect rows_of(tab, ".matrix")[1..3] == ["Bo | Qualified", "Cy | Suspended"]
  })
}

test "a suspended trainee and a suspended founder are neither qualified nor in training"
    with scenarios, test_tabs {
  play(() => {
    crew = new_crew()
    lab = crew.lab
    _ = lab.suspend(crew.ed, since(1, :through(march(10))))
    _ = lab.suspend(lab.ann, since(20, :further_notice))
    rig = rig_tab(crew)
    expect rows_of(rig, ".operators")[4] == "Ed | Suspended Through Mar 10, 2027 |  | 0 h | "
    expect rig.texts(css(".stats dd"))[1..3] == ["3", "0"]
    expect crew.ed.client.open_tab("/").texts(css(".details li"))
      == ["Through Mar 10, 2027", "10 h to go in training"]

    _ = lab.train(crew.ed, lab.ann, 19, 600)
    wait(5s)
    rows = rows_of(rig, ".operators")
    expect rows[0] == "Ann | Suspended Until further notice | Feb 1, 2027 | 0 h | "
    expect rows[4] == "Ed | Suspended Through Mar 10, 2027 | Mar 11, 2027 | 10 h | Ann (10 h)"
    expect rig.texts(css(".stats dd"))[1..3] == ["3", "0"]
  })
}

test "a founder who was suspended from the start is still drawn, and still a founder afterwards"
    with scenarios, test_tabs {
  set_time_limit(2m)
  play(() => {
    crew = new_crew()
    lab = crew.lab
    ann = lab.ann
    _ = (lab.suspend(ann, since(1, :through(march(1)))), lab.suspend(ann, since(5, :refresher(2))))
    id = lab.suspend(ann, since(1, :further_notice))
    expect rig_tab(crew).texts(css(".person text")) == ["Ann", "Suspended", "Until further notice"]
    expect ann.client.open_tab("/").texts(css(".details li"))
      == ["Until further notice", "Refresher: 0 h of 2 h", "Through Mar 1, 2027"]
    expect ann.client.open_tab("/rigs").count(css(".rig-card .badge")) == 0

    // Ann's refresher is today, so her last day is too.
    lab.change_suspension(id, ann, none)
    lab.set_founder(crew.ed, march(1))
    hours = Hours { ..lab.hours(crew.ed, 1, 120), day: march(1) }
    crew.ed.client.send(Server.entries.sign(ann.client.send(Server.entries.hand_in(hours))))
    expect ann.client.open_tab("/").texts(css(".details li"))[..2]
      == ["Through Mar 1, 2027", "Through Mar 1, 2027"]
    wait(20h)
    expect ann.client.open_tab("/").texts(css(".figure")) == ["Founder since Feb 1, 2027"]
  })
}

// ## Listing, making and changing suspensions

test "a rig lists its suspensions, with those in force first" with scenarios, test_tabs {
  play(() => {
    crew = new_crew()
    lab = crew.lab
    address = "/rigs/{lab.rig_id}?show=suspensions"
    expect crew.ed.client.open_tab(address).is_visible("There are no suspensions on this rig.")

    _ = (crew.begin_refresher(), lab.suspend(crew.di, between(20, 21)))
    _ = (
      lab.suspend(lab.cy, since(13, :refresher(4))),
      lab.suspend(crew.ed, since(1, :further_notice)),
    )
    lab.change_suspension(lab.suspend(lab.ann, between(1, 1)), lab.ann, none)
    tab = crew.ed.client.open_tab(address)
    expect tab.texts(css(".suspensions h2")) == ["Bo", "Ed", "Di", "Cy"]
    expect tab.texts(css(".suspensions p")) == [
      "Suspended from Feb 16, 2027 until a refresher of 4 h",
      "Suspended from Feb 1, 2027 until further notice",
      "Suspended from Feb 20, 2027 through Feb 21, 2027",
      "Suspended from Feb 13, 2027 until a refresher of 4 h",
    ]
    expect tab.texts(css(".suspensions .badge")) == [
      "Refresher: 3 h of 4 h",
      "Until further notice",
      "Ended on Feb 21, 2027",
      "Ended on Feb 15, 2027",
    ]
    expect tab.count(css("blockquote")) == 1  // Ed reads his own reason alone.
  })
}

test "everyone sees a suspension, and only its person and lab heads see why, even after a restart"
    with scenarios, test_tabs {
  play(() => {
    crew = new_crew()
    lab = crew.lab
    _ = lab.suspend(lab.bo, between(10, 14))
    if each(false, true) {
      kill()
      start([])
    }

    (rig, logbook) = ("/rigs/{lab.rig_id}", "/people/{lab.bo.id}")
    for (reader, may_read) in [
      (copy lab.head, true),
      (copy lab.bo.client, true),
      (copy lab.cy.client, false),
    ] {
      for address in ["{rig}?show=suspensions", "{rig}?show=corrections", logbook] {
        tab = reader.open_tab(address)
        expect tab.screen().contains("from Feb 10, 2027 through Feb 14, 2027")
        expect tab.is_visible(fan_guard) == may_read
        tab.close()
      }
    }

    for reply in [
      lab.cy.client.post_call(Server.rigs.one(lab.rig_id)),
      lab.cy.client.post_call(Server.logbook.of(lab.bo.id)),
      lab.cy.client.post_call(Server.logbook.mine()),
      lab.cy.client.get("/logs/{lab.rig_id}"),
    ] {
      expect reply.status() == 200 and not reply.contains("fan guard")
    }

    expect anonymous().send(Server.rigs.one(lab.rig_id)) fails e and e.kind is :signed_out
  })
}

test "the lab head previews a suspension, saves it, moves it and cancels it"
    with scenarios, test_tabs {
  play(() => {
    crew = new_crew()
    lab = crew.lab
    address = "/rigs/{lab.rig_id}?show=suspensions"
    tab = lab.head.open_tab(address)
    tab.click("Suspend")
    tab.type("Person", lab.bo.id)
    tab.type("Reason", fan_guard)
    tab.type("First day", "2027-02-10")
    tab.type("Lasts", "through")
    tab.type("Last day", "2027-02-14")
    expect tab.texts(css(".headline"))
      == ["This would undo 1 qualification, delay 1 qualification and interrupt 1 qualification."]
    expect tab.texts(css(".shifts li")) == [
      "Bo Interrupted was qualified from Feb 3, 2027; now from Feb 3, 2027 through Feb 9, 2027 and again from Feb 15, 2027",
      "Cy Delayed by 5 days, from Feb 11, 2027 to Feb 16, 2027",
      "Di Undone was qualified from Feb 13, 2027",
    ]
    tab.click("14 h in 2 signed entries would stop counting")
    expect tab.texts(css(".flipped li"))
      == ["Cy's 4 h on Feb 10, 2027, signed by Bo", "Di's 10 h on Feb 12, 2027, signed by Cy"]
    tab.click("Suspend Bo")
    expect lab.bo.client.open_tab(address).count(css("main .suspensions button")) == 0
    expect not lab.bo.client.open_tab(address).is_visible("Suspend")

    tab.click("Change Bo's suspension from Feb 10, 2027 through Feb 14, 2027")
    expect tab.is_visible("Those are its terms already.")
    tab.type("First day", "2027-02-11")
    expect tab.is_visible("14 h in 2 signed entries would start counting")
    tab.type("Reason", "It was the 11th.")
    tab.click("Change suspension")
    expect tab.texts(css("blockquote")) == [fan_guard, "It was the 11th."]

    tab.click("Change Bo's suspension from Feb 11, 2027 through Feb 14, 2027")
    tab.click("It was a mistake, and should cover no day")
    expect tab.texts(css(".headline")) == ["This would restore days to 1 qualification."]
    tab.type("Reason", " ")
    tab.click("Cancel suspension")
    expect tab.is_visible("Give a reason.")
    tab.type("Reason", "It wasn't Bo.")
    tab.click("Cancel suspension")
    expect tab.is_visible("There are no suspensions on this rig.")
      and tab.count(css("#notices *")) == 0

    tab.click("Corrections")
    expect tab.texts(css(".deed"))[..3] == [
      "Lab head cancelled Bo's suspension from Feb 11, 2027 through Feb 14, 2027",
      "Lab head changed Bo's suspension, which was from Feb 10, 2027 through Feb 14, 2027, to run from Feb 11, 2027 through Feb 14, 2027",
      "Lab head suspended Bo from Feb 10, 2027 through Feb 14, 2027",
    ]
    expect tab.texts(css("blockquote")) == ["It wasn't Bo.", "It was the 11th.", fan_guard]
    expect tab.texts(css(".shifts li")).has("Di Undone was qualified from Feb 13, 2027")
  })
}

test "moving a suspension lists both the entries that stop counting and those that start"
    with scenarios, test_tabs {
  play(() => {
    crew = new_crew()
    lab = crew.lab
    _ = lab.suspend(lab.bo, between(10, 14))
    tab = lab.head.open_tab("/rigs/{lab.rig_id}?show=suspensions")
    tab.click(css(".suspensions button"))
    tab.type("First day", "2027-02-08")
    tab.type("Last day", "2027-02-09")
    expect tab.texts(css(".shifts .badge")) == ["Changed", "Undone"]
    expect tab.texts(css("summary"))
      == ["6 h in 1 signed entry would stop counting", "4 h in 1 signed entry would start counting"]
  })
}

test "the Suspend dialog offers everyone, even on a retired rig, and explains wrong terms"
    with scenarios, test_tabs {
  play(() => {
    crew = new_crew()
    lab = crew.lab
    lab.head.send(Server.people.set_disabled(lab.cy.id, true))
    lab.edit_rig(it => { it.is_retired = true })
    tab = lab.head.open_tab("/rigs/{lab.rig_id}")
    expect tab.count(css(".operators .danger")) == 0
    tab.click("Suspend")
    expect tab.texts(css("dialog option"))[1..7]
      == ["Ann", "Bo", "Cy (disabled)", "Di", "Ed", "Lab head"]
    tab.type("Person", each(lab.cy.id, id_of(lab.head, "admin")))
    tab.type("First day", "2027-03-02")
    expect tab.is_visible("The first day has to be today or earlier.")
    tab.type("First day", "2027-03-01")
    tab.type("Lasts", "through")
    tab.type("Last day", "2027-02-28")
    expect tab.is_visible("The last day can't be before the first.")
    tab.type("Lasts", "refresher")
    for hours in ["0", "5001", "1.5"] {
      tab.type("Refresher hours", hours)
      expect tab.is_visible("Enter a whole number of hours from 1 to 5,000.")
    }

    tab.type("Refresher hours", "5000")
    tab.type("Reason", fan_guard)
    tab.click(css("dialog button.danger"))
    expect tab.texts(css(".operators .outlook")).has("Refresher: 0 h of 5000 h")
  })
}

test "Suspend is stopped once if the preview grew while the lab head was typing"
    with scenarios, test_tabs {
  play(() => {
    crew = new_crew()
    lab = crew.lab
    tab = lab.head.open_tab("/rigs/{lab.rig_id}")
    tab.click("Suspend")
    tab.type("Person", crew.di.id)
    tab.type("First day", "2027-02-20")
    tab.type("Reason", fan_guard)
    _ = lab.train(crew.ed, crew.di, 21, 60)
    wait(5s)
    tab.click("Suspend Di")
    expect tab.has_text(css("body"), "has changed since") and lab.count_corrections() == 1
    tab.click("Suspend Di")
    expect lab.count_corrections() == 2
  })
}
