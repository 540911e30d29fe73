import calls { Edit, Seen }
import server/access_test { Customer }
import server/request_search
import server/scenarios { anonymous, Reply, TestClient }
import server/two_worlds
import ./calendar
import ./entries { Hours }
import ./founders
import ./lab { between, Colleague, february, Lab, new_lab, since }
import ./lab_accounts { invited, signed_in }
import ./main { play }
import ./people
import ./records { Reason }
import ./rigs { RigDetails }
import ./suspensions

// This fails if a user can see or change what's another's, or use what's the lab head's. It finds
// each export by itself. What the whole lab is meant to share is listed here.
test "each route keeps users apart" with scenarios {
  set_time_limit(5m)
  access_test.run(play, set_up_users, [
    :shared("/_calls/account/join"),
    :shared("/_calls/reset/*"),
    :shared("/_calls/rigs/list /_calls/rigs/one /_calls/rigs/of_entry"),
    :shared("/_calls/calendar/zone /_calls/logbook/of /logs/*"),
    :shared("/_calls/renamings/list"),
    :shared_reply("/_calls/people/colleagues /_calls/logbook/mine"),
    :shared_input("/_calls/reading/entry", "id"),
    :shared_input("/_calls/striking/preview", "id"),
    :shared_input("/_calls/entries/*", "rig_id"),
    :shared_input("/_calls/entries/*", "supervisor_id"),
  ])
}

// This sends generated requests from everyone, and fails on a panic or a 500. A call to join is
// always refused, so it has no change to search for.
test "no request breaks a rule" (seed: request_search.Seed) with scenarios {
  set_time_limit(5m)
  request_search.run(play, seed, set_up_users, except: ["POST /_calls/account/join"])
}

// The first test lets a `:shared` route send anything. This one plays a scene twice, changing only
// a secret, and fails if any route then sends an outsider something different.
test "only the lab head can tell what a member's email address is" with scenarios {
  set_time_limit(5m)
  two_worlds.run(play, worlds => {
    lab = new_lab()
    _ = worlds.secretly_either(
      owner: lab.head,
      outsiders: [lab.bo.client, anonymous()],
      () => invite_and_rename(lab, "di@example.com"),
      () => invite_and_rename(lab, "dee@example.com"),
    )
    _ = lab.hand_in(lab.bo, lab.ann, 1, 60)
    try_the_heads_routes(lab, [lab.bo.client, anonymous()])
  })
}

test "a bystander can't tell that an entry was handed in, returned and struck" with scenarios {
  set_time_limit(5m)
  two_worlds.run(play, worlds => {
    lab = new_lab()
    _ = lab.train(lab.bo, lab.ann, 2, 60)
    _ = lab.hand_in(lab.bo, lab.cy, 2, 30)  // Cy may read this one, which is for the same day.
    _ = worlds.secretly(owner: lab.bo.client, outsiders: [lab.cy.client], () => {
      id = lab.hand_in(lab.bo, lab.ann, 2, 600)
      lab.ann.client.send(Server.entries.give_back(id, "You left at noon."))
      lab.strike(id)
      lab.bo.client.post_call(Server.entries.hand_in(lab.hours(lab.ann, 2, 540)))
    })

    _ = lab.hand_in(lab.cy, lab.ann, 2, 60)
    try_the_heads_routes(lab, [lab.cy.client])
  })
}

test "a bystander can't tell what's written on a signed entry" with scenarios {
  set_time_limit(5m)
  two_worlds.run(play, worlds => {
    lab = new_lab()
    _ = worlds.secretly_either(
      owner: lab.bo.client,
      outsiders: [lab.cy.client],
      () => sign_and_strike(lab, "It went well."),
      () => sign_and_strike(lab, "The model came off its sting."),
    )
    _ = lab.hand_in(lab.cy, lab.ann, 2, 60)
    try_the_heads_routes(lab, [lab.cy.client])
  })
}

test "nobody but the suspended person and the lab head can tell what the reasons were"
    with scenarios {
  set_time_limit(5m)
  two_worlds.run(play, worlds => {
    lab = new_lab()
    _ = (lab.train(lab.bo, lab.ann, 2, 600), lab.train(lab.cy, lab.bo, 10, 600))
    _ = worlds.secretly_either(
      owner: lab.head,
      outsiders: [lab.ann.client, lab.cy.client, anonymous()],
      () => suspend_and_relent(lab, "Left the fan guard off"),
      () => suspend_and_relent(lab, "Ran it with the door open, twice"),
    )
    _ = lab.hand_in(lab.cy, lab.bo, 11, 60)
    for outsider in [copy lab.ann.client, copy lab.cy.client] {
      expect outsider.get("/logs/{lab.rig_id}").contains("Bo was suspended")
    }

    try_the_heads_routes(lab, [lab.ann.client, lab.cy.client, anonymous()])
  })
}

// two_worlds can't make up good arguments for these, so each outsider calls them in the scene,
// with those that the lab head would use. Their replies are compared between the worlds.
fn try_the_heads_routes(lab: Lab, outsiders: [TestClient]) {
  for outsider in outsiders {
    _ = outsider.post_call(Server.calendar.set_zone(Edit.of(:eastern, :pacific)))
    for person in lab.head.send(Server.people.list()) {
      _ = outsider.post_call(Server.suspensions.preview(lab.rig_id, none, person.id, between(1, 3)))
      for day in [none, some(february(1)), some(february(3))] {
        _ = outsider.post_call(Server.founders.preview(lab.rig_id, person.id, day))
      }
    }
  }
}

fn invite_and_rename(lab: Lab, email: Str) -> Reply {
  lab.head.send(Server.people.invite("Di", email, :member))
  lab.head.post_call(Server.people.invite("Diane", email, :member))
}

fn sign_and_strike(lab: Lab, remark: Reason) -> Reply {
  id = lab.train(lab.bo, lab.ann, 2, 600, note: remark)
  lab.head.post_call(lab.call_to_strike(id, remark))
}

// Bo is suspended twice. One of those is changed, and the other is cancelled.
fn suspend_and_relent(lab: Lab, reason: Reason) -> Reply {
  ids = [between(10, 14), since(20, :refresher(4))].map(
    terms => lab.suspend(lab.bo, terms, reason: reason)
  )
  lab.change_suspension(ids[0], lab.bo, between(9, 14), reason: reason)
  cancelling = lab.plan_ruling(lab.bo, none, id: ids[1])
  lab.head.post_call(Server.suspensions.set(Seen.of(cancelling), reason))
}

// This is called for each of two groups of users, on one server. If the test can't make an export
// work, it prints a line to add here.
fn set_up_users(name: Str) -> Customer {
  (signed_out, head) = (invited("old-{name}").0, signed_in("admin"))
  expect signed_out.post("/_calls/sign_out", "").status() == 204
  head.send(Server.people.invite("new-{name}", "new-{name}@example.com", :member))
  head.send(Server.people.set_role(invited("deputy-{name}").1, :lab_head))
  (leaver, leaver_id) = invited("left-{name}", :lab_head)
  ((trainee, trainee_id), (mentor, mentor_id)) = (invited(name), invited("mentor-{name}"))

  // The whole lab sees the rigs, the people's names and the signed entries, so only what's written
  // on an entry or a suspension has the group's name in it.
  details = RigDetails { name: "Rig {name.size}", description: "", required_hours: 10 }

  // A made-up edit changes the required hours, so the first rig has nothing signed on it.
  annex = RigDetails { ..details, name: "Annex {name.size}", is_retired: true }
  reopening = Edit.of(annex, RigDetails { ..annex, is_retired: false })
  _ = head.send(Server.rigs.update(head.send(Server.rigs.add(annex)), reopening))

  rig_id = head.send(Server.rigs.add(details))
  lab = Lab {
    rig_id,
    head,
    ann: Colleague { id: mentor_id, client: mentor },
    bo: Colleague { id: trainee_id, client: trainee },
    cy: Colleague { id: leaver_id, client: leaver },
  }

  ruled_id = lab.suspend(lab.bo, since(9, :refresher(4)), reason: "{name} left it running")
  _ = lab.plan_ruling(lab.bo, between(9, 12), id: ruled_id)
  lab.set_founder(lab.ann, february(1))
  hours = Hours { ..lab.hours(lab.ann, 1, 60), note: "{name} ran it" }
  ids = List.filled_by(5, _ => trainee.send(Server.entries.hand_in(hours)))
  lab.rename(lab.ann, "mentor-{name}", "tutor-{name}")
  _ = trainee.send(Server.entries.correct(ids[0], hours))
  trainee.send(Server.entries.withdraw(ids[1]))
  mentor.send(Server.entries.sign(ids[2]))
  mentor.send(Server.entries.give_back(ids[3], "{name} left early"))
  lab.strike(ids[3], reason: "{name} erred")
  lab.reinstate(ids[3], reason: "{name} didn't")

  Customer {
    people: [trainee, mentor],
    staff: [copy head],  // They may see every user's data.
    staff_only: [
      "/_calls/people/* except /_calls/people/colleagues",
      "/_calls/calendar/set_zone /_calls/founders/* /_calls/suspensions/*",
      "/_calls/rigs/* except /_calls/rigs/list /_calls/rigs/one /_calls/rigs/of_entry",
      "/_calls/striking/* except /_calls/striking/preview",
    ],
    refused: [(signed_out, "/_calls/account/me")],
    leavers: [(leaver, head.new_call(Server.people.set_disabled(leaver_id, true)))],
  }
}
