// Suspensions, through the server's calls. The page's side is in suspension_screens.tests.
import tasks
import time
import server/scenarios { anonymous }
import ./entries
import ./founders
import ./impact { lines_of }
import ./incident { new_crew }
import ./lab { between, Colleague, fan_guard, february, since }
import ./logbook
import ./main { play }
import ./reading
import ./rigs
import ./striking

fn flips_in(impact: Impact) -> List<(Text, Text)> {
  impact.flipped.map(row => (copy row.id, Text(row.verdict.name)))
}

fn count_rulings(person: Colleague) -> Int {
  person.client.send(Server.logbook.mine()).corrections.count(it => it.change is :ruling(_))
}

test "a suspension carries through later generations, on its own rig alone" with scenarios {
  play(() => {
    crew = new_crew()
    lab = crew.lab
    probe = lab.add_rig("Probe", required_hours: 5)
    probe.set_founder(lab.bo, february(1))
    _ = probe.train(lab.cy, lab.bo, 12, 300)
    elsewhere = lab.head.send(Server.rigs.one(probe.rig_id))

    plan = lab.plan_ruling(lab.bo, between(10, 14))
    expect lines_of(plan.impact) == ["Bo: 3 to 3-9 15", "Cy: 11 to 16", "Di: 13 to never"]
    expect flips_in(plan.impact) == [(crew.cy_10, "void"), (crew.di_12, "void")]
    _ = lab.save_ruling(plan)
    expect lab.first_days() == "Ann Feb 1, Bo Feb 3, Cy Feb 16" and lab.count_corrections() == 2
    expect [lab.ann, lab.bo, lab.cy, crew.di, crew.ed].map(count_rulings) == [0, 1, 1, 1, 0]
    expect lab.head.send(Server.rigs.one(probe.rig_id)) == elsewhere
  })
}

test "a suspension can be moved and then cancelled, and each ruling keeps what it did"
    with scenarios {
  play(() => {
    crew = new_crew()
    lab = crew.lab
    id = lab.suspend(lab.bo, between(10, 14))
    moving = lab.plan_ruling(lab.bo, between(11, 14), id: id)
    expect flips_in(moving.impact) == [(crew.cy_10, "counts"), (crew.di_12, "counts")]
    expect lab.save_ruling(moving) == id
    expect lab.first_days() == "Ann Feb 1, Bo Feb 3, Cy Feb 11, Di Feb 13"

    lab.change_suspension(id, lab.bo, between(11, 14))  // This lists nothing.
    cancelling = lab.plan_ruling(lab.bo, none, id: id)
    expect lines_of(cancelling.impact) == ["Bo: 3-10 15 to 3"]
      and cancelling.impact.flipped.is_empty()
    _ = lab.save_ruling(cancelling)
    expect lab.save_ruling(cancelling) fails e and e.kind is :not_found

    listed = crew.ed.client.send(Server.rigs.one(lab.rig_id)).corrections
    expect listed.filter_map(it => if it.change is :ruling(r) {
      some((r.was, r.becomes))
    } else {
      none
    }) == [(between(11, 14), none), (between(10, 14), between(11, 14)), (none, between(10, 14))]

    expect lines_of(Impact { shifts: listed[2].shifts, flipped: [] })[2] == "Di: 13 to never"
  })
}

test "a refresher takes counted hours from after its first day, and ends with the last of them"
    with scenarios {
  play(() => {
    crew = new_crew()
    _ = crew.begin_refresher()
    (_, too_soon, _) = crew.finish_refresher()
    expect crew.ed.client.send(Server.reading.entry(too_soon)).row.verdict is :void
    expect crew.lab.first_days() == "Ann Feb 1, Bo Feb 3, Cy Feb 11, Di Feb 13, Ed Feb 24"
    bo = crew.lab.standings()[1]
    expect bo.counted_minutes == 16 * 60
    expect bo.teachers.map(it => "{it.person.name} {it.minutes}") == ["Ann 600"]
  })
}

test "a strike can prolong a suspension, and reinstating puts everything back" with scenarios {
  play(() => {
    crew = new_crew()
    lab = crew.lab
    head = lab.head
    bo_18 = crew.begin_refresher()
    (bo_22, _, ed_23) = crew.finish_refresher()
    standings = lab.standings()
    last_hour = head.send(Server.striking.preview(bo_22)).impact
    expect lines_of(last_hour) == ["Bo: 3-15 23 to 3-15", "Ed: 24 to never"]
    expect flips_in(last_hour) == [(ed_23, "void")]

    upstream = head.send(Server.striking.preview(crew.cy_8)).impact
    expect lines_of(upstream)
      == ["Bo: 3-15 23 to 3-15", "Cy: 11 to never", "Di: 13 to never", "Ed: 24 to never"]
    expect flips_in(upstream) == [(crew.di_12, "void"), (bo_18, "void"), (ed_23, "void")]
    lab.strike(crew.cy_8)
    expect lab.first_days() == "Ann Feb 1, Bo Feb 3"

    lab.reinstate(crew.cy_8)
    expect lab.standings() == standings
  })
}

test "a founder's preview lists someone whose first day stays, and whose refresher doesn't"
    with scenarios {
  play(() => {
    crew = new_crew()
    lab = crew.lab
    _ = (lab.suspend(lab.bo, since(16, :refresher(1))), lab.train(lab.bo, crew.ed, 19, 60))
    plan = lab.head.send(Server.founders.preview(lab.rig_id, crew.ed.id, february(19)))
    expect lines_of(plan.impact) == ["Bo: 3-15 to 3-15 20", "Ed: never to 19"]
  })
}

test "a suspension that changes nobody's days is still listed, and in its person's logbook"
    with scenarios {
  play(() => {
    crew = new_crew()
    plan = crew.lab.plan_ruling(crew.ed, between(10, 10))
    expect plan.impact == Impact { shifts: [], flipped: [] }
    _ = crew.lab.save_ruling(plan)
    expect count_rulings(crew.ed) == 1 and count_rulings(crew.di) == 0
  })
}

test "only the lab head suspends, with a reason and possible terms, and a refusal lists nothing"
    with scenarios {
  play(() => {
    crew = new_crew()
    lab = crew.lab
    id = lab.suspend(crew.ed, between(10, 10))
    cancelling = Server.suspensions.set(Seen.of(lab.plan_ruling(crew.ed, none, id: id)), "Unfair.")
    expect crew.ed.client.send(cancelling) fails e and e.kind is :forbidden
    suspending =
      Server.suspensions.set(Seen.of(lab.plan_ruling(lab.cy, between(10, 10))), fan_guard)
    expect lab.bo.client.send(suspending) fails e and e.kind is :forbidden
    expect anonymous().send(suspending) fails e and e.kind is :signed_out

    tomorrow = Terms {
      first_day: time.Date { year: 2027, month: 3, day: 2 },
      lasting: :further_notice,
    }

    expect lab.save_ruling(lab.plan_ruling(crew.ed, tomorrow, id: each(none, some(id)))) fails e
      and e.message == "That first day hasn't come yet."
    expect lab.suspend(Colleague { ..crew.ed, id: "nobody" }, between(10, 10)) fails e
      and e.message == "Choose someone from the lab."
    expect lab.plan_ruling(lab.cy, between(10, 11), id: id) fails e and e.kind is :not_found

    // These don't fit their types, so they're written by hand. Only the last call is in order.
    for (lasting, reason, status) in [
      (`{"through":"2027-02-09"}`, "Late", 400),
      (`{"refresher":0}`, "Late", 400),
      (`{"refresher":5001}`, "Late", 400),
      (`{"refresher":5000}`, " ", 400),
      (`{"refresher":5000}`, "Late", 200),
    ] {
      expect lab.count_corrections() == 2
      body = `{"seen":{"rig_id":"RIG","person":{"id":"ED","name":"Ed"},"becomes":{"first_day":"2027-02-10","lasting":LASTING},"impact":{"shifts":[],"flipped":[]}},"reason":"REASON"}`
      filled_in = body
        .replace("LASTING", lasting)
        .replace("REASON", reason)
        .replace("RIG", lab.rig_id)
        .replace("ED", crew.ed.id)
      expect lab.head.post("/_calls/suspensions/set", filled_in).status() == status
    }
  })
}

test "a ruling is refused if its consequences, or the terms that it would replace, have changed"
    with scenarios {
  play(() => {
    crew = new_crew()
    lab = crew.lab
    plan = lab.plan_ruling(crew.di, since(20, :further_notice))
    _ = lab.train(crew.ed, crew.di, 21, 60)
    expect lab.save_ruling(plan) fails e and e.message.starts_with("The log has changed")

    id = lab.suspend(crew.ed, between(10, 10))
    cancelling = lab.plan_ruling(crew.ed, none, id: id)
    lab.change_suspension(id, crew.ed, between(10, 12))
    expect lab.save_ruling(cancelling) fails e and e.message.starts_with("The log has changed")
    expect lab.count_corrections() == 3
  })
}

test "a ruling is saved once and whole, even if the server crashes or its disk fails"
    with scenarios {
  play(() => {
    crew = new_crew()
    suspending =
      Server.suspensions.set(Seen.of(crew.lab.plan_ruling(crew.ed, between(10, 10))), fan_guard)
    same_call = crew.lab.head.with_header("idempotency-key", "suspend")
    _ = simulate(() => same_call.post_call(suspending))
    _ = same_call.send(suspending)
    [listed] =
      crew.ed.client.send(Server.logbook.mine()).corrections[..] else panic("it's listed once")
    expect listed.change is :ruling(ruling) and ruling.reason == fan_guard
  })
}

test "a suspension that races a signature comes first or is refused" with scenarios {
  play(() => {
    crew = new_crew()
    lab = crew.lab
    plan = lab.plan_ruling(crew.di, since(20, :further_notice))
    id = lab.hand_in(crew.ed, crew.di, 21, 600)
    simulate(only: [], () => {
      replies = tasks.map_index(2, i => {
        if i == 0 {
          lab.head.post_call(Server.suspensions.set(Seen.of(plan), fan_guard))
        } else {
          crew.di.client.post_call(Server.entries.sign(id))
        }
      })

      is_suspended = replies[0].status() == 200
      expect crew.ed.client.send(Server.reading.entry(id)).row.verdict
        == if is_suspended { :void } else { :counts }
      expect count_rulings(crew.di) == if is_suspended { 1 } else { 0 }
      expect count_rulings(crew.ed) == 0  // The preview didn't undo Ed.
    })
  })
}
