// Sending and withdrawing invitations, and what becomes of one whose sender stops being a lab head.
import random
import tasks
import test_tabs { css }
import server/scenarios { TestClient, anonymous, checkpoint, kill, start, wait }
import ./account
import ./lab { new_lab, rows_of }
import ./lab_accounts {
  accept, Dismissal, id_of, invite, invited, invitees, mailed_code, signed_in,
}
import ./main { play }
import ./people
import ./reset
import ./roles { Role }

// Asks for a new password, as someone who has lost their link would.
fn is_sent_another_link(name: Str) -> Bool {
  wait(15m)
  since = checkpoint()
  anonymous().send(Server.reset.send_link("{name}@example.com"))
  wait(1m)
  not since.outgoing_calls("MAIL {name}@example.com").is_empty()
}

test "an invitation can be sent again, or withdrawn to free its name" with scenarios, test_tabs {
  play(() => {
    head = signed_in("admin")
    head.send(Server.people.invite("Ann", "amn@example.com", :member))
    tab = head.open_tab("/people")
    tab.click("Actions for Ann")
    tab.click("Invite again")
    expect tab.is_visible("A new link is on its way to amn@example.com.")
    tab.click("Actions for Ann")
    tab.click("Withdraw invitation")
    head.send(Server.people.invite("Ann", "ann@example.com", :member))
    expect head.send(Server.people.list()).map(it => it.email)
      == ["admin@example.com", "ann@example.com"]
  })
}

test "an invitation's link expires after a week, and inviting them again sends one that works"
    with scenarios {
  play(() => {
    code = invite(new_lab().head, "Ed")
    wait(24h * 8)
    head = signed_in("admin")
    expect not accept(code)
    expect invitees(head) == ["Ed"]
    expect accept(invite(head, "Ed"))
  })
}

test "People shows who sent each invitation's latest link" with scenarios, test_tabs {
  play(() => {
    (head, (di, _)) = (signed_in("admin"), invited("di", :lab_head, shown_as: "Di"))
    _ = (invite(di, "Ed", :lab_head), invite(di, "Flo"), invite(head, "Hal"))
    expect accept(invite(di, "Gil"))
    tab = head.open_tab("/people")
    tab.click("Actions for Flo")
    tab.click("Invite again")
    expect rows_of(tab, "table") == [
      "Di | di@example.com | Lab head | Active |  | ",
      "Ed | ed@example.com | Lab head | Invited | Di | ",
      "Flo | flo@example.com | Member | Invited | Lab head | ",
      "Gil | gil@example.com | Member | Active |  | ",
      "Hal | hal@example.com | Member | Invited | Lab head | ",
      "Lab head | admin@example.com | Lab head | Active |  | ",
    ]
  })
}

test "disabling or demoting a lab head withdraws the invitations that they sent last"
    with scenarios {
  play(() => {
    (head, (di, di_id)) = (signed_in("admin"), invited("di", :lab_head))
    (eds, flos_first) = (invite(di, "Ed", :lab_head), invite(di, "Flo"))
    expect accept(invite(di, "Gil"))
    (hals, flos) = (invite(head, "Hal"), invite(head, "Flo"))
    if each(false, true) {
      wait(5s)
      kill()
      start([])
    }

    dismissal = each(Dismissal.all)
    dismissal.apply(head, di_id)
    expect not accept(eds)
    expect invitees(head) == ["Flo", "Hal"]
    expect not is_sent_another_link("ed")

    dismissal.undo(head, di_id)
    expect not accept(eds) and not accept(flos_first)
    expect accept(flos) and accept(hals)
    expect signed_in("gil").send(Server.account.me()).name == "Gil"
    expect is_sent_another_link("gil")
  })
}

test "a link that an invitee asks for is still their sender's, and is withdrawn with the first"
    with scenarios, test_tabs {
  play(() => {
    (head, (di, di_id)) = (new_lab().head, invited("di", :lab_head, shown_as: "Di"))
    first = invite(di, "Ed")
    wait(1h)
    since = checkpoint()
    anonymous().send(Server.reset.send_link("ed@example.com"))
    second = mailed_code("ed", since)
    expect second != first
    tab = head.open_tab("/people")
    expect rows_of(tab, "table").has("Ed | ed@example.com | Member | Invited | Di | ")

    Dismissal.disabling.apply(head, di_id)
    tab.reload()
    expect tab.texts(css("tbody a")) == ["Ann", "Bo", "Cy", "Di", "Lab head"]
    expect not accept(second) and not accept(first)
  })
}

test "an invitee who is disabled is withdrawn too, and frees their name and address"
    with scenarios {
  play(() => {
    (head, (di, di_id)) = (signed_in("admin"), invited("di", :lab_head))
    _ = invite(di, "Ed", :lab_head)
    di.send(Server.people.set_disabled(id_of(di, "ed"), true))
    each(Dismissal.all).apply(head, di_id)
    expect head.send(Server.people.list()).map(it => Text(it.name)) == ["Lab head", "di"]
    expect accept(invite(head, "Ed"))
  })
}

test "a change to a lab head that's refused, or that leaves them as they were, ends no invitation"
    with scenarios {
  play(() => {
    (head, (di, di_id)) = (signed_in("admin"), invited("di", :lab_head))
    (code, dismissal) = (invite(di, "Ed"), each(Dismissal.all))
    expect dismissal.apply(di, di_id) fails e and e.kind is :forbidden
    dismissal.undo(head, di_id)
    expect accept(code)
  })
}

// ## Drawn histories

data Head { client: TestClient, id: Text, dismissals: List<Dismissal> = [] }

// `sender` is a position among the lab heads.
data Link { name: Text, code: Text, sender: Int, is_live: Bool = true }

test "an invitation works just if it's the latest, and its sender has stayed a lab head" (seed: u64)
    with scenarios {
  set_time_limit(5m)
  play(() => {
    (owner, everyone) = (signed_in("admin"), ["di", "jo"].map(name => invited(name, :lab_head)))
    var heads = everyone.map(((client, id)) => Head { client, id })
    var rng = random.new(seed), links = List<Link>(), joined_count = 0
    for _ in 0..40 {
      (sender, dismissal) = (rng.below(2), Dismissal.all[rng.below(2)])
      edit head = heads[sender]
      name = "guest{joined_count + rng.below(3)}"
      match rng.below(8) {
        0 => {
          dismissal.apply(owner, head.id)
          head.dismissals.push(dismissal)
          for edit link in links {
            if link.sender == sender { link.is_live = false }
          }
        }
        1 | 2 => {
          for edit link in links {
            if link.name != "guest{joined_count}" { continue }
            expect accept(link.code) == link.is_live
            if replace(edit link.is_live, false) {
              joined_count += 1
              break
            }
          }
        }
        3..=6 if head.dismissals.is_empty() => {
          for edit link in links {
            if link.name == name { link.is_live = false }
          }

          links.push(Link { name, code: invite(head.client, name, Role.all[rng.below(2)]), sender })
        }
        else => {
          dismissal.undo(owner, head.id)
          if dismissal is :disabling and head.dismissals.has(:disabling) {
            head.client = signed_in(["di", "jo"][sender])
          }

          head.dismissals.retain(it => it != dismissal)
        }
      }

      expect invitees(owner).sorted() == links.filter(it => it.is_live).map(it => it.name).sorted()
    }

    for link in links { expect accept(link.code) == link.is_live }
  })
}

test "an invitation or an acceptance that races a dismissal comes first or not at all"
    with scenarios {
  play(() => {
    (head, (di, di_id)) = (signed_in("admin"), invited("di", :lab_head))
    racers = [
      (anonymous(), Server.reset.set_password(invite(di, "Ed"), "a-password")),
      (di, Server.people.invite("Flo", "flo@example.com", :lab_head)),
      (
        copy head,
        each(Server.people.set_disabled(di_id, true), Server.people.set_role(di_id, :member)),
      ),
    ]
    simulate(only: [], () => {
      worked = tasks.map_index(3, i => racers[i].0.post_call(racers[i].1).status() == 200)
      expect worked[2] and invitees(head) == []
      expect head.send(Server.people.list()).any(it => it.name == "Ed") == worked[0]
    })
  })
}
