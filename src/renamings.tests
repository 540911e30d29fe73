import calls { Edit }
import tasks
import test_tabs { css }
import server/scenarios { anonymous, move_clock }
import ./account
import ./lab { Lab, colleague, new_lab }
import ./lab_accounts { id_of, invited }
import ./main { play }
import ./people
import ./records { UserName }
import ./rigs

fn swap_ann_and_cy(lab: Lab) {
  lab.rename(lab.ann, "Ann", "X")
  lab.rename(lab.cy, "Cy", "Ann")
  lab.rename(lab.ann, "X", "Cy")
}

test "an entry's page shows a bystander that its signer has been renamed"
    with scenarios, test_tabs {
  play(() => {
    (lab, di) = (new_lab(), colleague("Di"))
    id = lab.train(lab.bo, lab.ann, 2, 300, note: "Drag polar")
    swap_ann_and_cy(lab)

    tab = di.client.open_tab("/entries/{id}")
    expect tab.texts(css(".facts dd")) == ["Force balance", "5 h", "Bo", "Cy"]
    expect tab.texts(css(".deed")) == ["Lab head renamed Ann to X", "Lab head renamed X to Cy"]
    expect tab.texts(css(".renamings a")) == ["Cy", "Cy"]
    expect not tab.received_text().contains("Drag polar")

    tab.visit("/entries/{lab.train(lab.bo, lab.ann, 3, 60)}")
    expect not tab.is_visible("Renamed since it was handed in") and tab.count(css(".deed")) == 0
    expect anonymous().send(Server.renamings.of_entry(id)) fails e and e.kind is :signed_out
  })
}

fn lines_of(renamings: [ShownRenaming]) -> List<Text> {
  renamings.map(it => "{it.was} to {it.becomes}")
}

test "an unsigned entry shows both its people's renamings in order, only to those it concerns"
    with scenarios {
  play(() => {
    lab = new_lab()
    lab.rename(lab.bo, "Bo", "Beau")
    id = lab.hand_in(lab.bo, lab.ann, 2, 60)
    move_clock(each(0s, -1h))
    lab.rename(lab.ann, "Ann", "Anne")
    lab.rename(lab.bo, "Beau", "Bo")
    lab.rename(lab.ann, "Anne", "Annie")

    for concerned in [copy lab.bo.client, copy lab.ann.client, copy lab.head] {
      expect lines_of(concerned.send(Server.renamings.of_entry(id)))
        == ["Ann to Anne", "Beau to Bo", "Anne to Annie"]
    }

    expect lab.cy.client.send(Server.renamings.of_entry(id)) fails e and e.kind is :not_found
  })
}

test "any member reads every renaming, newest first, and a visitor reads none"
    with scenarios, test_tabs {
  play(() => {
    (lab, di) = (new_lab(), colleague("Di"))
    tab = di.client.open_tab("/")
    tab.click("Renamings")
    expect tab.is_visible("No renaming has been recorded.")
    swap_ann_and_cy(lab)
    move_clock(2h)
    (eve, _) = invited("eve", :lab_head)
    Lab { ..lab, head: eve }.rename(lab.bo, "Bo", "BO")

    tab.reload()
    expect tab.texts(css(".deed")) == [
      "eve renamed Bo to BO",
      "Lab head renamed X to Cy",
      "Lab head renamed Cy to Ann",
      "Lab head renamed Ann to X",
    ]
    expect tab.texts(css(".renamings small")) == [
      "Mar 1, 2027, 11:00 AM · Now called BO",
      "Mar 1, 2027, 9:00 AM · Now called Cy",
      "Mar 1, 2027, 9:00 AM · Now called Ann",
      "Mar 1, 2027, 9:00 AM · Now called Cy",
    ]
    expect di.client.send(Server.rigs.one(lab.rig_id)).corrections.size == 1  // Ann's founding
    expect anonymous().send(Server.renamings.list()) fails e and e.kind is :signed_out
  })
}

test "a second invitation and a freed name are recorded, and what changes no name isn't"
    with scenarios {
  play(() => {
    lab = new_lab()
    lab.head.send(Server.people.invite("Ed", "ed@example.com", :member))
    lab.head.send(Server.people.invite("Ed", "ed@example.com", :member))
    lab.rename(lab.bo, "Bo", "Bo")
    expect lab.rename(lab.bo, "Bo", "ann") fails e and e.kind is :invalid
    expect lab.bo.client.send(Server.renamings.list()).is_empty()

    lab.head.send(Server.people.invite("Edith", "ed@example.com", :member))
    expect lines_of(lab.bo.client.send(Server.renamings.list())) == ["Ed to Edith"]
    lab.head.send(Server.people.withdraw(id_of(lab.head, "ed")))
    lab.head.send(Server.people.invite("Edith", "edith@example.com", :member))
    expect lines_of(lab.bo.client.send(Server.renamings.list()))
      == ["Edith to Edith (never joined)", "Ed to Edith"]
  })
}

test "taking a freed name by a renaming records both people's changes" with scenarios {
  play(() => {
    lab = new_lab()
    lab.head.send(Server.people.invite("Ed", "ed@example.com", :member))
    lab.head.send(Server.people.withdraw(id_of(lab.head, "ed")))
    lab.rename(lab.bo, "Bo", "Ed")
    expect lines_of(lab.cy.client.send(Server.renamings.list()))
      == ["Bo to Ed", "Ed to Ed (never joined)"]
  })
}

test "of three renamings that are sent at once, just the one that's saved is recorded"
    with scenarios {
  play(() => {
    lab = new_lab()
    calls = [1, 2, 3].map(n => Server.people.rename(lab.bo.id, Edit.of("Bo", UserName("Bo {n}"))))
    simulate(only: [], () => {
      replies = tasks.map_index(3, i => lab.head.post_call(calls[i]))
      expect replies.map(reply => reply.status()).sorted() == [200, 400, 400]
      expect replies.count(reply => reply.contains("changed_elsewhere")) == 2
      name = lab.bo.client.send(Server.account.me()).name
      expect lines_of(lab.bo.client.send(Server.renamings.list())) == ["Bo to {name}"]
    })
  })
}
