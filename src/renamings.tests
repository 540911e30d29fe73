import calls { Edit }
import test_tabs { css }
import server/scenarios { anonymous, move_clock }
import ./entries { Hours }
import ./lab { Lab, colleague, new_lab }
import ./main { play }
import ./people

fn swap_ann_and_cy(lab: Lab) {
  _ = lab.head.send(Server.people.rename(lab.ann.id, Edit.of("Ann", "X")))
  _ = lab.head.send(Server.people.rename(lab.cy.id, Edit.of("Cy", "Ann")))
  _ = lab.head.send(Server.people.rename(lab.ann.id, Edit.of("X", "Cy")))
}

test "an entry's page shows a bystander that its signer has been renamed"
    with scenarios, test_tabs {
  play(() => {
    (lab, di) = (new_lab(), colleague("Di"))
    hours = Hours { ..lab.hours(lab.ann, 2, 300), note: "Drag polar" }
    id = lab.bo.client.send(Server.entries.hand_in(hours))
    lab.ann.client.send(Server.entries.sign(id))
    swap_ann_and_cy(lab)

    tab = di.client.open_tab("/entries/{id}")
    expect tab.texts(css(".facts dd")) == ["Force balance", "5 h", "Bo", "Cy"]
    expect tab.texts(css(".deed")) == ["Lab head renamed Ann to X", "Lab head renamed X to Cy"]
    expect tab.texts(css(".renamings a")) == ["Cy", "Cy"]
    expect not tab.received_text().contains("Drag polar")

    tab.visit("/entries/{lab.train(lab.bo, lab.ann, 3, 60)}")
    expect not tab.is_visible("Renamed since it was handed in") and tab.count(css(".deed")) == 0
    expect anonymous().send(Server.renamings.of_entry(id)) fails e and e.kind is :signed_out
  })
}

fn lines_of(renamings: [ShownRenaming]) -> List<Text> {
  renamings.map(it => "{it.was} to {it.becomes}")
}

test "an unsigned entry shows both its people's renamings in order, only to those it concerns"
    with scenarios {
  play(() => {
    lab = new_lab()
    _ = lab.head.send(Server.people.rename(lab.bo.id, Edit.of("Bo", "Beau")))
    id = lab.hand_in(lab.bo, lab.ann, 2, 60)
    move_clock(each(0s, -1h))
    _ = lab.head.send(Server.people.rename(lab.ann.id, Edit.of("Ann", "Anne")))
    _ = lab.head.send(Server.people.rename(lab.bo.id, Edit.of("Beau", "Bo")))
    _ = lab.head.send(Server.people.rename(lab.ann.id, Edit.of("Anne", "Annie")))

    for concerned in [copy lab.bo.client, copy lab.ann.client, copy lab.head] {
      expect lines_of(concerned.send(Server.renamings.of_entry(id)))
        == ["Ann to Anne", "Beau to Bo", "Anne to Annie"]
    }

    expect lab.cy.client.send(Server.renamings.of_entry(id)) fails e and e.kind is :not_found
  })
}
