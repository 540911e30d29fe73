import calls { Edit }
import test_tabs { css }
import server/scenarios
import ./lab { Lab, colleague, new_lab }
import ./main { play }
import ./people

fn swap_ann_and_cy(lab: Lab) {
  _ = lab.head.send(Server.people.rename(lab.ann.id, Edit.of("Ann", "X")))
  _ = lab.head.send(Server.people.rename(lab.cy.id, Edit.of("Cy", "Ann")))
  _ = lab.head.send(Server.people.rename(lab.ann.id, Edit.of("X", "Cy")))
}

test "an entry's page shows a bystander that its signer has been renamed"
    with scenarios, test_tabs {
  play(() => {
    (lab, di) = (new_lab(), colleague("Di"))
    id = lab.train(lab.bo, lab.ann, 2, 300)
    swap_ann_and_cy(lab)

    tab = di.client.open_tab("/entries/{id}")
    expect tab.texts(css(".facts dd")) == ["Force balance", "5 h", "Bo", "Cy"]
    expect tab.texts(css(".deed")) == ["Lab head renamed Ann to X", "Lab head renamed X to Cy"]
  })
}
