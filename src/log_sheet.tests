import test_tabs
import server/scenarios { anonymous }
import ./lab { new_lab }
import ./main { play }

test "the spreadsheet has the entries that its reader may see, by day" with scenarios, test_tabs {
  play(() => {
    lab = new_lab()
    _ = (
      lab.train(lab.bo, lab.ann, 9, 90),
      lab.train(lab.cy, lab.bo, 3, 45),
      lab.hand_in(lab.bo, lab.ann, 5, 10),
    )
    tab = lab.cy.client.open_tab("/rigs/{lab.rig_id}?show=log")
    address = tab.attribute("Download as a spreadsheet", "href") else panic("it's a link")
    expect lab.cy.client.get(address).body.lines()[1..] == [
      "Force balance,2027-02-03,Cy,Bo,45,Doesn't count",
      "Force balance,2027-02-09,Bo,Ann,90,Counts",
    ]
    expect lab.head.get(address).contains("2027-02-05,Bo,Ann,10,Waiting")
    expect anonymous().get(address).status() == 401
  })
}
