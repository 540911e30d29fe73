import test_tabs { wait }
import server/scenarios
import ./account
import ./lab { new_lab }
import ./main { play }

test "the lab's day follows the zone that its head chooses" with scenarios, test_tabs {
  play(() => {
    lab = new_lab()
    wait(21h)  // It's 1 on Tuesday morning in Ottawa, and still Monday in Vancouver.
    expect lab.bo.client.send(Server.account.me()).today.day == 2
    expect not lab.bo.client.open_tab("/account").is_visible("The lab's time zone")
    expect lab.bo.client.send(Server.calendar.set_zone(Edit.of(:eastern, :pacific))) fails e
      and e.kind is :forbidden

    tab = lab.head.open_tab("/account")
    tab.type("The lab's time zone", "pacific")
    tab.click("Save time zone")
    expect lab.bo.client.open_tab("/hand-in").value("Day worked") == "2027-03-01"
  })
}
