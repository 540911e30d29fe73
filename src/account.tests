import test_tabs { css, open_tab, wait }
import server/scenarios { anonymous, checkpoint }
import ./lab { new_lab }
import ./lab_accounts { invited, sign_in_by_form }
import ./main { play }
import ./people

test "signing in takes the right password, which its owner can change" with scenarios, test_tabs {
  play(() => {
    (_, tab) = (invited("ann"), open_tab("/"))
    sign_in_by_form(tab, "ann", "a-wrong-one")
    expect tab.is_visible("Those details don't match an account.")
    sign_in_by_form(tab, "ann", "a-password")
    tab.visit("/account")
    tab.type("Current password", "a-password")
    tab.type("New password", "another-password")
    tab.click("Change password")
    expect tab.is_visible("Your password has been changed.")
  })
}

test "a visitor is told to ask for an invitation, and a call to join is refused"
    with scenarios, test_tabs {
  play(() => {
    (lab, tab) = (new_lab(), open_tab("/"))
    expect tab.is_visible("New to the lab? Ask the lab head for an invitation.")
    expect tab.texts(css("button")) == ["Sign in"]

    (since, everyone) = (checkpoint(), lab.head.send(Server.people.list()))
    for code in [none, some(""), some("123456")] {
      expect anonymous()
          .send(Server.account.join("Di", "di@example.com", "a-password", code)) fails e
        and e.kind is :forbidden
        and e.message == "You need an invitation to join."
    }

    wait(1m)
    expect since.outgoing_calls("MAIL").is_empty()
    expect lab.head.send(Server.people.list()) == everyone
    expect anonymous().send(Server.account.sign_in("di@example.com", "a-password")) fails _
  })
}

test "a form is hidden when its session ends, and has its typing again after a sign-in"
    with scenarios, test_tabs {
  play(() => {
    lab = new_lab()
    tab = lab.bo.client.open_tab("/hand-in")
    tab.type("What you did", "Drag polar")
    lab.head.send(Server.people.set_disabled(lab.bo.id, true))
    wait(5s)
    expect tab.is_visible("Your session has ended.") and not tab.is_visible("What you did")

    lab.head.send(Server.people.set_disabled(lab.bo.id, false))
    sign_in_by_form(tab, "bo", "a-password")
    expect tab.is_visible("What you did") and not tab.is_visible("Your session has ended.")
    expect tab.value("What you did") == "Drag polar"
  })
}
