// The example in README.md, step by step.
import test_tabs { BrowserTab, css, open_tab }
import server/scenarios { checkpoint }
import ./lab_accounts { mailed_code, sign_in_by_form }
import ./main { play }

fn accept_by_form(tab: BrowserTab, name: Str, code: Str) {
  tab.visit("/reset#{code}")
  tab.type("Password", "a-long-password")
  tab.click("Set password")
  tab.click("Sign in with it")
  sign_in_by_form(tab, name, "a-long-password")
}

test "README's example goes from an empty lab to a qualified trainee and a strike's preview"
    with scenarios, test_tabs {
  set_time_limit(2m)
  play(() => {
    (tab, since) = (open_tab("/"), checkpoint())
    sign_in_by_form(tab, "admin", "a-password")
    tab.click("People")
    for name in ["Ann", "Bo"] {
      tab.click("Invite someone")
      tab.type("Their name", name)
      tab.type("Their email", "{name.lower_ascii()}@example.com")
      tab.click("Invite")
    }

    tab.click("Rigs")
    tab.click("Add a rig")
    tab.type("Name", "Force balance")
    tab.type("Hours to qualify", "10")
    tab.click("Add rig")
    tab.click("Founders")
    tab.type("Person", "Ann")
    tab.type("Qualified from", "2026-02-01")
    tab.click("Name founder")

    accept_by_form(tab, "bo", mailed_code("bo", since))
    tab.click("Hand in hours")
    tab.type("Rig", "Force balance")
    tab.type("Day worked", "2026-02-02")
    tab.type("Time on the rig", "10")
    tab.type("Supervisor", "Ann")
    tab.click("Hand in")

    accept_by_form(tab, "ann", mailed_code("ann", since))
    tab.click(css("nav a[href='/to-sign']"))
    tab.click("Sign Bo's 10 h")
    tab.click("Rigs")
    tab.click(css(".rig-card a"))
    expect tab.count(css(".stream[aria-label='Ann trained Bo for 10 h']")) == 1
    expect tab.texts(css(".person.qualified text")) == ["Bo", "Qualified since Feb 3, 2026"]

    tab.click("Sign out")
    sign_in_by_form(tab, "admin", "a-password")
    tab.click("Rigs")
    tab.click(css(".rig-card a"))
    tab.click("Log")
    tab.click("Feb 2, 2026")
    expect tab.is_visible("If this entry were struck") and tab.is_visible("Strike entry")
    expect tab.texts(css(".headline")) == ["This would undo 1 qualification."]
    expect tab.texts(css(".person.undone text")) == ["Bo", "No longer qualified"]
  })
}
