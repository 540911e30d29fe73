import test_tabs { css, wait }
import server/scenarios
import ./account { joined, signed_in }
import ./main { play }

test "the lab head adds a rig, and a member's open page shows it" with scenarios, test_tabs {
  play(() => {
    (office, bench) = (signed_in("admin").open_tab("/"), joined("ann").open_tab("/"))
    expect bench.is_visible("The lab head hasn't added any rigs yet.")
    expect not bench.is_visible("Add a rig")
    office.click("Add a rig")
    office.type("Name", "Force balance")
    office.type("Hours to qualify", "0")
    office.click("Add rig")
    expect office.is_visible("Enter a whole number from 1 to 5,000.")
    office.type("Hours to qualify", "10")
    office.click("Add rig")
    wait(5s)
    expect bench.texts(css(".cards h2")) == ["Force balance"]
  })
}

test "a member can't add a rig, and no two rigs have one name" with scenarios {
  play(() => {
    head = signed_in("admin")
    details = RigDetails { name: "Force balance", description: "", required_hours: 10 }
    expect joined("ann").send(Server.rigs.add(details)) fails e and e.kind is :forbidden
    _ = head.send(Server.rigs.add(details))
    expect head.send(Server.rigs.add(RigDetails { ..details, name: "force BALANCE" })) fails e
      and e.message == "There's already a rig with that name."
  })
}
