import calls { Edit }
import server/scenarios { checkpoint, wait }
import ./lab { new_lab }
import ./main { play }
import ./people
import ./records { RigName, UserName }
import ./renamings
import ./rigs { RigDetails }

const taken = "Someone else has that name. Add an initial."
const rig_taken = "There's already a rig with that name."
const unseen = "That name shows nothing. Enter one that can be read."

const controlled =
  "That name has a control character, such as a tab or a line break. Type it again."

const reordered = "That name has a hidden character that reorders text. Type it again."

test "nobody is renamed or invited as a second Ann, or as nothing" with scenarios {
  play(() => {
    lab = new_lab()
    (since, everyone) = (checkpoint(), lab.head.send(Server.people.list()))
    refusals: List<(UserName, Text)> = [
      ("Ann\u{fffc}", taken),
      ("Ann\u{2800}", taken),
      ("A\u{200a}nn", taken),
      ("A nn", taken),
      ("\u{202e}nnA", reordered),
      ("\u{3164}", unseen),
      ("\u{2800}", unseen),
      ("Di\u{7}", controlled),
    ]
    for (name, why) in refusals {
      expect lab.head.send(Server.people.rename(lab.cy.id, Edit.of("Cy", name))) fails e
        and e.message == why
      expect lab.head.send(Server.people.invite(name, "twin@example.com", :member)) fails e
        and e.message == why
    }

    wait(1m)
    expect since.outgoing_calls("MAIL").is_empty()
    expect lab.head.send(Server.people.list()) == everyone
    expect lab.head.send(Server.renamings.list()).is_empty()
  })
}

test "no rig is added as a second Balance, or as nothing" with scenarios {
  play(() => {
    lab = new_lab()
    lab.edit_rig(it => { it.name = "Balance" })
    refusals: List<(RigName, Text)> = [
      ("Balance\u{fffc}", rig_taken),
      ("Bal ance", rig_taken),
      ("\u{3164}", unseen),
    ]
    for (name, why) in refusals {
      details = RigDetails { name, description: "", required_hours: 10 }
      expect lab.head.send(Server.rigs.add(details)) fails e and e.message == why
    }
  })
}

test "names in any alphabet are saved as they're typed, and Ann may be ANN" with scenarios {
  play(() => {
    lab = new_lab()
    names: List<UserName> = [
      "Ann B.",
      "Anne",
      "Änn",
      "O’Neil",
      "Nguyễn Thị",
      "王伟",
      "ᐊᓂ",
      "محمد",
      "علی\u{200c}رضا",
    ]
    for i, name in names {
      lab.head.send(Server.people.invite(name, "p{i}@example.com", :member))
    }

    expect lab.head.send(Server.people.list())[4..].map(it => it.name) == names
    expect lab.head.send(Server.people.rename(lab.ann.id, Edit.of("Ann", "ANN"))) == "ANN"
  })
}
