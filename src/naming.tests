// Which names people and rigs can be given. The record of each change is in renamings.tests.
import calls { Edit }
import test_tabs { css }
import unicode
import server/scenarios { checkpoint, kill, start, wait }
import ./lab { Colleague, colleague, february, new_lab, rows_of }
import ./lab_accounts { id_of, invite, invited, signed_in }
import ./logbook
import ./main { play }
import ./people
import ./records { RigName, UserName }
import ./renamings

const taken = "Someone else has that name. Add an initial."
const rig_taken = "There's already a rig with that name."
const unseen = "That name shows nothing. Enter one that can be read."

const controlled =
  "That name has a control character, such as a tab or a line break. Type it again."

const reordered = "That name has a hidden character that reorders text. Type it again."

test "two people can't have one name" with scenarios {
  play(() => {
    (_, (_, bo_id), head) = (invited("ann"), invited("bo"), signed_in("admin"))
    expect head.send(Server.people.invite("Ann", "a2@example.com", :member)) fails e
      and e.message == taken
    expect head.send(Server.people.rename(bo_id, Edit.of("bo", "ANN"))) fails e
      and e.message == taken
  })
}

test "a name isn't made new by spaces or letters that don't show" with scenarios {
  play(() => {
    (head, _) = (signed_in("admin"), invited("marie", shown_as: "Marie Roy"))
    twin: UserName = each("Marie  Roy", "Marie\u{a0}Roy", "MarieRoy", "Ma\u{200b}rie Roy")
    expect head.send(Server.people.invite(twin, "twin@example.com", :member)) fails e
      and e.message == taken
    expect head.send(Server.people.invite("Marie\nRoy", "twin@example.com", :member)) fails e
      and e.message.starts_with("That name has a control character")
  })
}

test "nobody is renamed or invited as a second Ann, or as nothing" with scenarios {
  play(() => {
    lab = new_lab()
    (since, everyone) = (checkpoint(), lab.head.send(Server.people.list()))
    refusals: List<(UserName, Text)> = [
      ("Ann\u{fffc}", taken),
      ("Ann\u{2800}", taken),
      ("A\u{200a}nn", taken),
      ("A nn", taken),
      ("\u{202e}nnA", reordered),
      ("\u{3164}", unseen),
      ("\u{2800}", unseen),
      ("Di\u{7}", controlled),
    ]
    for (name, why) in refusals {
      expect lab.rename(lab.cy, "Cy", name) fails e and e.message == why
      expect lab.head.send(Server.people.invite(name, "twin@example.com", :member)) fails e
        and e.message == why
    }

    wait(1m)
    expect since.outgoing_calls("MAIL").is_empty()
    expect lab.head.send(Server.people.list()) == everyone
    expect lab.head.send(Server.renamings.list()).is_empty()
  })
}

test "two rigs can't have one name" with scenarios {
  play(() => {
    expect new_lab().add_rig(each("force BALANCE", "Force  balance")) fails e
      and e.message == rig_taken
  })
}

test "no rig is added as a second Balance, or as nothing" with scenarios {
  play(() => {
    lab = new_lab()
    lab.edit_rig(it => { it.name = "Balance" })
    refusals: List<(RigName, Text)> = [
      ("Balance\u{fffc}", rig_taken),
      ("Bal ance", rig_taken),
      ("\u{3164}", unseen),
    ]
    for (name, why) in refusals { expect lab.add_rig(name) fails e and e.message == why }
  })
}

test "names in any alphabet are saved as they're typed, and Ann may be ANN" with scenarios {
  play(() => {
    lab = new_lab()
    names: List<UserName> = [
      "Ann B.",
      "Anne",
      "Änn",
      "O’Neil",
      "Nguyễn Thị",
      "王伟",
      "ᐊᓂ",
      "محمد",
      "علی\u{200c}رضا",
    ]
    for i, name in names {
      lab.head.send(Server.people.invite(name, "p{i}@example.com", :member))
    }

    expect lab.head.send(Server.people.list())[4..].map(it => it.name) == names
    lab.rename(lab.ann, "Ann", "ANN")
  })
}

// ## Names that the program makes up

test "a founder whose invitation was withdrawn isn't taken for whoever gets their name"
    with scenarios, test_tabs {
  play(() => {
    lab = new_lab()
    lab.head.send(Server.people.invite("Di", "mistyped@example.com", :member))
    absent = Colleague { ..lab.ann, id: id_of(lab.head, "mistyped") }
    lab.set_founder(absent, february(2))
    waiting = lab.hand_in(lab.bo, absent, 3, 60)
    lab.head.send(Server.people.withdraw(absent.id))

    _ = lab.train(lab.bo, colleague("Di"), 4, 60)
    tab = lab.bo.client.open_tab("/rigs/{lab.rig_id}")
    expect rows_of(tab, ".operators")[1] == "Di (never joined) | Founder | Feb 2, 2027 | 0 h | "
    tab.visit("/entries/{waiting}")
    expect tab.texts(css(".explanation")) == ["Waiting Only Di (never joined) can sign it."]
  })
}

test "a name that's freed twice is marked and then numbered, and a long one is cut to make room"
    with scenarios {
  (name, stem): (Text, Text) = each(
    ("Di", "Di"),
    ("x".repeat(100), "x".repeat(75)),
    ("\u{e9}".repeat(100), "\u{e9}".repeat(37)),
  )
  play(() => {
    head = new_lab().head
    ids = ["first", "second"].map(mailbox => {
      _ = invite(head, name, mailbox: mailbox)
      id = id_of(head, mailbox)
      head.send(Server.people.withdraw(id))
      id
    })

    _ = invite(head, name, mailbox: "third")
    marked: List<Text> = ["{stem} (never joined)", "{stem} (never joined) 2"]
    expect ids.map(id => head.send(Server.logbook.of(id)).person.name) == marked
    expect head.send(Server.renamings.list())
        .reversed()
        .map(it => (it.person.id, it.was, it.becomes, it.author.name))
      == [(ids[0], name, marked[0], "Lab head"), (ids[1], name, marked[1], "Lab head")]
  })
}

test "even the longest name can be freed again and again" with scenarios {
  play(() => {
    (head, name) = (signed_in("admin"), UserName(each("x", "é").repeat(100)))
    for _ in 0..3 {
      head.send(Server.people.invite(name, "di@example.com", :member))
      expect head.send(Server.people.list())[1].name == name
      head.send(Server.people.withdraw(id_of(head, "di")))
    }
  })
}

test "a lab head who is added by a new setting has a name of their own" with scenarios {
  play(() => {
    head = signed_in("admin")
    for address in ["second@example.com", "third@example.com"] {
      kill()
      start(["ADMIN_EMAIL={address}"])
    }

    expect head.send(Server.people.list()).map(it => Text(it.name))
      == ["Lab head", "Lab head 2", "Lab head 3"]
  })
}

// ## Every character

// These come from Unicode's lists of properties, which naming.stet doesn't read.
fn chars_with(property: Str) -> List<Char> {
  ranges = unicode.property_ranges(property) else panic("not a property")
  var found = List<Char>()
  for range in ranges.chunks(2) {
    for code in range[0]..=range[1] { found.push(Char(code)) }
  }

  found
}

// No property marks these. Each is a blank by its Unicode name, or left no ink in Chromium.
const inkless = "\u{2800}\u{303f}\u{fb37}\u{fffc}\u{13441}\u{13442}\u{16fe4}\u{1d159}"

test "no blank or invisible character makes a name new, or makes a name at all" {
  properties = ["White_Space", "Default_Ignorable_Code_Point", "Cf", "Cc"]
  for hidden in properties.flat_map(it => chars_with(it)) + inkless.chars.list() {
    expect key("{hidden}") == "" and fault("{hidden}") is not none
    expect key("{hidden}A{hidden}\u{308}n{hidden}n{hidden}") == key("Änn")
  }
}

test "changing any letter's case doesn't make a name new" {
  for letter in chars_with("Cased") {
    name = "A{letter}n"
    expect key(unicode.upper(name)) == key(name) and key(unicode.lower(name)) == key(name)
  }
}

test "every visible letter, mark, number, punctuation mark and symbol makes a name new" {
  set_time_limit(2m)
  (hidden, ann) =
    (Set.of(chars_with("Default_Ignorable_Code_Point") + inkless.chars.list()), key("Ann"))
  for shown in chars_with(each("L", "M", "N", "P", "S")) {
    expect hidden.has(shown) or key("Ann{shown}") != ann
  }
}

test "a name can't have any control character, or any that reorders text" {
  for hidden in chars_with("Cc") { expect fault("D{hidden}i") == controlled }
  for hidden in chars_with("Bidi_Control") { expect fault("D{hidden}i") == reordered }
}
