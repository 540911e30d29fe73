// Scenes on data from before senders were recorded, when spacing still told names apart. That
// release saved test/earlier_lab in a scene, so its links are in date on a scene's clock. It has:
// - the lab from `new_lab`, and Di, a second lab head
// - the members "Jo Ann", "JoAnn" and just U+3164, who sign in as jo, joann and blank
// - the rigs "PIV 2", "PIV2" and "Hot\twire"
// - invitations for Ed, as a lab head, and for "B o", at flo@example.com
import test_tabs
import server/scenarios
import ./account { signed_in }
import ./invitations { accept, Dismissal, invite, invitees }
import ./lab { rows_of }
import ./main { play_on }
import ./people { id_of }

const state_0: [u8] = embed "../test/earlier_lab/state.0"
const state_1: [u8] = embed "../test/earlier_lab/state.1"
const state_end: [u8] = embed "../test/earlier_lab/state.end"
const state_repeats: [u8] = embed "../test/earlier_lab/state.repeats"
const eds_code = "619c6a4d702a1baa6c17e6c7ba7549bn"

fn play_earlier(scene: fn()) {
  files: [(Str, [u8])] = [
    ("data/state.0", state_0),
    ("data/state.1", state_1),
    ("data/state.end", state_end),
    ("data/state.repeats", state_repeats),
  ]

  play_on(files, () => {
    // Every scene sends the same idempotency keys, and the saved ones last for a day.
    scenarios.wait(26h)
    scene()
  })
}

test "an invitation with no known sender outlasts anyone who can't have sent it"
    with scenarios, test_tabs {
  play_earlier(() => {
    head = signed_in("admin")
    if each(false, true) { each(Dismissal.all).apply(head, id_of(head, "cy")) }
    if each(false, true) { Dismissal.demoting.apply(head, id_of(head, "ed")) }
    rows = rows_of(head.open_tab("/people"), "table")
    expect rows.has("B o | flo@example.com | Member | Invited | Not known | ")
    expect accept(eds_code)
  })
}

test "it's withdrawn when any lab head is disabled or demoted, unless it's been sent again"
    with scenarios {
  play_earlier(() => {
    (head, is_sent_again) = (signed_in("admin"), each(false, true))
    code = if is_sent_again { invite(head, "Ed") } else { Text(eds_code) }
    each(Dismissal.all).apply(head, id_of(head, "di"))
    expect invitees(head).join(", ") == if is_sent_again { "Ed" } else { "" }
    expect accept(code) == is_sent_again
  })
}
