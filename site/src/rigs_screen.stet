// The lab's rigs.
import icons { Icon }
import ../../src/account
import ../../src/rigs
import ./layout { Shell }
import ./rig_forms { NewRigDialog }

view RigsScreen() at "/rigs" in Shell {
  live all_rigs = await Server.rigs.list()
  live me = await Server.account.me()
  var is_adding = false

  <title>"Rigs"</title>
  <header>
    <h1>"Rigs"</h1>
    if @me.is_lab_head {
      <button class="primary" on.click={@is_adding = true}>
        <Icon name={icons.plus}/>"Add a rig"
      </button>
    }
  </header>
  if @all_rigs.is_empty() {
    <p class="empty">"The lab head hasn't added any rigs yet."</p>
  }
  <ul class="cards">
    for rig in @all_rigs {
      <li class="card stack">
        <h2><a href="/rigs/{rig.id}">{rig.details.name}</a></h2>
        <p class="muted">{rig.details.description}</p>
        <p>"{rig.details.required_hours} h to qualify"</p>
      </li>
    }
  </ul>
  if @is_adding { <NewRigDialog on.close={@is_adding = false}/> }
}
