// The lab's rigs, and who is qualified on which.
import icons { Icon }
import time
import ../../src/account
import ../../src/rigs { ListedRig }
import ./layout { Shell }
import ./qualification_table { QualificationTable }
import ./rig_forms { NewRigDialog }
import ./standing

// `day` is the one that the table is for, if that isn't today.
view RigsScreen(edit day: time.Date? = none) at "/rigs" in Shell {
  live all_rigs = await Server.rigs.list()
  live me = await Server.account.me()
  var is_adding = false

  <title>"Rigs"</title>
  <header>
    <h1>"Rigs"</h1>
    if @me.is_lab_head {
      <button class="primary" on.click={@is_adding = true}>
        <Icon name={icons.plus}/>"Add a rig"
      </button>
    }
  </header>
  if @all_rigs.is_empty() {
    <p class="empty">"The lab head hasn't added any rigs yet."</p>
  } else {
    <ul class="cards">
      for rig in @all_rigs { <RigCard rig={rig} today={@me.today}/> }
    </ul>
    <section>
      <header>
        <h2>"Who is qualified"</h2>
        <label class="beside">
          "On"
          <input type="date" value={@day else @me.today} on.change={@day = value}/>
        </label>
      </header>
      <QualificationTable rigs={@all_rigs} day={@day else @me.today}/>
    </section>
  }
  if @is_adding { <NewRigDialog on.close={@is_adding = false}/> }
}

view RigCard(rig: ListedRig, today: time.Date) {
  live headcount = standing.headcount(today, rig.standings)

  <li class="card stack rig-card">
    <div class="row">
      <h2><a href="/rigs/{rig.id}">{rig.details.name}</a></h2>
      if rig.details.is_retired {
        <span class="badge end">"Retired"</span>
      } else if rig.standings.all(it => it.founder_since is none) {
        <span class="badge warning end">"Needs a founder"</span>
      }
    </div>
    <p class="muted">{rig.details.description}</p>
    <p class="tally">
      "{rig.details.required_hours} h to qualify · {@headcount.qualified} qualified · {@headcount.in_training} in training"
    </p>
  </li>
}
