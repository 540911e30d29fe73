// One rig: who operates it, and its log.
import icons { Icon }
import locale
import time
import widgets/tabs
import ../../src/account
import ../../src/rigs { ListedRig }
import ./consequences { CorrectionList }
import ./durations
import ./entry_table { EntryTable }
import ./founder_dialog { FounderDialog }
import ./layout { Shell }
import ./lineage { Lineage }
import ./operator_table { OperatorTable }
import ./rig_forms { EditRigDialog }
import ./standing
import ./suspension_dialog { NewSuspensionDialog }
import ./suspension_list { SuspensionList }

table Part    | label: Str {
  operators   | "Operators"
  log         | "Log"
  suspensions | "Suspensions"
  corrections | "Corrections"
}

view RigScreen(id: Text, edit show: Part = :operators) at "/rigs/{id}" in Shell {
  live me = await Server.account.me()
  live page = await Server.rigs.one(id)
  live rig = @page.rig
  var is_editing = false
  var is_founding = false
  var is_suspending = false

  <title>{@rig.details.name}</title>
  <header>
    <hgroup>
      <h1>{@rig.details.name}</h1>
      <p>{@rig.details.description}</p>
    </hgroup>
    <div class="row">
      if @me.is_lab_head {
        <button class="ghost" on.click={@is_editing = true}>
          <Icon name={icons.pencil}/>"Edit"
        </button>
        <button on.click={@is_founding = true}><Icon name={icons.flag}/>"Founders"</button>
        <button on.click={@is_suspending = true}><Icon name={icons.ban}/>"Suspend"</button>
      }
      if @rig.details.is_retired {
        <span class="badge retired">
          if @rig.retired_on is some(day) { "Retired on {locale.date(day)}" } else { "Retired" }
        </span>
      } else {
        <a class="button primary" href="/hand-in?rig={id}">
          <Icon name={icons.plus}/>"Hand in hours"
        </a>
      }
    </div>
  </header>
  if @rig.standings.all(it => it.founder_since is none) {
    <p class="alert warning">
      "No hours on this rig can count until the lab head names a founding operator."
    </p>
  }
  <RigFigures rig={@rig} today={@me.today}/>
  if @rig.standings.any(it => lineage.is_drawn(@me.today, it)) {
    <section>
      <hgroup>
        <h2>"Who trained whom"</h2>
        <p>
          "A line shows the hours that counted toward a qualification. Point at someone to trace their line, or zoom in."
        </p>
      </hgroup>
      <Lineage rig={@rig} today={@me.today}/>
    </section>
  }
  <tabs.Tabs
    id="parts"
    aria-label="About this rig"
    items={Part.all}
    selected={@show}
    on.select={@show = value}
  >
    view label(part) { {part.label} }
  </tabs.Tabs>
  <tabs.Panel id="parts" class="stack">
    match @show {
      :operators => <OperatorTable standings={@rig.standings} today={@me.today}/>
      :log => {
        <EntryTable entries={@page.entries} scope={:one_rig}/>
        <p><a href="/logs/{id}" rel="external" download>"Download as a spreadsheet"</a></p>
      }
      :suspensions => <SuspensionList page={@page} today={@me.today} may_change={@me.is_lab_head}/>
      :corrections if @page.corrections.is_empty() => <p class="empty">
        "Strikes, suspensions and changes to the founding operators will be listed here."
      </p>
      :corrections => <CorrectionList corrections={@page.corrections}/>
    }
  </tabs.Panel>
  if @is_editing {
    <EditRigDialog rig={@rig} on.close={@is_editing = false}/>
  }
  if @is_founding {
    <FounderDialog rig={@rig} today={@me.today} on.close={@is_founding = false}/>
  }
  if @is_suspending {
    <NewSuspensionDialog rig_id={id} today={@me.today} on.close={@is_suspending = false}/>
  }
}

view RigFigures(rig: ListedRig, today: time.Date) {
  live headcount = standing.headcount(today, rig.standings)
  live void_minutes = rig.standings.sum(it => it.void_minutes)

  <dl class="stats">
    <div><dt>"To qualify"</dt><dd>"{rig.details.required_hours} h"</dd></div>
    <div><dt>"Qualified today"</dt><dd>"{@headcount.qualified}"</dd></div>
    <div><dt>"In training"</dt><dd>"{@headcount.in_training}"</dd></div>
    <div>
      <dt>"Hours that count"</dt>
      <dd>{durations.text(rig.standings.sum(it => it.counted_minutes))}</dd>
      if @void_minutes > 0 {
        <dd class="danger">"{durations.text(@void_minutes)} signed, but not counted"</dd>
      }
    </div>
  </dl>
}
