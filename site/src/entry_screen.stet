// One entry: what it says, what it amounts to, and what has happened to it.
import locale
import widgets/dialog
import ../../src/account
import ../../src/entries
import ../../src/reading { FullEntry, ShownEvent }
import ../../src/records { Step }
import ../../src/renamings
import ../../src/rigs
import ../../src/striking
import ./deciding { Cautions, SignOrReturn }
import ./durations
import ./layout { Shell }
import ./parts { PersonLink, VerdictBadge }
import ./renaming_list { RenamingList }
import ./strike_section { StrikeSection }
import ./why_void

view EntryScreen(id: Text) at "/entries/{id}" in Shell {
  live entry = await Server.reading.entry(id)
  live preview = await Server.striking.preview(id)
  live rig = await Server.rigs.of_entry(id)
  live renamed = await Server.renamings.of_entry(id)
  live me = await Server.account.me()
  live row = @entry.row
  live heading = "{@row.trainee.name}, {locale.date(@row.day)}"

  <title>{@heading}</title>
  <header>
    <hgroup>
      <h1 class.struck={@row.verdict is :struck}>{@heading}</h1>
      <p class="explanation"><VerdictBadge verdict={@row.verdict}/>" {explain(@entry)}"</p>
    </hgroup>
    <div class="row">
      if @entry.actions.has(:withdraw) { <WithdrawButton id={id}/> }
      if @entry.actions.has(:correct) {
        <a class="button" class.primary={@row.verdict is :returned} href="/entries/{id}/correct">
          "Correct"
        </a>
      }
      if @entry.actions.has(:correct) and @row.verdict is :waiting {
        <a class="button primary" href="/hand-in?rig={@row.rig.id}">"Hand in more"</a>
      }
      if @entry.actions.has(:sign) { <SignOrReturn row={@row}/> }
    </div>
  </header>
  if @row.verdict is :waiting { <Cautions entry={@entry}/> }
  <dl class="facts card">
    <div><dt>"Rig"</dt><dd><a href="/rigs/{@row.rig.id}">{@row.rig.name}</a></dd></div>
    <div><dt>"Time"</dt><dd>{durations.text(@row.minutes)}</dd></div>
    <div><dt>"Trainee"</dt><dd><PersonLink person={@row.trainee}/></dd></div>
    <div><dt>"Supervisor"</dt><dd><PersonLink person={@row.supervisor}/></dd></div>
  </dl>
  if not @renamed.is_empty() {
    <section>
      <hgroup>
        <h2>"Renamed since it was handed in"</h2>
        <p>"The rest of this page shows the names that people go by today."</p>
      </hgroup>
      <RenamingList renamings={@renamed}/>
    </section>
  }
  <History entry={@entry}/>
  <StrikeSection entry={@entry} preview={@preview} rig={@rig} today={@me.today}/>
}

fn explain(entry: FullEntry) -> Text {
  (row, supervisor) = (entry.row, entry.row.supervisor.name)
  match row.verdict {
    :counts => "{supervisor} signed it, and was qualified on the day worked."
    :void => "It's signed, but {why_void.of_entry(entry) else ""}"
    :waiting => "Only {supervisor} can sign it."
    :returned => "{supervisor} sent it back unsigned."
    :withdrawn => "{row.trainee.name} took it back."
    :corrected => "{row.trainee.name} handed in a corrected entry in its place."
    :struck => "The lab head struck it out, so it counts for nothing."
  }
}

view WithdrawButton(id: Text) {
  <button
    class="ghost"
    on.click={
      detail = "It stays in your logbook, but can't be signed."
      if await dialog.confirm(
        "Withdraw this entry?",
        detail: detail,
        accept: "Withdraw entry",
        is_destructive: true,
      ) {
        await Server.entries.withdraw(id)
      }
    }
  >
    "Withdraw"
  </button>
}

view History(entry: FullEntry) {
  <section>
    <h2>"History"</h2>
    if entry.history.is_empty() {
      <p class="muted">
        "What was written on this entry is between its trainee, its supervisor and the lab head."
      </p>
    }
    <ol class="timeline">
      for i, event in entry.history key i { <EventItem event={event}/> }
    </ol>
    if entry.corrects_id is some(earlier) {
      <p><a href="/entries/{earlier}">"See the entry that this one corrects"</a></p>
    }
    if entry.corrected_by_id is some(later) {
      <p><a href="/entries/{later}">"See the corrected entry"</a></p>
    }
  </section>
}

view EventItem(event: ShownEvent) {
  <li>
    <p class="deed">"{event.author.name} {step_text(event.step)}"</p>
    <small class="muted">{locale.date_time(event.at)}</small>
    if not event.remark.is_blank() { <blockquote>{event.remark}</blockquote> }
  </li>
}

table step_text(step: Step) -> Str {
  :handed_in  => "handed it in"
  :signed     => "signed it"
  :returned   => "returned it"
  :withdrawn  => "withdrew it"
  :corrected  => "replaced it"
  :struck     => "struck it out"
  :reinstated => "reinstated it"
}
