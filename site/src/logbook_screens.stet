// A person's own logbook, which is the first screen, and anyone else's.
import icons { Icon }
import locale
import time
import ../../src/account
import ../../src/logbook { Logbook, Progress }
import ../../src/shown { EntryRow }
import ./consequences { CorrectionList }
import ./durations
import ./entry_table { EntryTable }
import ./layout { Shell }
import ./standing { StageBadge }

view MyLogbookScreen() at "/" in Shell {
  live me = await Server.account.me()
  live book = await Server.logbook.mine()

  <title>"My logbook"</title>
  <header>
    <hgroup>
      <h1>"My logbook"</h1>
      <p>
        "Hours count once they're signed by someone who was qualified on the day that you worked."
      </p>
    </hgroup>
    <a class="button primary" href="/hand-in"><Icon name={icons.plus}/>"Hand in hours"</a>
  </header>
  for entry in @book.entries if entry.verdict is :returned { <ReturnedNotice entry={entry}/> }
  if @book.rigs.is_empty() {
    <p class="empty">
      if @me.is_lab_head {
        <span>
          "To begin, "
          <a href="/people">"invite your colleagues"</a>
          " and "
          <a href="/rigs">"add the lab's rigs"</a>"."
        </span>
      } else {
        "The lab head hasn't added any rigs yet."
      }
    </p>
  }
  <Contents book={@book} today={@me.today}/>
}

view ReturnedNotice(entry: EntryRow) {
  live hours = "{durations.text(entry.minutes)} on {locale.date(entry.day)}"

  <p class="alert warning returned">
    "{entry.supervisor.name} returned your {@hours}. "
    <a href="/entries/{entry.id}">"See why, and correct it"</a>
  </p>
}

view PersonScreen(id: Text) at "/people/{id}" in Shell {
  live me = await Server.account.me()
  live book = await Server.logbook.of(id)

  <title>{@book.person.name}</title>
  <header>
    <hgroup><h1>{@book.person.name}</h1><p>"Training record"</p></hgroup>
  </header>
  if @book.rigs.is_empty() {
    <p class="empty">"{@book.person.name} hasn't begun on any rig."</p>
  }
  <Contents book={@book} today={@me.today}/>
}

view Contents(book: Logbook, today: time.Date) {
  <ul class="cards">
    for progress in book.rigs.sorted_by(it => urgency(today, it)) key progress.rig.id {
      <ProgressCard progress={progress} today={today}/>
    }
  </ul>
  <section>
    <h2>"Entries"</h2>
    <EntryTable entries={book.entries} scope={:one_person}/>
  </section>
  if not book.corrections.is_empty() {
    <section>
      <h2>"Changes by the lab head"</h2>
      <CorrectionList corrections={book.corrections}/>
    </section>
  }
}

fn has_begun(progress: Progress) -> Bool {
  it = progress.standing
  it.qualified_from is not none
    or it.founder_since is not none
    or it.counted_minutes + it.void_minutes + progress.waiting_minutes > 0
}

// Suspensions come first, then training that's under way, and rigs that haven't been begun come
// last.
fn urgency(today: time.Date, progress: Progress) -> (Bool, Bool, Bool) {
  it = progress.standing
  (not standing.is_suspended(today, it), not has_begun(progress), it.qualified_from is not none)
}

view ProgressCard(progress: Progress, today: time.Date) {
  live it = progress.standing
  live stage = standing.stage_on(today, @it)
  live to_go = standing.minutes_to_go(@it, progress.required_hours)

  <li class="card stack progress-card {@stage.name}">
    <div class="row">
      <h2><a href="/rigs/{progress.rig.id}">{progress.rig.name}</a></h2>
      if progress.is_retired { <span class="badge">"Retired"</span> }
      if has_begun(progress) or @stage is :suspended {
        <span class="end"><StageBadge stage={@stage}/></span>
      }
    </div>
    <p class="figure">{standing.summary(today, @it, progress.required_hours)}</p>
    <Gauge progress={progress}/>
    <ul class="details">
      for i, outlook in standing.outlooks(today, @it) key i { <li class="danger">{outlook}</li> }
      if @to_go > 0 {
        <li>
          "{durations.text(@to_go)} to go{if @stage is :suspended { " in training" } else { "" }}"
        </li>
      }
      if progress.waiting_minutes > 0 {
        <li>"{durations.text(progress.waiting_minutes)} waiting for a signature"</li>
      }
      if @it.void_minutes > 0 {
        <li class="danger">
          "{durations.text(@it.void_minutes)} signed by someone who wasn't qualified that day"
        </li>
      }
      if not @it.teachers.is_empty() { <li>"Trained by {standing.teachers_text(@it)}"</li> }
      if not progress.trainees.is_empty() {
        <li>"Has trained {progress.trainees.map(person => person.name).join(", ")}"</li>
      }
    </ul>
  </li>
}

// The solid part has counted, and the hatched part is waiting. The card's words say the same.
view Gauge(progress: Progress) {
  live required = progress.required_hours * 60
  live done = @required - standing.minutes_to_go(progress.standing, progress.required_hours)
  live waiting = min(progress.waiting_minutes, @required - @done)

  <div class="gauge" aria-hidden="true">
    <div class="done" style.width="{100 * @done / @required}%"></div>
    <div class="pending" style.width="{100 * @waiting / @required}%"></div>
  </div>
}
