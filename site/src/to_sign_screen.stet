// The entries that wait for this person's signature.
import avatar { Avatar }
import icons { Icon }
import locale
import ../../src/reading { FullEntry }
import ./deciding { Cautions, SignOrReturn }
import ./durations
import ./layout { Shell }

view ToSignScreen() at "/to-sign" in Shell {
  live waiting = await Server.reading.to_sign()

  <title>"To sign"</title>
  <header>
    <hgroup>
      <h1>"To sign"</h1>
      <p>"Your signature says that you supervised these hours. It can't be taken back."</p>
    </hgroup>
  </header>
  if @waiting.is_empty() {
    <p class="empty"><Icon name={icons.check_check}/>"Nothing is waiting for your signature."</p>
  }
  <ul class="queue">
    for entry in @waiting key entry.row.id { <WaitingCard entry={entry}/> }
  </ul>
}

view WaitingCard(entry: FullEntry) {
  live row = entry.row

  <li class="card stack" tabindex="-1">
    <div class="row">
      <Avatar name={@row.trainee.name}/>
      <hgroup>
        <h2>
          <a href="/entries/{@row.id}">"{@row.trainee.name}, {durations.text(@row.minutes)}"</a>
        </h2>
        <p class="muted">"{@row.rig.name} · {locale.date(@row.day, style: :full)}"</p>
      </hgroup>
      <div class="row end"><SignOrReturn row={@row}/></div>
    </div>
    if entry.history.first() is some(handing_in) and not handing_in.remark.is_blank() {
      <blockquote>{handing_in.remark}</blockquote>
    }
    <Cautions entry={entry}/>
  </li>
}
