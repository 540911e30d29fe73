// What a supervisor needs in order to decide on an entry, on its own screen or in their queue.
import icons { Icon }
import widgets/dialog
import widgets/toasts
import ../../src/entries
import ../../src/reading { FullEntry }
import ../../src/shown { EntryRow }
import ./durations
import ./why_void

// What's odd about an entry that's waiting.
pub view Cautions(entry: FullEntry) {
  row = entry.row

  if why_void.of_entry(entry) is some(why) {
    <p class="alert warning">
      "{why} As the log stands, these hours won't count even once they're signed."
    </p>
  }
  if not entry.same_day.is_empty() {
    <p class="alert">"{row.trainee.name} also has {same_day_text(entry)} on this rig that day."</p>
  }
}

fn same_day_text(entry: FullEntry) -> Text {
  var others = entry.same_day.map(it => "{durations.text(it.minutes)} under {it.supervisor.name}")
  if entry.unlisted_same_day > 0 {
    others.push(entry.unlisted_same_day.with_noun("more entry", "more entries"))
  }

  others.join(" and ")
}

pub view SignOrReturn(row: EntryRow) {
  live subject = "{row.trainee.name}'s {durations.text(row.minutes)}"
  var is_returning = false

  <button aria-label="Return {@subject}" on.click={@is_returning = true}>
    <Icon name={icons.undo_2}/>"Return"
  </button>
  <button class="primary" aria-label="Sign {@subject}" on.click={await sign(row.id, @subject)}>
    <Icon name={icons.signature}/>"Sign"
  </button>
  if @is_returning {
    <dialog.Dialog aria-label="Return this entry" on.close={@is_returning = false}>
      <form
        on.submit={
          await Server.entries.give_back(row.id, form)
          @is_returning = false
        }
      >
        <h2>"Return {@subject}"</h2>
        <div>
          <label>
            "What needs correcting?" <textarea name="reason" required autofocus></textarea>
          </label>
          <small class="muted">"Only {row.trainee.name} and the lab head can read this."</small>
        </div>
        <footer>
          <button type="button" on.click={@is_returning = false}>"Cancel"</button>
          <button class="primary">"Return entry"</button>
        </footer>
      </form>
    </dialog.Dialog>
  }
}

fn sign(id: Text, subject: Text) {
  await Server.entries.sign(id)
  toasts.show("You signed {subject}.", kind: :success)
}
