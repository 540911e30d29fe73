// What rests on an entry, and the lab head's form for striking it or reinstating it.
import calls
import time
import widgets/toasts
import ../../src/reading { FullEntry }
import ../../src/rigs { ListedRig }
import ../../src/striking { StrikePreview }
import ./impact_view { ImpactView }
import ./lineage { Lineage }

pub view StrikeSection(entry: FullEntry, preview: StrikePreview, rig: ListedRig, today: time.Date) {
  live is_struck = preview.verdict is :struck
  live may_decide = entry.actions.has(:strike) or entry.actions.has(:reinstate)

  if @may_decide or preview.verdict is :counts {
    <section>
      <h2>
        if @is_struck { "If this entry were reinstated" } else { "If this entry were struck" }
      </h2>
      <ImpactView impact={preview.impact}/>
      if not @is_struck and not preview.impact.shifts.is_empty() {
        <Lineage
          rig={rig}
          today={today}
          shifts={preview.impact.shifts}
          lost={preview.impact.flipped + [entry.row]}
        />
      }
      if @may_decide { <Decision preview={preview}/> }
    </section>
  }
}

// A reason is typed for one decision, so each round gets a new form, with nothing in it.
view Decision(preview: StrikePreview) {
  // The round that this screen opened on, or that its own last decision began.
  var own_round = preview.round

  if preview.round > @own_round {
    <p class="alert warning" role="alert">
      if preview.verdict is :struck {
        "This entry has been struck while you had it open. To reinstate it, give a new reason."
      } else {
        "This entry has been reinstated while you had it open. To strike it, give a new reason."
      }
    </p>
  }
  <DecisionForm key={preview.round} preview={preview} on.begin_round={@own_round = value}/>
}

view DecisionForm(preview: StrikePreview, on.begin_round: Int) {
  live decision = calls.deciding_on(preview)
  live is_struck = preview.verdict is :struck

  <form
    class="card narrow-card"
    on.submit={
      next_round = preview.round + 1
      if @is_struck {
        await Server.striking.reinstate(@decision.seen, form)
        toasts.show("The entry is reinstated.", kind: :success)
      } else {
        await Server.striking.strike(@decision.seen, form)
        toasts.show("The entry is struck. You can reinstate it here.", kind: :success)
      }
      await on.begin_round(next_round)
    }
  >
    <div>
      <label>"Reason" <textarea name="reason" required></textarea></label>
      <small class="muted">"Only the trainee, the supervisor and lab heads can read it."</small>
    </div>
    <footer>
      if @is_struck {
        <button class="primary">"Reinstate entry"</button>
      } else {
        <button class="danger">"Strike entry"</button>
      }
    </footer>
  </form>
}
