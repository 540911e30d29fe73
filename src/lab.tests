// A small lab for the scenes to work in, with one helper for each thing that people do there. A
// scene starts on Monday, March 1, 2027, so its entries are for days in February.
import calls { Edit, ExportCall, Seen }
import test_tabs { BrowserTab, css }
import time
import zone
import server/scenarios { TestClient }
import ./account
import ./entries { Hours }
import ./founders
import ./lab_accounts { invited, signed_in }
import ./people
import ./records { Lasting, Minutes, Reason, Remark, RequiredHours, RigName, Terms, UserName }
import ./rigs { RigDetails }
import ./standings { Standing }
import ./striking
import ./suspensions { SuspensionPreview }

pub data Colleague { id: Text, client: TestClient }

// It has one rig, the force balance, which takes ten hours. Ann founded it on February 1.
pub data Lab { rig_id: Text, head: TestClient, ann: Colleague, bo: Colleague, cy: Colleague }

pub fn february(day: Int) -> time.Date {
  time.Date.of(2027, 2, day) else panic("not a day in February")
}

pub fn march(day: Int) -> time.Date { time.Date.of(2027, 3, day) else panic("not a day in March") }

pub fn colleague(name: Str) -> Colleague {
  (client, id) = invited(name.lower_ascii(), shown_as: name)
  Colleague { id, client }
}

pub fn new_lab() -> Lab {
  head = signed_in("admin")
  details = RigDetails { name: "Force balance", description: "", required_hours: 10 }
  rig_id = head.send(Server.rigs.add(details))
  lab = Lab { rig_id, head, ann: colleague("Ann"), bo: colleague("Bo"), cy: colleague("Cy") }
  lab.set_founder(lab.ann, february(1))
  lab
}

// ## People and rigs

pub fn Colleague.name(self) -> UserName { UserName(@client.send(Server.account.me()).name) }

pub fn Lab.rename(self, person: Colleague, was: UserName, becomes: UserName) {
  saved = @head.send(Server.people.rename(person.id, Edit.of(was, becomes)))
  expect saved == becomes
}

// Returns the same people, at work on the new rig.
pub fn Lab.add_rig(self, name: RigName, required_hours: RequiredHours = 10) -> Lab {
  details = RigDetails { name, description: "", required_hours }
  Lab { ..self, rig_id: @head.send(Server.rigs.add(details)) }
}

pub fn Lab.set_founder(self, founder: Colleague, since: time.Date?) {
  plan = @head.send(Server.founders.preview(@rig_id, founder.id, since))
  @head.send(Server.founders.set(Seen.of(plan)))
}

pub fn Lab.edit_rig(self, make_edit: fn(edit RigDetails)) {
  was = @head.send(Server.rigs.one(@rig_id)).rig.details
  var details = copy was
  make_edit(edit details)
  _ = @head.send(Server.rigs.update(@rig_id, Edit.of(was, details)))
}

// ## Entries

pub fn Lab.hours(self, supervisor: Colleague, day: Int, minutes: Minutes) -> Hours {
  Hours { rig_id: @rig_id, day: february(day), minutes, supervisor_id: supervisor.id, note: "" }
}

// Returns the entry's id.
pub fn Lab.hand_in(
  self,
  trainee: Colleague,
  supervisor: Colleague,
  day: Int,
  minutes: Minutes,
  note: Remark = "",
) -> Text {
  trainee.client.send(Server.entries.hand_in(Hours { ..@hours(supervisor, day, minutes), note }))
}

// Hands in an entry, has it signed, and returns its id.
pub fn Lab.train(
  self,
  trainee: Colleague,
  supervisor: Colleague,
  day: Int,
  minutes: Minutes,
  note: Remark = "",
) -> Text {
  id = @hand_in(trainee, supervisor, day, minutes, note: note)
  supervisor.client.send(Server.entries.sign(id))
  id
}

// Previews a strike, and returns the call that would make it, for a scene to send as it likes.
pub fn Lab.call_to_strike(self, entry_id: Str, reason: Reason) -> ExportCall<()> {
  Server.striking.strike(Seen.of(@head.send(Server.striking.preview(entry_id))), reason)
}

pub fn Lab.strike(self, entry_id: Str, reason: Reason = "It was the wrong rig.") {
  @head.send(@call_to_strike(entry_id, reason))
}

pub fn Lab.reinstate(self, entry_id: Str, reason: Reason = "It was the right rig.") {
  plan = @head.send(Server.striking.preview(entry_id))
  @head.send(Server.striking.reinstate(Seen.of(plan), reason))
}

// The ids of two entries in `three_generations`.
pub data Landmarks { bos_first: Text, dis_waiting: Text }

// Ann trains Bo, who qualifies from February 4. They both train Cy, who qualifies from the 11th and
// begins to train Di. Each entry that mustn't count has a length of its own, to show up if it does.
pub fn Lab.three_generations(self, di: Colleague) -> Landmarks {
  bos_first = @train(@bo, @ann, 2, 360)
  _ = (@train(@bo, @ann, 3, 240), @train(@bo, @ann, 12, 360))
  _ = (@train(@cy, @bo, 3, 45), @train(@cy, @bo, 8, 420), @train(@cy, @ann, 10, 180))
  _ = @train(di, @cy, 15, 150)
  @strike(@train(di, @ann, 16, 25))
  Landmarks { bos_first, dis_waiting: @hand_in(di, @cy, 17, 70) }
}

// ## Suspensions

pub const fan_guard: Reason = "Left the fan guard off"

pub fn since(first: Int, lasting: Lasting) -> Terms {
  Terms { first_day: february(first), lasting }
}

pub fn between(first: Int, last: Int) -> Terms { since(first, :through(february(last))) }

// Previews a new suspension, or a change to the one with this id. No terms cancel it.
pub fn Lab.plan_ruling(
  self,
  person: Colleague,
  terms: Terms?,
  id: Text? = none,
) -> SuspensionPreview {
  @head.send(Server.suspensions.preview(@rig_id, id, person.id, terms))
}

// Returns the suspension's id.
pub fn Lab.save_ruling(self, plan: SuspensionPreview, reason: Reason = fan_guard) -> Text {
  @head.send(Server.suspensions.set(Seen.of(plan), reason))
}

// Returns the suspension's id.
pub fn Lab.suspend(self, person: Colleague, terms: Terms, reason: Reason = fan_guard) -> Text {
  @save_ruling(@plan_ruling(person, terms), reason: reason)
}

// No terms cancel it.
pub fn Lab.change_suspension(
  self,
  id: Text,
  person: Colleague,
  terms: Terms?,
  reason: Reason = fan_guard,
) {
  _ = @save_ruling(@plan_ruling(person, terms, id: id), reason: reason)
}

// ## Reading it back

pub fn Lab.standings(self) -> List<Standing> { @head.send(Server.rigs.one(@rig_id)).rig.standings }

// As in "Ann Feb 1, Bo Feb 3", for those who are qualified at all.
pub fn Lab.first_days(self) -> Text {
  @standings().filter_map(it => "{it.person.name} {day_text(try it.qualified_from)}").join(", ")
}

fn day_text(day: time.Date) -> Text {
  expect day.year == 2027
  zone.format("%b %-d", day.start_of_day())
}

pub fn Lab.count_corrections(self) -> Int { @head.send(Server.rigs.one(@rig_id)).corrections.size }

// Each row of a table on the page, with its cells joined by bars.
pub fn rows_of(tab: BrowserTab, table: Str) -> List<Text> {
  width = tab.count(css("{table} thead th"))
  cells = tab.texts(css("{table} tbody tr > *"))
  cells.chunks(width).map(row => row.join(" | "))
}
