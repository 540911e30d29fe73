// The real server against a paper logbook that's written from NOTES.md, and calls none of the
// server's code. It covers what the proofs stop short of: who each call is made as, the replies
// that have no claim, and what's still there after a restart.
import calls { Edit, Seen }
import csv
import server/scenarios { kill, move_clock, start }
import ./account
import ./entries { Hours }
import ./founders
import ./impact { Impact }
import ./lab { Colleague, february, new_lab }
import ./logbook
import ./main { play }
import ./people
import ./reading
import ./records { Lasting, Minutes, Reason, Remark, Span, Status, Terms, UserName }
import ./renamings { ShownRenaming }
import ./rigs { RigDetails }
import ./standings { Standing }
import ./striking
import ./suspensions

// There's little of each thing, so that generated actions often depend on each other.
type Someone = ann | bo | cy | head
type Day = Int where 1 <= it <= 6

type Bench = balance | probe
type Requirement = Int where it == 5 or it == 10

table Name  | text: Str {
  ann       | "Ann"
  loud_ann  | "ANN"
  split_ann | "A nn"
  blank     | "\u{2800}"
  cy        | "Cy"
  spare     | "X"
}

table Length | minutes: Minutes {
  short      | 299
  half       | 300
  whole      | 600
  long       | 840
}

data Run { bench: Bench, trainee: Someone, supervisor: Someone, day: Day, length: Length }
type Sentence = days(more: Extra) | hours(Requirement) | open
type Extra = Int where 0 <= it <= 2
data Ban { first: Day, sentence: Sentence }
type Deed = sign | give_back | withdraw | correct(Bench, Length, Day) | strike | reinstate

// A deed is done by whoever it's meant for, unless someone else is named.
type Action =
  | hand_in(Run)
  | train(Run)
  | act(deed: Deed, entry: u8, instead: Someone?)
  | found(Bench, Someone, Day?)
  | suspend(Bench, Someone, Ban)
  | amend(note: u8, ban: Ban?)
  | retire_or_restore(Bench, Day)
  | set_requirement(Bench, Requirement)
  | rename(Someone, Name)
  | restart

type Actions = List<Action> where it.size <= 24

// ## The paper logbook

data Slip {
  id: Text,
  run: Run,
  steps: List<(Text, Someone)>,
  status: Status = :waiting,
  is_struck: Bool = false,
  renamings_before: Int,
  reasons: Map<Text, Text> = Map(),  // the latest for each step
}

// `ban` is none once it's cancelled, and `rulings` counts those that were listed.
data Note { id: Text, bench: Bench, person: Someone, ban: Ban?, rulings: Int = 0 }

data Paper {
  notes: List<Note> = [],
  slips: List<Slip> = [],
  founders: Map<(Bench, Someone), Int> = Map(),
  retired: Map<Bench, Int> = Map(),  // with the day
  required_hours: List<Int> = [10, 5],
  correction_counts: List<Int> = [1, 0],
  names: List<Text> = ["Ann", "Bo", "Cy", "Lab head"],
  renamings: List<(Someone, Text, Text)> = [],
}

// Nothing happens after this day.
const horizon = 9

// A clerk goes through the calendar a day at a time, and notes who is qualified on each.
fn Paper.qualified_days(self, bench: Bench, person: Someone) -> List<Int> {
  var days = List<Int>(), counted = List<Run>()
  for day in 1..=horizon {
    qualified = Someone.all.filter(it => {
      theirs = counted.filter(run => run.trainee == it)
      is_ready = (@founders.get((bench, it)) else 99) <= day
        or theirs.sum(run => run.length.minutes) >= @required_hours[Int(bench)] * 60
      is_ready and not @bans(bench, it).any(ban => ban.holds_on(day, theirs))
    })

    if qualified.has(person) { days.push(day) }
    for slip in @slips {
      run = slip.run
      stands =
        run.bench == bench and run.day == day and slip.status == :signed and not slip.is_struck
      if stands and qualified.has(run.supervisor) { counted.push(run) }
    }
  }

  days
}

fn Paper.bans(self, bench: Bench, person: Someone) -> List<Ban> {
  @notes.filter(it => it.bench == bench and it.person == person).filter_map(it => it.ban)
}

fn Ban.holds_on(self, day: Int, counted: [Run]) -> Bool {
  @first <= day and match @sentence {
    :days(more) => day <= @first + more
    :hours(hours) =>
      counted.filter(it => @first < it.day < day).sum(it => it.length.minutes) < hours * 60
    :open => true
  }
}

fn Paper.first_day(self, bench: Bench, person: Someone) -> Int? {
  @qualified_days(bench, person).first()
}

fn Paper.spans(self, bench: Bench, person: Someone) -> List<Span> {
  days = @qualified_days(bench, person)
  days.filter(day => not days.has(day - 1)).map(first => {
    last = days.first_where(day => day >= first and day < horizon and not days.has(day + 1))
    Span { first: february(first), last: last.map(day => february(day)) }
  })
}

fn Paper.counted_runs(self, bench: Bench, trainee: Someone) -> List<Run> {
  theirs = @slips.filter(it => it.run.bench == bench and it.run.trainee == trainee)
  theirs.filter(it => @verdict(it) == "counts").map(it => it.run)
}

fn Paper.add_slip(edit self, id: Str, run: Run) {
  @slips.push(Slip {
    id,
    run,
    steps: [("handed_in", run.trainee)],
    renamings_before: @renamings.size,
  })
}

fn Paper.verdict(self, slip: Slip) -> Text {
  if slip.is_struck { return "struck" }
  if slip.status != :signed { return slip.status.name }
  days = @qualified_days(slip.run.bench, slip.run.supervisor)
  if days.has(slip.run.day) { "counts" } else { "void" }
}

fn Paper.minutes(self, bench: Bench, trainee: Someone, verdict: Str) -> Int {
  theirs = @slips.filter(it => it.run.bench == bench and it.run.trainee == trainee)
  theirs.filter(it => @verdict(it) == verdict).sum(it => it.run.length.minutes)
}

// What the spreadsheet says of a slip, from Status on. Every signature is on March 1.
fn Paper.audit(self, slip: Slip, reader: Someone) -> List<Text> {
  (status, why) = match @verdict(slip) {
    "counts" => ("Counts", "")
    "void" => ("Doesn't count", @excuse(slip.run, reader))
    "waiting" => ("Waiting", "")
    "returned" => ("Returned", slip.reasons["returned"])
    "withdrawn" => ("Withdrawn", "")
    "corrected" => ("Replaced", "")
    else => ("Struck", if slip.concerns(reader) { slip.reasons["struck"] } else { "" })
  }

  if not slip.concerns(reader) { return [status, "", "", why] }
  [status, if slip.status == :signed { "2027-03-01" } else { "" }, slip.run.note(), why]
}

fn Paper.excuse(self, run: Run, reader: Someone) -> Text {
  (name, counted) = (copy @names[Int(run.supervisor)], @counted_runs(run.bench, run.supervisor))
  var reasons = List<Text>()
  for at, it in @notes {
    is_theirs = it.bench == run.bench and it.person == run.supervisor
    if is_theirs and it.ban is some(ban) and ban.holds_on(run.day, counted) {
      reasons.push("Ruling 0 on {at}")
    }
  }

  if reasons.is_empty() { return "{name} wasn't qualified" }
  if reader != run.supervisor and reader != :head { return "{name} was suspended" }
  "{name} was suspended: {reasons.join("; ")}"
}

fn Run.note(self) -> Text { "A {@length.name} run on day {@day}" }

fn Paper.is_in_order(self) -> Bool {
  standing =
    @slips.filter(it => it.status is :waiting | :signed and not it.is_struck).map(it => it.run)
  standing.all(run => {
    that_day = standing.filter(it => it.trainee == run.trainee and it.day == run.day)
    run.trainee != run.supervisor and that_day.sum(it => it.length.minutes) <= 24 * 60
  })
}

fn Slip.concerns(self, person: Someone) -> Bool {
  person == @run.trainee or person == @run.supervisor or person == :head
}

fn Slip.is_for(self, deed: Deed) -> Someone {
  match deed {
    :sign | :give_back => @run.supervisor
    :withdraw | :correct(_, _, _) => @run.trainee
    :strike | :reinstate => :head
  }
}

fn Slip.is_open_to(self, deed: Deed) -> Bool {
  match deed {
    :sign | :give_back => @status == :waiting and not @is_struck
    :withdraw | :correct(_, _, _) => @status is :waiting | :returned and not @is_struck
    :strike => @status is :waiting | :returned | :signed and not @is_struck
    :reinstate => @is_struck
  }
}

fn Slip.note(edit self, deed: Deed, person: Someone, reason: Str) {
  match deed {
    :sign => @status = :signed
    :give_back => @status = :returned
    :withdraw => @status = :withdrawn
    :correct(_, _, _) => @status = :corrected
    :strike | :reinstate => @is_struck = deed is :strike
  }

  step = if @is_struck {
    "struck"
  } else if deed is :reinstate {
    "reinstated"
  } else {
    @status.name
  }

  @steps.push((step, person))
  @reasons[step] = reason
}

// ## Doing each action to both

data Trial { people: List<Colleague>, rig_ids: List<Text>, paper: Paper }

fn new_trial() -> Trial {
  lab = new_lab()
  head = Colleague { id: lab.head.send(Server.account.me()).id, client: lab.head }
  probe_id = lab.add_rig("Probe", required_hours: 5).rig_id
  var paper = Paper {}
  paper.founders[(:balance, :ann)] = 1
  Trial { people: [lab.ann, lab.bo, lab.cy, head], rig_ids: [lab.rig_id, probe_id], paper }
}

fn Trial.of(self, person: Someone) -> read Colleague { @people[Int(person)] }

fn Trial.hours(self, run: Run) -> Hours {
  Hours {
    rig_id: @rig_ids[Int(run.bench)],
    day: february(run.day),
    minutes: run.length.minutes,
    supervisor_id: @of(run.supervisor).id,
    note: Remark(run.note()),
  }
}

// Any other failure, such as a 500 from a broken rule, fails the test.
fn attempt<T>(call: fn() -> T fails calls.CallError) -> T? {
  call() catch refusal {
    expect refusal.kind is :invalid | :forbidden | :not_found
    return none
  }
}

fn Trial.hand_in(edit self, run: Run) -> Bool {
  id = attempt(() => @of(run.trainee).client.send(Server.entries.hand_in(@hours(run))))
  var next = copy @paper
  next.add_slip(id else "", run)
  expect (id is not none) == (next.is_in_order() and not next.retired.has(run.bench))
  if id is not none { @paper = next }
  id is not none
}

fn Trial.act(edit self, deed: Deed, at: Int, instead: Someone?) {
  slip = copy @paper.slips[at]
  person = instead else slip.is_for(deed)
  client = copy @of(person).client
  var next = copy @paper, is_allowed = person == slip.is_for(deed) and slip.is_open_to(deed)
  reason = Reason("Step {slip.steps.size} of {at}")
  next.slips[at].note(deed, person, reason)

  outcome = attempt(() => match deed {
    :sign => client.send(Server.entries.sign(slip.id))
    :give_back => client.send(Server.entries.give_back(slip.id, reason))
    :withdraw => client.send(Server.entries.withdraw(slip.id))
    :correct(bench, length, day) => {
      run = Run { ..slip.run, bench, length, day }
      if next.retired.get(bench) is some(retired_on) {
        if bench != slip.run.bench or (day > slip.run.day and day > retired_on) {
          is_allowed = false
        }
      }

      next.add_slip("", run)
      next.slips[@paper.slips.size].id = client.send(Server.entries.correct(slip.id, @hours(run)))
    }
    :strike | :reinstate => {
      if slip.status == :signed { next.correction_counts[Int(slip.run.bench)] += 1 }
      plan = @of(:head).client.send(Server.striking.preview(slip.id))
      if is_allowed { @expect_impact(plan.impact, slip.run.bench, next) }
      client.send(
        if deed is :strike {
          Server.striking.strike(Seen.of(plan), reason)
        } else {
          Server.striking.reinstate(Seen.of(plan), reason)
        }
      )
    }
  })

  expect (outcome is not none) == (is_allowed and next.is_in_order())
  if outcome is not none { @paper = next }
}

fn Trial.found(edit self, bench: Bench, person: Someone, since: Day?) {
  var next = copy @paper
  _ = next.founders.swap_remove((bench, person))
  if since is some(day) { next.founders[(bench, person)] = day }
  if since != @paper.founders.get((bench, person)) { next.correction_counts[Int(bench)] += 1 }

  head = copy @of(:head).client
  plan = head.send(
    Server.founders.preview(@rig_ids[Int(bench)], @of(person).id, since.map(day => february(day)))
  )
  @expect_impact(plan.impact, bench, next)
  head.send(Server.founders.set(Seen.of(plan)))
  @paper = next
}

// With no id yet, the note is a new one.
fn Trial.rule(edit self, at: Int, ban: Ban?) {
  note = copy @paper.notes[at]
  var next = copy @paper
  next.notes[at].ban = ban
  if ban != note.ban {
    next.correction_counts[Int(note.bench)] += 1
    next.notes[at].rulings += 1
  }

  (head, id) = (copy @of(:head).client, if note.id == "" { none } else { some(note.id) })
  call = Server.suspensions.preview(
    @rig_ids[Int(note.bench)],
    id,
    @of(note.person).id,
    ban.map(terms_of),
  )
  answer = attempt(() => head.send(call))
  expect (answer is none) == (id is not none and note.ban is none)
  plan = answer else return
  @expect_impact(plan.impact, note.bench, next)
  reason = Reason("Ruling {note.rulings} on {at}")
  next.notes[at].id = head.send(Server.suspensions.set(Seen.of(plan), reason))
  @paper = next
}

fn terms_of(ban: Ban) -> Terms {
  lasting: Lasting = match ban.sentence {
    :days(more) => :through(february(ban.first + more))
    :hours(hours) => :refresher(hours)
    :open => :further_notice
  }

  Terms { first_day: february(ban.first), lasting }
}

fn Trial.edit_rig(self, bench: Bench, make_edit: fn(edit RigDetails)) -> Bool {
  (head, id) = (copy @of(:head).client, copy @rig_ids[Int(bench)])
  was = head.send(Server.rigs.one(id)).rig.details
  var details = copy was
  make_edit(edit details)
  attempt(() => head.send(Server.rigs.update(id, Edit.of(was, details)))) is not none
}

// The server's clock is put back to `day` for this, so that entries fall on both sides of it.
fn Trial.retire_or_restore(edit self, bench: Bench, day: Day) {
  days_ago = 24h * (29 - day)
  move_clock(0s - days_ago)
  expect @edit_rig(bench, it => { it.is_retired = not it.is_retired })
  move_clock(days_ago)
  if @paper.retired.swap_remove(bench) is none { @paper.retired[bench] = day }
}

fn Trial.set_requirement(edit self, bench: Bench, hours: Requirement) {
  is_fixed = @paper.slips.any(it => it.run.bench == bench and it.status == :signed)
  is_accepted = @edit_rig(bench, it => { it.required_hours = hours })
  expect is_accepted == (not is_fixed or hours == @paper.required_hours[Int(bench)])
  if is_accepted { @paper.required_hours[Int(bench)] = hours }
}

fn as_read(name: Str) -> Text { name.lower_ascii().replace(" ", "").replace("\u{2800}", "") }

fn Trial.rename(edit self, person: Someone, name: Str) {
  was = copy @paper.names[Int(person)]
  call = Server.people.rename(@of(person).id, Edit.of(UserName(was), UserName(name)))
  is_accepted = attempt(() => @of(:head).client.send(call)) is not none
  is_free = Someone.all.all(it => it == person or as_read(@paper.names[Int(it)]) != as_read(name))
  expect is_accepted == (is_free and as_read(name) != "")
  if is_accepted and name != was {
    @paper.names[Int(person)] = name
    @paper.renamings.push((person, was, name))
  }
}

// ## Comparing the two

fn Trial.expect_impact(self, impact: Impact, bench: Bench, next: Paper) {
  days = Someone.all.map(it => (copy @of(it).id, @paper.spans(bench, it), next.spans(bench, it)))
  shifts = impact.shifts.map(it => (copy it.person.id, copy it.was, copy it.becomes))
  expect shifts.sorted_by(it => it.0[..])
    == days.filter(it => it.1 != it.2).sorted_by(it => it.0[..])

  flipped = @paper.slips.filter(it => next.slips.has(it) and next.verdict(it) != @paper.verdict(it))
  expect impact.flipped.map(it => copy it.id).sorted() == flipped.map(it => copy it.id).sorted()
}

fn Trial.expect_renamings(self, shown: [ShownRenaming], written: [(Someone, Text, Text)]) {
  expect shown.map(it => (copy it.person.id, copy it.was, copy it.becomes))
    == written.map(it => (copy @of(it.0).id, copy it.1, copy it.2))
}

// Their teachers, and the days that they were suspended.
fn Trial.expect_standing(self, shown: Standing?, bench: Bench, person: Someone) {
  counted = @paper.counted_runs(bench, person)
  lessons = counted.filter(it => it.day < (@paper.first_day(bench, person) else 99))
  for teacher in Someone.all {
    expect (shown?.teachers.first_where(it => it.person.id == @of(teacher).id)?.minutes else 0)
      == lessons.filter(it => it.supervisor == teacher).sum(it => it.length.minutes)
  }

  notes = @paper.notes.filter(it => it.bench == bench and it.person == person)
  expect (shown?.suspensions.size else 0) == notes.count(it => it.ban is not none)
  for note in notes {
    ban = note.ban else continue
    it = shown?.suspensions.first_where(one => one.id == note.id) else panic("it isn't listed")
    expect it.terms == terms_of(ban)
    expect it.minutes == counted.filter(run => run.day > ban.first).sum(run => run.length.minutes)
    for day in 1..=horizon {
      date = february(day)
      expect (it.days.first <= date <= (it.days.last else date)) == ban.holds_on(day, counted)
    }
  }
}

fn Trial.expect_sheet(self, reader: Someone, bench: Bench, visible: [Slip]) {
  rows = csv.rows(@of(reader).client.get("/logs/{@rig_ids[Int(bench)]}").body, ',')[1..]
  slips = visible.filter(it => it.run.bench == bench).sorted_by(it => it.run.day)
  expect rows.size == slips.size
  for at, slip in slips {
    (row, run) = (copy rows[at], slip.run)
    (trainee, supervisor) = (@paper.names[Int(run.trainee)], @paper.names[Int(run.supervisor)])
    expect row[1..5].join(",") == "{february(run.day)},{trainee},{supervisor},{run.length.minutes}"
    expect [row[5], row[6].cut(' ').0, row[7], row[8]] == @paper.audit(slip, reader)
  }
}

fn Trial.expect_same_to(self, reader: Someone) {
  (client, paper) = (copy @of(reader).client, copy @paper)
  visible = paper.slips.filter(it => it.status == :signed or it.concerns(reader))
  for person in Someone.all {
    book = client.send(Server.logbook.of(@of(person).id))
    expect book.entries.map(row => (copy row.id, Text(row.verdict.name))).sorted()
      == visible
        .filter(it => it.run.trainee == person)
        .map(it => (copy it.id, paper.verdict(it)))
        .sorted()

    for bench in Bench.all {
      shown = book.rigs.first_where(it => it.rig.id == @rig_ids[Int(bench)])
      expect shown?.standing.qualified_from
        == paper.first_day(bench, person).map(day => february(day))
      expect (shown?.standing.counted_minutes else 0) == paper.minutes(bench, person, "counts")
      expect (shown?.standing.void_minutes else 0) == paper.minutes(bench, person, "void")
      @expect_standing(shown?.standing, bench, person)
      sees_waiting = reader == person or reader == :head
      expect (shown?.waiting_minutes else 0)
        == if sees_waiting { paper.minutes(bench, person, "waiting") } else { 0 }
    }
  }

  for slip in paper.slips {
    full = attempt(() => client.send(Server.reading.entry(slip.id)))
    if full is some(it) { expect it.row.verdict.label == paper.audit(slip, reader)[0] }
    history = full?.history
    expect (history is not none) == visible.has(slip)
    steps = slip.steps.filter(_ => slip.concerns(reader)).map(it => (copy it.0, copy @of(it.1).id))
    expect (history else []).map(it => (Text(it.step.name), copy it.author.id)) == steps

    renamed = attempt(() => client.send(Server.renamings.of_entry(slip.id)))
    expect (renamed is not none) == visible.has(slip)
    if renamed is some(shown) {
      since = paper.renamings[slip.renamings_before..]
      @expect_renamings(
        shown,
        since.filter(it => it.0 == slip.run.trainee or it.0 == slip.run.supervisor),
      )
    }
  }

  @expect_renamings(client.send(Server.renamings.list()), paper.renamings.reversed())
  for bench in Bench.all {
    page = client.send(Server.rigs.one(@rig_ids[Int(bench)]))
    expect page.rig.retired_on == paper.retired.get(bench).map(day => february(day))
    expect page.corrections.size == paper.correction_counts[Int(bench)]
    readable =
      paper.notes.filter(it => it.bench == bench and (reader == it.person or reader == :head))
    expect page.corrections.count(it => it.change is :ruling(ruling) and ruling.reason is not none)
      == readable.sum(it => it.rulings)
    @expect_sheet(reader, bench, visible)
  }

  queue = paper.slips.filter(it => it.run.supervisor == reader and it.is_open_to(:sign))
  expect client.send(Server.reading.to_sign()).map(it => copy it.row.id)
    == queue.map(it => copy it.id)
  expect client.send(Server.reading.count_to_sign()) == queue.size
}

// Three generations to begin with, so that a lab head's correction has somewhere to reach, and a
// suspension whose refresher rests on them all.
const opening: List<Action> = [
  :train(Run { bench: :balance, trainee: :bo, supervisor: :ann, day: 1, length: :whole }),
  :train(Run { bench: :balance, trainee: :cy, supervisor: :bo, day: 3, length: :whole }),
  :train(Run { bench: :balance, trainee: :head, supervisor: :cy, day: 4, length: :half }),
  :hand_in(Run { bench: :balance, trainee: :bo, supervisor: :ann, day: 2, length: :long }),
  :suspend(:balance, :head, Ban { first: 3, sentence: :hours(5) }),
]

test "the server agrees with a paper logbook" (actions: Actions) with scenarios {
  set_time_limit(5m)
  play(() => {
    var trial = new_trial()
    for action in opening + actions {
      count = trial.paper.slips.size
      match action {
        :hand_in(run) => _ = trial.hand_in(run)
        :train(run) => if trial.hand_in(run) { trial.act(:sign, count, none) }
        :act(deed, entry, instead) => trial.act(deed, Int(entry) % count, instead)
        :found(bench, person, since) => trial.found(bench, person, since)
        :suspend(bench, person, ban) => {
          trial.paper.notes.push(Note { id: "", bench, person, ban: none })
          trial.rule(trial.paper.notes.size - 1, ban)
        }
        :amend(note, ban) => trial.rule(Int(note) % trial.paper.notes.size, ban)
        :retire_or_restore(bench, day) => trial.retire_or_restore(bench, day)
        :set_requirement(bench, hours) => trial.set_requirement(bench, hours)
        :rename(person, name) => trial.rename(person, name.text)
        :restart => {
          kill()
          start([])
        }
      }
    }

    for reader in Someone.all { trial.expect_same_to(reader) }
  })
}
