// Takes a question from volunteering to its decision in generated steps, beside a plain model. The
// rules only show that nothing bad is saved. This shows that each fair request is accepted, even at
// the last moment, and each other is refused, even if the server is late to act on a deadline.
import calls { Seen }
import server/backend { Tx }
import server/private_rows { Private }
import server/saved_state
import ../share/groups { Group }
import ../share/lottery
import ../share/terms { Terms }
import ./helpers/campus { library_terms, monday }
import ./parts
import ./parts { Part }
import ./proceedings
import ./question { Question }
import ./questions
import ./seats
import ./state { State }
import ./volunteering
import ./votes

table Person | group: Group {
  ann        | :student
  bo         | :student
  cy         | :student
  di         | :teacher
  ed         | :teacher
}

type Choice = Int where 0 <= it <= 2

// Time stops just short of the next deadline, or exactly on it. The server only acts at a tick.

type Step =
  | accept(Person)
  | decline(Person)
  | vote(Person, Choice)
  | near_deadline
  | deadline
  | tick

type Steps = List<Step> where it.size <= 40

const draw_at = monday + 24h
const decide_by = draw_at + 30h

test "a whole question agrees with a plain model" (seed: Text, steps: Steps) {
  compare(seed, steps)
}

// Starting here gives accepting late many more turns than the test above does.
test "a panel whose first invitations mostly ran out agrees with the model" (
  seed: Text,
  punctual: Person,
  steps: Steps,
) {
  compare(seed, [Step.accept(punctual), Step.deadline, Step.tick] + steps)
}

fn compare(seed: Str, steps: [Step]) {
  var db = posted(seed)
  for person in Person.all {
    (user, seen) = (backend.fake_user(person.name), Seen.of(the_terms()))
    expect saves(edit db, user.id, draw_at - 1ms, (draft, tx) => {
      volunteering.enter(user, edit draft, edit tx, "q", seen)
    })
  }

  var model = Model { line: Person.all.sorted_by(person => lottery.lot_of(seed, Int(person) + 1)) }
  for step in [Step.tick] + steps { take_step(edit db, edit model, step) }
}

fn take_step(edit db: State, edit model: Model, step: Step) {
  now = model.now
  match step {
    :accept(who) => expect model.accept(who) == saves(edit db, who.name, now, (draft, tx) => {
      seats.accept(backend.fake_user(who.name), edit draft, edit tx, "q")
    })
    :decline(who) => expect model.decline(who) == saves(edit db, who.name, now, (draft, tx) => {
      seats.decline(backend.fake_user(who.name), edit draft, edit tx, "q")
    })
    :vote(who, option) => expect model.vote(who, option)
      == saves(edit db, who.name, now, (draft, tx) => {
        votes.cast(backend.fake_user(who.name), edit draft, edit tx, "q", option, "Why not?")
      })
    :near_deadline => model.now = max(now, model.next_deadline() - 1ms)
    :deadline => model.now = max(now, model.next_deadline())
    :tick => {
      model.catch_up()
      if db.questions.get("q")?.next_deadline() is some(due) and due <= now {
        expect saves(edit db, "", now, (draft, tx) => proceedings.advance(edit draft, edit tx, "q"))
      }
    }
  }

  for person in Person.all {
    expect parts.in_question(backend.fake_user(person.name), db, "q").part == model.part_of(person)
  }

  counts =
    questions.get(none, db, "q").verdict.map(it => it.reasons.map(reasons => Int(reasons.size)))
  expect counts == model.published_counts()
}

// ## The server's side

// Students have two seats, teachers have one, and there are 12 hours to answer.
fn the_terms() -> Terms {
  Terms { ..library_terms("library", staff: 0), draw_at, decide_by }
}

fn posted(seed: Str) -> State {
  var db = State {}
  db.buildings.put("library", "Library")
  db.seeds.put("q", Private("q", Text(seed)))
  db.questions.put("q", Question {
    manager_id: "mo",
    posted_at: monday,
    terms: the_terms(),
    seal: lottery.seal_of(seed),
  })

  for person in Person.all {
    db.groups.put(person.name, person.group)
    db.building_users.put(("library", person.name), monday)
  }

  db
}

// Makes a change as the store would, and returns false if it's refused.
fn saves<E>(
  edit db: State,
  user_id: Str,
  now: Moment,
  change: fn(edit State, edit Tx) fails E,
) -> Bool {
  var draft = copy db, tx = saved_state.fake_tx(user_id, now)
  change(edit draft, edit tx) catch _ { return false }
  saved_state.run_rules(db, draft, edit tx)
  expect tx.broken_rule is none
  db = draft
  true
}

// ## The model

type Model {
  line: List<Person>,
  now: Moment = draw_at,
  asked: Map<Person, Part> = Map(),
  is_finished: Bool = false,
}

fn Model.may_act(self, who: Person) -> Bool {
  not @is_finished and @now < decide_by and match @asked.get(who) {
    some(:invited(deadline)) => @now < deadline
    some(:seated | :voted(_, _)) => true
    else => false
  }
}

// Accepting twice does no harm.
fn Model.accept(edit self, who: Person) -> Bool {
  if not @may_act(who) { return @accept_late(who) }
  if @asked.get(who) is some(:invited(_)) { @record(who, :seated) }
  true
}

// It's judged as if the server had kept up with the clock, and a refusal changes nothing.
fn Model.accept_late(edit self, who: Person) -> Bool {
  var punctual = copy self
  punctual.catch_up()
  if not punctual.may_accept_late(who) { return false }
  self = punctual
  @record(who, :seated)
  true
}

fn Model.may_accept_late(self, who: Person) -> Bool {
  taken =
    @asked.count((other, part) => other.group == who.group and part is not :declined | :lapsed)
  @asked.get(who) == :lapsed
    and not @is_finished
    and taken < if who.group is :student { 2 } else { 1 }
}

fn Model.decline(edit self, who: Person) -> Bool {
  if not @may_act(who) or @asked.get(who) is some(:voted(_, _)) { return false }
  @record(who, :declined)
  true
}

fn Model.vote(edit self, who: Person, option: Int) -> Bool {
  if not @may_act(who) or @asked.get(who) != :seated { return false }
  @record(who, :voted(option, "Why not?"))
  true
}

fn Model.record(edit self, who: Person, part: Part) {
  @asked[who] = part
  @catch_up()
}

// Each group's seats belong to its first people in line who haven't passed.
fn Model.catch_up(edit self) {
  for person in Person.all {
    if @asked.get(person) is some(:invited(deadline)) and deadline <= @now {
      @asked[person] = :lapsed
    }
  }

  for (group, seat_count) in [(Group.student, 2), (Group.teacher, 1)] {
    willing =
      @line.filter(it => it.group == group and @asked.get(it) is not some(:declined | :lapsed))
    for place, person in willing {
      if place < seat_count and @now < decide_by and not @asked.has(person) {
        @asked[person] = :invited(min(@now + 12h, decide_by))
      }
    }
  }

  @is_finished = @now >= decide_by or not @asked.any((_, part) => part is :invited(_) | :seated)
}

fn Model.next_deadline(self) -> Moment {
  @asked.values().map(part => if part is :invited(at) { at } else { decide_by }).min()
    else decide_by
}

fn Model.part_of(self, who: Person) -> Part {
  match (@asked.get(who), @is_finished) {
    (some(:seated), true) => :missed_vote
    (some(:lapsed), _) if @may_accept_late(who) => :may_accept_late
    (some(part), _) => part
    (none, true) => :not_drawn
    (none, false) => {
      reserves = @line.filter(it => it.group == who.group and not @asked.has(it))
      :waiting(reserves.find(who) else panic("everyone is in line"))
    }
  }
}

// The votes for each option, which are secret until the panel has finished.
fn Model.published_counts(self) -> List<Int>? {
  if not @is_finished { return none }
  List.filled_by(3, option => @asked.count((_, part) => part == :voted(option, "Why not?")))
}
