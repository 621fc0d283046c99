// What a facilities manager does with a question: post it, and edit or withdraw it before the draw.
import calls { Edit }
import codec
import server/backend { After, Now, Tx, User }
import server/private_rows { Private }
import ../share/lottery
import ../share/terms { max_options, min_options, Reason, Terms }
import ./access
import ./buildings
import ./buildings { Building }
import ./likeness
import ./notices
import ./question { Question }
import ./state { State }

// From posting to the end of voting. Without a limit, a question could be put off for good.
const longest_wait = 24h * 366

// Returns the question's id. A transaction can't make a random seed, so that's done first.
export mutation post(user: User, terms: Terms) -> After<Posting, Text> {
  // The seed can't be guessed or steered, as it could if it came from the clock or the terms.
  claim if succeeds {
    last Random.bytes(32) returned bytes and result.value.seed == codec.hex(bytes)
  }

  access.check_manager(user)
  After(Posting { terms, seed: codec.hex(Random.bytes(32)) })
}

data Posting { terms: Terms, seed: Text }

Posting is backend.Change {
  fn save(self, user: User, edit db: State, edit tx: Tx) -> Text {
    // Here the seed is still in the open. It goes in its private row, and neither the reply nor the
    // question gets any of it but its seal.
    claim if succeeds {
      last Tx.new_id returned id
        and result == id
        and db.seeds.row(id) == Private(id, @seed)
        and db.questions.row(id) == Question {
          manager_id: tx.user_id,
          posted_at: tx.now,
          terms: @terms,
          seal: lottery.seal_of(@seed),
          on_roll: (old db).headcount(@terms.building_id),
        }
    }

    access.check_manager(user)
    check_terms(db, @terms, posted_at: tx.now, now: tx.now)
    check_topic(db, @terms)
    (id, on_roll) = (tx.new_id(), db.headcount(@terms.building_id))
    db.seeds.insert(id, Private(id, @seed))
    db.questions.insert(id, Question {
      manager_id: tx.user_id,
      posted_at: tx.now,
      terms: @terms,
      seal: lottery.seal_of(@seed),
      on_roll,
    })

    notices.call_for_volunteers(db, edit tx, id, @terms.building_id)
    id
  }
}

// The form awaits this, so that only a manager is shown it.
export query buildings_to_choose(user: User, db: State) -> List<Building> {
  access.check_manager(user)
  buildings.by_name(db)
}

// `is_locked` says that only its dates can change.
pub data Editable { terms: Terms, is_locked: Bool }

export query to_edit(user: User, db: State, now: Now, id: Text) -> Editable {
  saved = open_question(db, user, id, now)
  Editable { terms: saved.terms, is_locked: saved.tickets_issued > 0 }
}

export mutation update(
  user: User,
  edit db: State,
  edit tx: Tx,
  id: Text,
  change: Edit<Terms>,
) -> Terms {
  var saved = open_question(db, user, id, tx.now)
  typed = change.over(saved.terms)
  check_edit(db, saved, typed, tx.now)
  if typed.building_id != saved.terms.building_id {
    notices.call_for_volunteers(db, edit tx, id, typed.building_id)
  }

  if typed.draw_at > saved.terms.draw_at or typed.decide_by > saved.terms.decide_by {
    notices.queue(edit tx, :postponed, id, notices.volunteer_ids(db, id))
  }

  saved.terms = typed
  saved.on_roll = db.headcount(typed.building_id)
  db.questions.put(id, saved)
  typed
}

export mutation withdraw(user: User, edit db: State, edit tx: Tx, id: Text, reason: Reason) {
  var saved = open_question(db, user, id, tx.now)
  saved.stage = :withdrawn(tx.now, reason)
  db.questions.put(id, saved)
  notices.queue(edit tx, :ended, id, notices.volunteer_ids(db, id))
}

fn open_question(db: State, user: User, id: Str, now: Moment) -> Question {
  saved = access.own_question(db, user, id)
  if saved.stage is :withdrawn(_, _) { fail calls.invalid("This question has been withdrawn.") }
  if not saved.is_open(now) {
    fail calls.invalid("The panel has been drawn, so the question is out of your hands.")
  }

  saved
}

fn check_edit(db: State, saved: Question, typed: Terms, now: Moment) {
  if saved.tickets_issued == 0 {
    check_terms(db, typed, saved.posted_at, now)
    if likeness.topic(typed) != likeness.topic(saved.terms) { check_topic(db, typed) }
  } else if typed.only_postpones(saved.terms) {
    // The rest is locked, so the manager couldn't mend a fault that a later release finds in it.
    check_dates(typed, saved.posted_at, now)
  } else {
    fail calls.invalid(
      "People have volunteered for this question, so you can only move its dates later."
    )
  }
}

fn check_terms(db: State, terms: Terms, posted_at: Moment, now: Moment) {
  if not db.buildings.has(terms.building_id) {
    fail calls.invalid("Choose a building from the list.", field: "building_id")
  }

  check_options(terms)
  if terms.seats.total() == 0 {
    fail calls.invalid("A panel needs at least one seat.", field: "seats.students")
  }

  check_dates(terms, posted_at, now)
}

// A second panel on the same question would be a redraw.
fn check_topic(db: State, terms: Terms) {
  topic = likeness.topic(terms)
  under_way = db.questions.all_by(it => it.current).values()
  if under_way.any(other => likeness.topic(other.terms) == topic) {
    fail calls.invalid(
      "A question with this title is already under way for that building.",
      field: "title",
    )
  }
}

fn check_options(terms: Terms) {
  if not (min_options <= terms.options.size <= max_options) {
    fail calls.invalid("Give the panel {min_options} to {max_options} options.")
  }

  var titles = Set<Text>()
  for i, option in terms.options {
    if not titles.add(likeness.key(option.title)) {
      fail calls.invalid("Another option has this title.", field: "options[{i}].title")
    }
  }
}

fn check_dates(terms: Terms, posted_at: Moment, now: Moment) {
  if terms.draw_at <= now {
    fail calls.invalid("That time has already passed.", field: "draw_at")
  }

  if terms.decide_by > posted_at + longest_wait {
    fail calls.invalid("Voting has to end within 366 days of posting.", field: "decide_by")
  }

  if terms.decide_by < terms.draw_at + terms.reply_time() {
    fail calls.invalid(
      "Leave the panel at least its time to answer after the draw.",
      field: "decide_by",
    )
  }
}
