// Entering a question's draw, and leaving it.
import calls { Seen }
import server/backend { Tx, User }
import ../share/terms { Terms }
import ./access
import ./panel { Ticket }
import ./question { Question }
import ./state { State }

// `seen` keeps anyone from volunteering for a question that has been reworded since they read it.
export mutation enter(user: User, edit db: State, edit tx: Tx, id: Text, seen: Seen<Terms>) {
  var saved = access.question(db, id)
  if db.tickets.has((id, user.id)) { return }
  check_open(saved, tx.now)
  if access.obstacle(db, user, saved) is some(obstacle) { fail calls.forbidden(obstacle.message) }
  seen.check_unchanged(saved.terms)

  group = db.group_of(user.id) else panic("having no group is an obstacle")
  saved.tickets_issued += 1
  db.tickets.insert((id, user.id), Ticket {
    number: saved.tickets_issued,
    member_id: user.id,
    group,
  })

  db.questions.put(id, saved)
}

export mutation leave(user: User, edit db: State, edit tx: Tx, id: Text) {
  check_open(access.question(db, id), tx.now)
  db.tickets.remove((id, user.id))
}

fn check_open(saved: Question, now: Moment) {
  if saved.stage is :withdrawn(_, _) { fail calls.invalid("This question has been withdrawn.") }
  if not saved.is_open(now) {
    fail calls.invalid("Volunteering has closed for this question.")
  }
}
