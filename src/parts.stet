// A user's own part in a question, which tells the page what to offer them.
import server/backend { User }
import ./access
import ./access { Obstacle }
import ./question { Question }
import ./state { State }

pub type Part =
  | visitor
  | bystander  // Volunteering is over, and they have no ticket.
  | barred(Obstacle)
  | may_volunteer
  | volunteered

pub data OwnPart { part: Part, ticket: Int? = none }

export query in_question(user: User?, db: State, id: Text) -> OwnPart by anyone {
  saved = access.question(db, id)
  member = user else return OwnPart { part: :visitor }
  OwnPart { part: part_in(db, member, id, saved), ticket: db.tickets.get((id, member.id))?.number }
}

fn part_in(db: State, user: User, id: Str, saved: Question) -> Part {
  if saved.stage is not :volunteering { return :bystander }
  if db.tickets.has((id, user.id)) { return :volunteered }
  if access.obstacle(db, user, saved) is some(obstacle) {
    :barred(obstacle)
  } else {
    :may_volunteer
  }
}
