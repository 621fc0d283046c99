// A user's own part in a question, which tells the page what to offer them.
import server/backend { User }
import ./access
import ./access { Obstacle }
import ./panel { Offer, Ticket }
import ./question { Question }
import ./state { State }

pub type Part =
  | visitor
  | bystander  // They weren't in the draw, or it was called off.
  | barred(Obstacle)
  | may_volunteer
  | volunteered
  | waiting(ahead: Int)  // That many others of their group would be asked first.
  | invited(reply_by: Moment)
  | seated
  | voted(option: Int, reason: Text)
  | missed_vote
  | declined
  | lapsed
  | may_accept_late
  | not_drawn

pub data OwnPart { part: Part, ticket: Int? = none }

export query in_question(user: User?, db: State, id: Text) -> OwnPart by anyone {
  saved = access.question(db, id)
  member = user else return OwnPart { part: :visitor }
  OwnPart { part: part_in(db, member, id, saved), ticket: db.tickets.get((id, member.id))?.number }
}

// The user's part in each question that hasn't ended, by its id. A visitor has none.
export query in_current(user: User?, db: State) -> Map<Text, Part> by anyone {
  var parts = Map<Text, Part>()
  member = user else return parts
  for row in db.questions.all_by(it => it.current) {
    parts[row.key()] = part_in(db, member, row.key(), row.value())
  }

  parts
}

fn part_in(db: State, user: User, id: Str, saved: Question) -> Part {
  if access.own_ballot(db, user, id) is some(ballot) { return :voted(ballot.option, ballot.reason) }
  if saved.panel.offer_to(user.id) is some(offer) { return part_on_panel(saved, offer) }
  match (saved.stage, db.tickets.get((id, user.id))) {
    (:volunteering, none) => if access.obstacle(db, user, saved) is some(obstacle) {
      :barred(obstacle)
    } else {
      :may_volunteer
    }
    (:volunteering, some(_)) => :volunteered
    (:sitting, some(ticket)) => :waiting(count_ahead(db, id, saved, ticket))
    (:finished(_), some(_)) => :not_drawn
    else => :bystander
  }
}

fn part_on_panel(saved: Question, offer: Offer) -> Part {
  match offer.standing {
    :invited => :invited(offer.reply_by)
    :seated => if saved.stage is :sitting { :seated } else { :missed_vote }
    :declined => :declined
    :lapsed if saved.stage is :sitting and saved.has_empty_seat(offer.group) => :may_accept_late
    :lapsed => :lapsed
  }
}

fn count_ahead(db: State, id: Str, saved: Question, own: Ticket) -> Int {
  line = db.draws.get(id)?.line else panic("a panel only sits after its draw")
  place = line.find(own) else panic("every ticket is in the draw")
  line[..place].count(
    other => other.group == own.group and not saved.panel.has_asked(other.member_id)
  )
}
