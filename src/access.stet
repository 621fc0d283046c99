// Who may see and do what. Queries and mutations ask these functions, and don't test the user
// themselves.
import calls
import server/backend { Staff, Tx, User }
import server/members
import server/private_rows
import ./panel { Offer }
import ./question { Question, Remark }
import ./roles { Role }
import ./state { State }
import ./tally { Ballot }

pub fn is_manager(user: User) -> Bool { user.role >= Role.manager.rank() }
pub fn is_admin(user: User) -> Bool { user.role >= Role.admin.rank() }

pub fn check_manager(user: User) {
  if not is_manager(user) {
    fail calls.forbidden("Only a facilities manager can do that.")
  }
}

// Anyone may know of any question. Its panel has members' ids, which mustn't be sent on.
pub fn question(db: State, id: Str) -> Question {
  db.questions.get(id) else fail calls.not_found("There's no such question.")
}

pub fn owns(user: User, saved: Question) -> Bool {
  is_manager(user) and saved.manager_id == user.id
}

pub fn own_question(db: State, user: User, id: Str) -> Question {
  check_manager(user)
  saved = question(db, id)
  if not owns(user, saved) {
    fail calls.forbidden("Only the manager who posted this question can change it.")
  }

  saved
}

// Returns the permission to invite people and change their accounts. An admin doesn't get it while
// a question of theirs is under way, since they could pick its panel by shutting the others out.
// It's withheld for every account, or a refusal would tell them who has volunteered.
pub fn over_accounts(db: State, tx: Tx, staff: Staff) -> members.Permission {
  claim succeeds == every id: Text {
    if db.questions.row(id) is some(saved) and saved.manager_id == tx.user_id {
      saved.stage is :finished(_) | :withdrawn(_, _)
    }
  }

  if has_question_under_way(db, tx) {
    fail calls.forbidden(
      "A question that you posted is under way, so another admin has to change accounts and invitations until it ends."
    )
  }

  members.as_staff(staff)
}

// The same test, for a change that no request has made.
pub fn is_admin_with_no_question(db: State, tx: Tx) -> Bool {
  tx.role >= Role.admin.rank() and not has_question_under_way(db, tx)
}

fn has_question_under_way(db: State, tx: Tx) -> Bool {
  db.questions.all_by(it => it.current).values().any(saved => saved.manager_id == tx.user_id)
}

// For anything that sets a group or a building by hand.
pub fn check_no_roll(db: State) {
  if db.has_roll() {
    fail calls.forbidden(
      "Groups and buildings come from the campus's roll. To change them, an admin has to load a new one."
    )
  }
}

// Why someone may not volunteer.
pub table Obstacle    | message: Str {
  is_manager          | "Facilities managers can't volunteer, since they hand these choices over."
  needs_group         | "First say which group you're in."
  has_no_seats        | "This panel has no seats for your group."
  needs_building      | "Only people who use this building can volunteer."
  is_off_roll         | "You aren't on the campus's roll, so you can't volunteer. Ask an admin to add you."
  is_listed_elsewhere | "The campus's roll doesn't list you for this building. If that's wrong, ask an admin."
}

// The page is sent this answer too, so it offers only what the server would allow.
pub fn obstacle(db: State, user: User, saved: Question) -> Obstacle? {
  if is_manager(user) or saved.manager_id == user.id { return :is_manager }
  group = db.group_of(user.id) else return if db.has_roll() { :is_off_roll } else { :needs_group }
  if saved.terms.seats.for_group(group) == 0 { return :has_no_seats }
  if db.uses_building(user.id, saved.terms.building_id) { return none }
  if db.has_roll() { :is_listed_elsewhere } else { :needs_building }
}

// Returns the seat that the user holds or has been offered. It goes by the clock, so a deadline
// holds even if the server hasn't yet acted on it.
pub fn held_seat(user: User, saved: Question, now: Moment) -> Offer {
  offer = saved.panel.offer_to(user.id)
    else fail calls.forbidden("You haven't been offered a seat on this panel.")
  if offer.standing is :declined { fail calls.forbidden("You gave up this seat.") }
  if offer.has_run_out(now) { fail calls.forbidden("Your time to answer has run out.") }
  if saved.stage is not :sitting or now >= saved.terms.decide_by {
    fail calls.forbidden("This panel has finished.")
  }

  offer
}

// For someone whose invitation ran out. `saved` has to be up to date with the clock.
pub fn check_late_seat(saved: Question, offer: Offer) {
  if saved.stage is not :sitting { fail calls.forbidden("This panel has finished.") }
  if not saved.has_empty_seat(offer.group) {
    fail calls.forbidden(
      "Your time to answer has run out, and your group's seats are all taken or offered to others."
    )
  }
}

// This is the only way to a seed, so not even the server's own code sees one early. It takes a Tx
// since no caller can choose that one's time, and no query has one.
pub fn seed_for_draw(db: State, tx: Tx, id: Str) -> Text? {
  claim if result is not none {
    db.questions.row(id) is some(saved) and tx.now >= saved.terms.draw_at
  }

  if tx.now < (try db.questions.get(id)).terms.draw_at { return none }
  sealed = try db.seeds.get(id)
  copy try sealed.read(private_rows.read_as(id))
}

pub fn own_ballot(db: State, user: User, id: Str) -> Ballot? {
  // It's the ballot that this user cast on this question, and no other.
  claim if result is some(ballot) {
    db.ballots.row((id, user.id)) is some(saved)
      and saved.owner == user.id
      and saved.read(private_rows.read_as(user.id)) == ballot
  }

  sealed = try db.ballots.get((id, user.id))
  copy try sealed.read(private_rows.read_as(user.id))
}

// Returns a question's ballots without their voters, or none if its panel hasn't finished.
pub fn published_ballots(db: State, id: Str) -> List<Ballot>? {
  claim (result is not none)
    == (db.questions.row(id) is some(saved) and saved.stage is :finished(_))

  claim if result is some(ballots) { are_saved_ballots(db, id, ballots) }

  if (try db.questions.get(id)).stage is not :finished(_) { return none }
  db.ballots.keys_in(:under(id)).map(key => {
    sealed = db.ballots.get(key) else panic("the key was just listed")
    copy (sealed.read(private_rows.read_as(sealed.owner)) else panic("it's read as its owner"))
  })
}

// There's one ballot for each row that's saved under this question, and it's the one in that row.
pub spec fn are_saved_ballots(db: State, id: Str, ballots: [Ballot]) -> Bool {
  keys = db.ballots.keys_in(:under(id))
  ballots.size == keys.size and every i in 0..keys.size {
    db.ballots.row(keys[i]) is some(sealed)
      and sealed.read(private_rows.read_as(sealed.owner)) == ballots[i]
  }
}

// Returns a panel's discussion, oldest first, or none if the user isn't seated on it.
pub fn remarks(db: State, user: User, id: Str) -> List<Remark>? {
  claim if result is not none {
    db.questions.row(id) is some(saved)
      and saved.panel.offers.any(offer => offer.member_id == user.id and offer.standing is :seated)
  }

  // A seat on one panel shows nothing that another has said.
  claim if result is some(shown) {
    every remark in shown {
      any key in db.remarks.keys_in(:under(id)) {
        db.remarks.row(key) is some(saved) and saved.read(private_rows.read_as(id)) == remark
      }
    }
  }

  if db.questions.get(id)?.panel.offer_to(user.id)?.standing != :seated { return none }
  reader = private_rows.read_as(id)
  db.remarks.all().under(id).values().filter_map(sealed => copy try sealed.read(reader))
}
