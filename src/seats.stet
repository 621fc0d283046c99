// What someone who has been drawn does about their seat.
import calls
import server/backend { Tx, User }
import ./access
import ./panel { Offer }
import ./proceedings
import ./question { Question }
import ./state { State }

// This also takes an invitation that has run out, if its group has an empty seat.
export mutation accept(user: User, edit db: State, edit tx: Tx, id: Text) {
  var saved = access.question(db, id)
  if saved.panel.offer_to(user.id) is some(offer) and offer.has_run_out(tx.now) {
    return accept_late(edit db, edit tx, id, saved, offer)
  }

  if access.held_seat(user, saved, tx.now).standing is :seated { return }
  saved.panel.set_standing(user.id, :seated)
  proceedings.settle(edit db, edit tx, id, saved)
}

fn accept_late(edit db: State, edit tx: Tx, id: Str, saved: Question, offer: Offer) {
  // A deadline that the server hasn't yet acted on may pass the seat on, or finish the panel.
  if saved.stage is :sitting { proceedings.settle(edit db, edit tx, id, saved) }
  var settled = access.question(db, id)
  access.check_late_seat(settled, offer)
  settled.panel.seat_late(offer.member_id)
  db.questions.put(id, settled)
}

// This turns down an invitation, or gives up a seat that was accepted.
export mutation decline(user: User, edit db: State, edit tx: Tx, id: Text) {
  var saved = access.question(db, id)
  _ = access.held_seat(user, saved, tx.now)
  if db.ballots.has((id, user.id)) {
    fail calls.forbidden("You've voted, so the seat stays yours.")
  }

  saved.panel.set_standing(user.id, :declined)
  proceedings.settle(edit db, edit tx, id, saved)
}
