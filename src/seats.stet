// What someone who has been drawn does about their seat.
import calls
import server/backend { Tx, User }
import ./access
import ./proceedings
import ./state { State }

export mutation accept(user: User, edit db: State, edit tx: Tx, id: Text) {
  var saved = access.question(db, id)
  if access.held_seat(user, saved, tx.now).standing is :seated { return }
  saved.panel.set_standing(user.id, :seated)
  proceedings.settle(edit db, edit tx, id, saved)
}

// This turns down an invitation, or gives up a seat that was accepted.
export mutation decline(user: User, edit db: State, edit tx: Tx, id: Text) {
  var saved = access.question(db, id)
  _ = access.held_seat(user, saved, tx.now)
  if db.ballots.has((id, user.id)) {
    fail calls.forbidden("You've voted, so the seat stays yours.")
  }

  saved.panel.set_standing(user.id, :declined)
  proceedings.settle(edit db, edit tx, id, saved)
}
