// Moves a question along: makes its draw, passes seats on, and closes its panel. Nothing here is
// exported, so nobody can ask for a draw. It happens when the published time comes.
import server/saved_state { Tx }
import ../share/lottery
import ./access
import ./conditions
import ./consistency
import ./notices
import ./panel { Ticket }
import ./question { Draw, Question }
import ./state { State }

// The server runs this whenever a question's next deadline comes.
pub fn advance(edit db: State, edit tx: Tx, id: Str) {
  var saved = db.questions.get(id) else panic("a row that's due is there")
  if saved.stage is :volunteering and access.seed_for_draw(db, tx, id) is some(seed) {
    db.draws.insert(id, Draw { seed, line: line_up(db, id, seed), at: tx.now })
    saved.stage = :sitting
  }

  if saved.stage is :sitting { settle(edit db, edit tx, id, saved) }
}

fn line_up(db: State, id: Str, seed: Str) -> List<Ticket> {
  claim if consistency.holds(db) { conditions.has_each_ticket_once(db, id, result) }
  claim conditions.is_by_lot(seed, result)

  lottery.order(seed, tickets_for(db, id), ticket => ticket.number)
}

fn tickets_for(db: State, id: Str) -> List<Ticket> {
  claim if consistency.holds(db) { conditions.has_each_ticket_once(db, id, result) }

  rows = db.tickets.all().under(id).to_list()

  // No key comes twice, so no ticket's number does.
  prove every k in 0..rows.size { rows[k].0.0 == id and db.tickets.row(rows[k].0) == rows[k].1 }
  prove every k in 0..rows.size {
    every i in 0..k { rows[i].0 != rows[k].0 }
  }

  rows.map(row => copy row.1)
}

// Saves a question whose panel is sitting, once any free seats have been offered. It closes the
// panel if time is up, or if there's nobody left to wait for.
pub fn settle(edit db: State, edit tx: Tx, id: Str, take saved: Question) {
  draw = db.draws.get(id) else panic("a panel only sits after its draw")
  terms = saved.terms
  has_time = tx.now < terms.decide_by
  asked_before = saved.panel.offers.size
  saved.panel.lapse_overdue(tx.now)
  if has_time {
    saved.panel.fill(
      draw.line,
      terms.seats,
      reply_by: min(tx.now + terms.reply_time(), terms.decide_by),
    )
  }

  invited_ids = saved.panel.offers[asked_before..].map(offer => copy offer.member_id)
  notices.queue(edit tx, :drawn, id, invited_ids)

  // Someone in reserve may have been disabled before their turn came.
  saved.shut_out_ids += invited_ids.filter(member_id => tx.members.get(member_id)?.disabled == true)
  is_awaited = saved.panel.offers.any(
    offer => offer.holds_seat() and not db.ballots.has((id, offer.member_id))
  )
  if not (has_time and is_awaited) {
    saved.stage = :finished(tx.now)
    notices.queue(edit tx, :ended, id, notices.volunteer_ids(db, id) + [saved.manager_id])
  }

  db.questions.put(id, saved)
}
