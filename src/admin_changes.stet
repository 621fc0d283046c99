// What a change to someone's account, or a load of the roll, does to the questions. An admin could
// use either to pick a panel, so each question counts what was done to it.
import server/backend { Tx }
import ../share/groups { Group }
import ../share/terms { Terms }
import ./access
import ./conditions
import ./notices
import ./notices { Occasion }
import ./panel { Ticket }
import ./question { Question }
import ./state { State }

// ## Before the draw

// Takes a member out of the draws that are still to come.
pub fn drop_open_tickets(edit db: State, edit tx: Tx, member_id: Str) {
  for key in open_tickets(db, member_id, tx.now) {
    invariant only_counts_rose(old db, db)
    invariant are_counted(old db, db)

    drop_ticket(edit db, edit tx, key, :ticket_removed)
  }
}

// Moves a member to another group in the draws that are still to come, or out of those that have no
// seats for it.
pub fn regroup_open_tickets(edit db: State, edit tx: Tx, member_id: Str, group: Group) {
  require db.group_of(member_id) == group

  for key in open_tickets(db, member_id, tx.now) {
    invariant only_counts_rose(old db, db)
    invariant are_counted(old db, db)

    if access.question(db, key.0).terms.seats.for_group(group) == 0 {
      drop_ticket(edit db, edit tx, key, :ticket_removed)
    } else if db.tickets.get(key)?.group != group {
      move_ticket(edit db, edit tx, key, group, :ticket_moved)
    }
  }
}

// Removes or moves each ticket that doesn't fit the roll, in the draws that are still to come.
pub fn follow_roll(edit db: State, edit tx: Tx) {
  require db.has_roll()

  keys = db.tickets.all().keys()
  for done, key in keys {
    invariant only_counts_rose(old db, db)
    invariant are_counted(old db, db)
    invariant are_closed_draws_spared(old db, db, tx.now)
    invariant every i in 0..done { conditions.is_listed_volunteer(db, keys[i], tx.now) }

    ticket = db.tickets.get(key) else panic("the key was just listed")
    saved = db.questions.get(key.0) else panic("a ticket's question is never removed")
    if not saved.is_open(tx.now) { continue }
    match group_by_roll(db, ticket.member_id, saved.terms) {
      none => drop_ticket(edit db, edit tx, key, :removed_by_roll)
      some(group) => if ticket.group != group {
        move_ticket(edit db, edit tx, key, group, :moved_by_roll)
      }
    }
  }
}

// Returns none if the roll leaves this member no place in a draw on these terms.
fn group_by_roll(db: State, member_id: Str, terms: Terms) -> Group? {
  entry = try db.entry_of(member_id)
  has_place = entry.building_ids.has(terms.building_id) and terms.seats.for_group(entry.group) > 0
  if has_place { entry.group } else { none }
}

fn drop_ticket(edit db: State, edit tx: Tx, key: (Text, Text), occasion: Occasion) {
  db.tickets.remove(key)
  _ = db.questions.update(key.0, saved => { saved.tickets_removed += 1 })
  notices.queue(edit tx, occasion, key.0, [copy key.1])
}

fn move_ticket(edit db: State, edit tx: Tx, key: (Text, Text), group: Group, occasion: Occasion) {
  _ = db.tickets.update(key, ticket => { ticket.group = group })
  _ = db.questions.update(key.0, saved => { saved.tickets_moved += 1 })
  notices.queue(edit tx, occasion, key.0, [copy key.1])
}

fn open_tickets(db: State, member_id: Str, now: Moment) -> List<(Text, Text)> {
  keys = db.tickets.all_with_key(it => it.member, member_id).keys()
  keys.filter(key => db.takes_volunteers(key.0, now))
}

// Puts the new roll's totals on each question that's taking volunteers, and counts the load there.
pub fn record_load(edit db: State, now: Moment) {
  for id in db.questions.all().keys() {
    invariant only_figures_changed(old db, db, now)

    var saved = db.questions.get(id) else panic("the key was just listed")
    if not saved.is_open(now) { continue }
    saved.on_roll = db.headcount(saved.terms.building_id)
    saved.roll_loads += 1
    db.questions.put(id, saved)
  }
}

// ## After the draw

// Records a member who has just been disabled, on each panel that's waiting for their answer or
// vote.
pub fn record_shut_out(edit db: State, member_id: Str, now: Moment) {
  for key in db.tickets.all_with_key(it => it.member, member_id).keys() {
    invariant only_counts_rose(old db, db)

    var saved = access.question(db, key.0)
    is_awaited = saved.keeps_seat_for(member_id, now) and not db.ballots.has(key)
    if is_awaited and not saved.shut_out_ids.has(member_id) {
      saved.shut_out_ids.push(member_id)
      db.questions.put(key.0, saved)
    }
  }
}

// For a member who has just been enabled, since no invitation is mailed to a disabled account.
pub fn mail_open_invitations(db: State, edit tx: Tx, member_id: Str) {
  for key in db.tickets.all_with_key(it => it.member, member_id).keys() {
    offer = access.question(db, key.0).panel.offer_to(member_id) else continue
    if offer.standing is :invited and tx.now < offer.reply_by {
      notices.queue(edit tx, :drawn, key.0, [copy key.1])
    }
  }
}

// ## What those loops leave as it was, for the proofs of the rules

// Each question is as it was, apart from counts of admins' changes that have gone up.
spec fn only_counts_rose(before: State, after: State) -> Bool {
  every id: Text {
    match (before.questions.row(id), after.questions.row(id)) {
      (some(was), some(now)) => now == Question {
        ..was,
        tickets_removed: now.tickets_removed,
        tickets_moved: now.tickets_moved,
        shut_out_ids: now.shut_out_ids,
      }
        and now.tickets_removed >= was.tickets_removed
        and now.tickets_moved >= was.tickets_moved
        and now.shut_out_ids.size >= was.shut_out_ids.size
      (was, now) => was is none and now is none
    }
  }
}

// Each ticket is as it was, or has been removed or moved to its owner's group, and counted.
spec fn are_counted(before: State, after: State) -> Bool {
  every key: (Text, Text) {
    if after.tickets.row(key) != before.tickets.row(key) {
      before.tickets.row(key) is some(ticket)
        and before.questions.row(key.0) is some(was)
        and after.questions.row(key.0) is some(now)
        and if after.tickets.row(key) is some(moved) {
          moved == Ticket { ..ticket, group: moved.group }
            and moved.group == before.group_of(ticket.member_id)
            and was.terms.seats.for_group(moved.group) > 0
            and now.tickets_moved > was.tickets_moved
        } else {
          now.tickets_removed > was.tickets_removed
        }
    }
  }
}

spec fn are_closed_draws_spared(before: State, after: State, now: Moment) -> Bool {
  (every id: Text {
    before.takes_volunteers(id, now) or after.questions.row(id) == before.questions.row(id)
  })
    and every key: (Text, Text) {
      before.takes_volunteers(key.0, now) or after.tickets.row(key) == before.tickets.row(key)
    }
}

// Each question is as it was, apart from what one that's taking volunteers says of the roll.
spec fn only_figures_changed(before: State, after: State, at: Moment) -> Bool {
  every id: Text {
    if after.questions.row(id) != before.questions.row(id) {
      before.questions.row(id) is some(was)
        and after.questions.row(id) is some(now)
        and was.is_open(at)
        and now == Question { ..was, on_roll: now.on_roll, roll_loads: now.roll_loads }
        and now.roll_loads > was.roll_loads
    }
  }
}
