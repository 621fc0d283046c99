// Entering a question's draw, and leaving it.
import calls { Seen }
import server/backend { Tx, User }
import ../share/groups { Group }
import ../share/terms { Terms }
import ./access
import ./conditions
import ./notices
import ./notices { Occasion }
import ./panel { Ticket }
import ./question { Question }
import ./state { State }

// `seen` keeps anyone from volunteering for a question that has been reworded since they read it.
export mutation enter(user: User, edit db: State, edit tx: Tx, id: Text, seen: Seen<Terms>) {
  var saved = access.question(db, id)
  if db.tickets.has((id, user.id)) { return }
  check_open(saved, tx.now)
  if access.obstacle(db, user, saved) is some(obstacle) { fail calls.forbidden(obstacle.message) }
  seen.check_unchanged(saved.terms)

  group = db.group_of(user.id) else panic("having no group is an obstacle")
  saved.tickets_issued += 1
  db.tickets.insert((id, user.id), Ticket {
    number: saved.tickets_issued,
    member_id: user.id,
    group,
  })

  db.questions.put(id, saved)
}

export mutation leave(user: User, edit db: State, edit tx: Tx, id: Text) {
  check_open(access.question(db, id), tx.now)
  db.tickets.remove((id, user.id))
}

fn check_open(saved: Question, now: Moment) {
  if saved.stage is :withdrawn(_, _) { fail calls.invalid("This question has been withdrawn.") }
  if not saved.is_open(now) {
    fail calls.invalid("Volunteering has closed for this question.")
  }
}

// ## What an admin's change does to a member's tickets
//
// It could be used to pick a panel, so the question counts it and the member is told.

// Takes a member out of the draws that are still to come.
pub fn drop_open_tickets(edit db: State, edit tx: Tx, member_id: Str) {
  for key in open_tickets(db, member_id, tx.now) {
    invariant conditions.only_counts_rose(old db, db)
    invariant are_counted(old db, db)

    drop_ticket(edit db, edit tx, key, :ticket_removed)
  }
}

// Moves a member to another group in the draws that are still to come, or out of those that have no
// seats for it.
pub fn regroup_open_tickets(edit db: State, edit tx: Tx, member_id: Str, group: Group) {
  require db.group_of(member_id) == group

  for key in open_tickets(db, member_id, tx.now) {
    invariant conditions.only_counts_rose(old db, db)
    invariant are_counted(old db, db)

    if access.question(db, key.0).terms.seats.for_group(group) == 0 {
      drop_ticket(edit db, edit tx, key, :ticket_removed)
    } else if db.tickets.get(key)?.group != group {
      move_ticket(edit db, edit tx, key, group, :ticket_moved)
    }
  }
}

// Removes or moves each ticket that doesn't fit the roll, in the draws that are still to come.
pub fn follow_roll(edit db: State, edit tx: Tx) {
  require db.has_roll()

  keys = db.tickets.all().keys()
  for done, key in keys {
    invariant conditions.only_counts_rose(old db, db)
    invariant are_counted(old db, db)
    invariant are_closed_draws_spared(old db, db, tx.now)
    invariant every i in 0..done { conditions.is_listed_volunteer(db, keys[i], tx.now) }

    ticket = db.tickets.get(key) else panic("the key was just listed")
    saved = db.questions.get(key.0) else panic("a ticket's question is never removed")
    if not saved.is_open(tx.now) { continue }
    match group_by_roll(db, ticket.member_id, saved.terms) {
      none => drop_ticket(edit db, edit tx, key, :removed_by_roll)
      some(group) => if ticket.group != group {
        move_ticket(edit db, edit tx, key, group, :moved_by_roll)
      }
    }
  }
}

// Returns none if the roll leaves this member no place in a draw on these terms.
fn group_by_roll(db: State, member_id: Str, terms: Terms) -> Group? {
  entry = try db.entry_of(member_id)
  has_place = entry.building_ids.has(terms.building_id) and terms.seats.for_group(entry.group) > 0
  if has_place { entry.group } else { none }
}

fn drop_ticket(edit db: State, edit tx: Tx, key: (Text, Text), occasion: Occasion) {
  db.tickets.remove(key)
  _ = db.questions.update(key.0, saved => { saved.tickets_removed += 1 })
  notices.queue(edit tx, occasion, key.0, [copy key.1])
}

fn move_ticket(edit db: State, edit tx: Tx, key: (Text, Text), group: Group, occasion: Occasion) {
  _ = db.tickets.update(key, ticket => { ticket.group = group })
  _ = db.questions.update(key.0, saved => { saved.tickets_moved += 1 })
  notices.queue(edit tx, occasion, key.0, [copy key.1])
}

fn open_tickets(db: State, member_id: Str, now: Moment) -> List<(Text, Text)> {
  keys = db.tickets.all_with_key(it => it.member, member_id).keys()
  keys.filter(key => db.takes_volunteers(key.0, now))
}

// Each ticket is as it was, or has been removed or moved to its owner's group, and counted.
spec fn are_counted(before: State, after: State) -> Bool {
  every key: (Text, Text) {
    if after.tickets.row(key) != before.tickets.row(key) {
      before.tickets.row(key) is some(ticket)
        and before.questions.row(key.0) is some(was)
        and after.questions.row(key.0) is some(now)
        and if after.tickets.row(key) is some(moved) {
          moved == Ticket { ..ticket, group: moved.group }
            and moved.group == before.group_of(ticket.member_id)
            and was.terms.seats.for_group(moved.group) > 0
            and now.tickets_moved > was.tickets_moved
        } else {
          now.tickets_removed > was.tickets_removed
        }
    }
  }
}

spec fn are_closed_draws_spared(before: State, after: State, now: Moment) -> Bool {
  (every id: Text {
    before.takes_volunteers(id, now) or after.questions.row(id) == before.questions.row(id)
  })
    and every key: (Text, Text) {
      before.takes_volunteers(key.0, now) or after.tickets.row(key) == before.tickets.row(key)
    }
}
