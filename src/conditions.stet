// What each rule in rules.stet asks of a change. Most go through the rows that it touched, each of
// which is none before it's added and after it's removed. Some read many more: `one_panel_each`
// reads every question that's under way, and after a load `tickets_fit_roll` reads every ticket.
import server/private_rows
import server/saved_state { Tx }
import ../share/lottery
import ../share/terms { Terms }
import ./directory
import ./fairness
import ./likeness
import ./panel { Panel, Ticket }
import ./question { Question }
import ./roles { Role }
import ./state { State }

fn is_by(tx: Tx, least: Role) -> Bool { tx.role >= least.rank() }

fn has_no_question(db: State, tx: Tx) -> Bool {
  db.questions.all_by(it => it.current).values().all(it => it.manager_id != tx.user_id)
}

// ## People and buildings

pub fn own_names(before: State, after: State, tx: Tx) -> Bool {
  after.names.all_changes(before.names, (id, _, _) => id == tx.user_id or is_by(tx, :admin))
}

// Each account has a row in `names`, even one that's only been invited.
pub fn accounts_left_alone(before: State, after: State, tx: Tx) -> Bool {
  after.names.all_changes(
    before.names,
    (id, _, _) => id == tx.user_id or has_no_question(before, tx),
  )
}

// An account gets its name as it's added. Only ADMIN_EMAIL's is added by itself and as an admin.
pub fn one_account_each(before: State, after: State, tx: Tx) -> Bool {
  after.names.all_changes(before.names, (id, was, _) => {
    if was is not none or (id == tx.user_id and is_by(tx, :admin)) { return true }
    member = tx.members.get(id) else return true
    directory.shared_with(tx.members, member).is_empty()
  })
}

pub fn groups_chosen_once(before: State, after: State, tx: Tx) -> Bool {
  after.groups.all_changes(
    before.groups,
    (id, was, _) => is_by(tx, :admin) or (id == tx.user_id and was is none),
  )
}

pub fn buildings_by_managers(before: State, after: State, tx: Tx) -> Bool {
  after.buildings.all_changes(before.buildings, (_, _, _) => is_by(tx, :manager))
}

pub fn own_building_use(before: State, after: State, tx: Tx) -> Bool {
  after.building_users.all_changes(before.building_users, (key, _, _) => {
    key.1 == tx.user_id or not after.buildings.has(key.0)
  })
}

// ## The roll

fn is_load(before: State, after: State) -> Bool { after.roll_loads != before.roll_loads }

pub fn roll_by_admins(before: State, after: State, tx: Tx) -> Bool {
  if is_load(before, after) {
    return is_by(tx, :admin) and after.roll_loads > before.roll_loads
  }

  after.roll.all_changes(before.roll, (_, was, now) => was?.entry == now?.entry)
}

pub fn loader_has_no_question(before: State, after: State, tx: Tx) -> Bool {
  not is_load(before, after) or has_no_question(before, tx)
}

pub fn nothing_by_hand(before: State, after: State) -> Bool {
  if not after.has_roll() { return true }
  after.groups.all_changes(before.groups, (_, _, now) => now is none)
    and after.building_users.all_changes(before.building_users, (_, _, now) => now is none)
}

pub fn load_spares_closed(before: State, after: State, tx: Tx) -> Bool {
  not is_load(before, after)
    or after.questions.all_changes(
      before.questions,
      (id, _, _) => before.takes_volunteers(id, tx.now),
    )
}

pub fn roll_figures_fixed(before: State, after: State, tx: Tx) -> Bool {
  after.questions.all_changes(before.questions, (_, old_row, new_row) => {
    (some(was), some(now)) = (old_row, new_row) else return true
    if was.is_open(tx.now) { return now.roll_loads >= was.roll_loads }
    now.roll_loads == was.roll_loads and now.on_roll == was.on_roll
  })
}

pub fn roll_buildings_listed(before: State, after: State) -> Bool {
  after.buildings.all_changes(
    before.buildings,
    (id, _, now) => now is not none or not after.roll_names(id),
  )
    and after.roll.all_changes(before.roll, (_, _, new_row) => {
      line = new_row else return true
      line.entry.building_ids.all(id => after.buildings.has(id))
    })
}

// ## Questions

pub fn own_terms(before: State, after: State, tx: Tx) -> Bool {
  after.questions.all_changes(before.questions, (_, old_row, new_row) => {
    now = new_row else return false
    was = old_row else return is_by(tx, :manager) and now.manager_id == tx.user_id
    now.manager_id == was.manager_id
      and now.posted_at == was.posted_at
      and (now.terms == was.terms or (was.manager_id == tx.user_id and was.is_open(tx.now)))
  })
}

// An earlier release may have saved a later end, and such a question still runs its course.
pub fn ends_within_a_year(before: State, after: State) -> Bool {
  after.questions.all_changes(before.questions, (_, was, new_row) => {
    now = new_row else return true
    was?.terms == now.terms or now.terms.decide_by <= now.posted_at + 24h * 366
  })
}

pub fn terms_locked(before: State, after: State) -> Bool {
  after.questions.all_changes(before.questions, (_, old_row, new_row) => {
    (some(was), some(now)) = (old_row, new_row) else return true
    was.tickets_issued == 0 or is_postponement(was.terms, now.terms)
  })
}

fn is_postponement(was: Terms, now: Terms) -> Bool {
  Terms { building_id, title, background, options, seats, draw_at, reply_hours, decide_by } = now
  building_id == was.building_id
    and title == was.title
    and background == was.background
    and options == was.options
    and seats == was.seats
    and reply_hours == was.reply_hours
    and draw_at >= was.draw_at
    and decide_by >= was.decide_by
}

// An earlier release may have saved two that are alike, and those can keep their titles.
pub fn one_panel_each(before: State, after: State) -> Bool {
  after.questions.all_changes(before.questions, (id, was, new_row) => {
    now = new_row else return true
    topic = likeness.topic(now.terms)
    if was is some(saved) and likeness.topic(saved.terms) == topic { return true }
    after.questions
      .all_by(it => it.current)
      .to_list()
      .all(((other_id, other)) => other_id == id or likeness.topic(other.terms) != topic)
  })
}

pub fn seeds_fixed(before: State, after: State) -> Bool {
  after.seeds.all_old_rows(before.seeds, _ => false)
    and after.questions.all_changes(
      before.questions,
      (_, was, now) => was is none or now?.seal == was?.seal,
    )
}

pub fn seals_true(before: State, after: State) -> Bool {
  after.questions.all_changes(before.questions, (id, was, new_row) => {
    now = new_row else return true
    was is not none or has_seed_for(after, id, now.seal)
  })
}

pub fn has_seed_for(db: State, id: Str, seal: Str) -> Bool {
  sealed = db.seeds.get(id) else return false
  sealed.read(private_rows.read_as(id)) is some(seed) and lottery.seal_of(seed) == seal
}

pub fn stages_in_order(before: State, after: State, tx: Tx) -> Bool {
  after.questions.all_changes(before.questions, (id, old_row, new_row) => {
    was = old_row else return new_row?.stage == :volunteering
    match (was.stage, new_row?.stage) {
      (:volunteering, some(:volunteering)) => true
      (:volunteering, some(:sitting | :finished(_))) => after.draws.has(id)
      (:volunteering, some(:withdrawn(_, _))) =>
        was.is_open(tx.now) and was.manager_id == tx.user_id
      (:sitting, some(:sitting | :finished(_))) => true
      else => new_row == was
    }
  })
}

// ## Tickets and draws

pub fn tickets_in_time(before: State, after: State, tx: Tx) -> Bool {
  after.tickets.all_changes(before.tickets, (key, _, _) => before.takes_volunteers(key.0, tx.now))
}

pub fn own_tickets(before: State, after: State, tx: Tx) -> Bool {
  after.tickets.all_changes(
    before.tickets,
    (key, was, _) => key.1 == tx.user_id or (is_by(tx, :admin) and was is not none),
  )
}

pub fn manager_keeps_out(before: State, after: State, tx: Tx) -> Bool {
  after.tickets.all_changes(before.tickets, (key, _, _) => {
    key.1 == tx.user_id or before.questions.get(key.0)?.manager_id != tx.user_id
  })
}

pub fn ticket_changes_counted(before: State, after: State, tx: Tx) -> Bool {
  after.tickets.all_changes(before.tickets, (key, old_row, new_row) => {
    if key.1 == tx.user_id { return true }
    ticket = old_row else return true
    (some(was), some(now)) =
      (before.questions.get(key.0), after.questions.get(key.0)) else return false
    if new_row is none { return now.tickets_removed > was.tickets_removed }
    new_row?.group == ticket.group or now.tickets_moved > was.tickets_moved
  })
}

pub fn admin_changes_stay(before: State, after: State) -> Bool {
  after.questions.all_changes(before.questions, (_, old_row, new_row) => {
    (some(was), some(now)) = (old_row, new_row) else return true
    now.tickets_removed >= was.tickets_removed
      and now.tickets_moved >= was.tickets_moved
      and now.shut_out_ids.size >= was.shut_out_ids.size
  })
}

pub fn tickets_eligible(before: State, after: State) -> Bool {
  after.tickets.all_changes(before.tickets, (key, _, new_row) => {
    ticket = new_row else return true
    ticket.member_id == key.1
      and after.group_of(key.1) == ticket.group
      and after.questions.get(key.0)?.manager_id != key.1
  })
}

pub fn volunteers_entitled(before: State, after: State, tx: Tx) -> Bool {
  after.tickets.all_changes(before.tickets, (key, was, _) => {
    if was is not none { return true }
    saved = before.questions.get(key.0) else return false
    not is_by(tx, :manager) and after.uses_building(key.1, saved.terms.building_id)
  })
}

pub fn tickets_fit_roll(before: State, after: State, tx: Tx) -> Bool {
  if not after.has_roll() { return true }
  if is_load(before, after) {
    return after.tickets.all().keys().all(key => fits_roll(after, key, tx.now))
  }

  after.tickets.all_changes(before.tickets, (key, _, _) => fits_roll(after, key, tx.now))
    and after.roll.all_old_rows(before.roll, line => {
      member_id = line.member_id else return true
      keys = after.tickets.all_with_key(it => it.member, member_id).keys()
      keys.all(key => fits_roll(after, key, tx.now))
    })
}

// This reads the owner's own line, as `is_listed_volunteer` does, and doesn't ask `entry_of`. That
// leaves out a spare line (roll_lines.stet), whose account keeps its tickets until the next load.
fn fits_roll(db: State, key: (Text, Text), now: Moment) -> Bool {
  (some(ticket), some(saved)) = (db.tickets.get(key), db.questions.get(key.0)) else return true
  if not saved.is_open(now) { return true }
  (_, line) = db.roll.find(it => it.member, key.1) else return false
  line.entry.group == ticket.group and line.entry.building_ids.has(saved.terms.building_id)
}

// What's proved of all the tickets at once. A line has one account, which has one ticket in a draw,
// so no line has two.
pub spec fn roll_lists_volunteers(db: State, now: Moment) -> Bool {
  if db.has_roll() {
    every key: (Text, Text) { is_listed_volunteer(db, key, now) }
  }
}

pub spec fn is_listed_volunteer(db: State, key: (Text, Text), now: Moment) -> Bool {
  if db.tickets.row(key) is some(ticket)
      and db.questions.row(key.0) is some(saved)
      and saved.stage is :volunteering
      and now < saved.terms.draw_at {
    any line_key: Text {
      db.roll.row(line_key) is some(line)
        and line.member_id == ticket.member_id
        and line.entry.group == ticket.group
        and line.entry.building_ids.has(saved.terms.building_id)
    }
  }
}

// It depends on the clock, so it isn't in consistency.stet. It stays true between changes too.
pub proof fn volunteers_stay_listed(db: State, now: Moment, later: Moment) {
  claim if now <= later and roll_lists_volunteers(db, now) { roll_lists_volunteers(db, later) }
}

pub fn groups_have_seats(before: State, after: State) -> Bool {
  after.tickets.all_changes(before.tickets, (key, _, new_row) => {
    ticket = new_row else return true
    before.questions.get(key.0) is some(saved) and saved.terms.seats.for_group(ticket.group) > 0
  })
}

pub fn count_only_rises(before: State, after: State) -> Bool {
  after.questions.all_changes(before.questions, (_, old_row, new_row) => {
    (some(was), some(now)) = (old_row, new_row) else return true
    now.tickets_issued >= was.tickets_issued
  })
}

// A number decides a ticket's lot, so nobody gets to choose theirs.
pub fn tickets_numbered(before: State, after: State) -> Bool {
  after.tickets.all_changes(before.tickets, (key, old_row, new_row) => {
    ticket = new_row else return true
    if old_row is some(was) { return ticket.number == was.number }
    issued = before.questions.get(key.0)?.tickets_issued else return false
    ticket.number == issued + 1 and after.questions.get(key.0)?.tickets_issued == issued + 1
  })
}

pub fn draws_final(before: State, after: State) -> Bool {
  after.draws.all_old_rows(before.draws, _ => false)
}

pub fn draws_on_time(before: State, after: State, tx: Tx) -> Bool {
  after.draws.all_changes(before.draws, (id, _, _) => {
    saved = before.questions.get(id) else return false
    saved.stage is :volunteering and tx.now >= saved.terms.draw_at
  })
}

pub fn draws_true(before: State, after: State) -> Bool {
  after.draws.all_changes(before.draws, (id, _, new_row) => {
    (some(draw), some(saved)) = (new_row, before.questions.get(id)) else return false
    draw.line.size == before.tickets.count_under(id)
      and draw.line.all(ticket => before.tickets.get((id, ticket.member_id)) == ticket)
      and lottery.is_true_order(saved.seal, draw.seed, draw.line.map(ticket => ticket.number))
  })
}

// What's proved of a new draw. `draws_true` also refuses two tickets whose lots are equal, which
// would take a collision in SHA-256, and no proof can rule that out.
pub spec fn draws_follow_seed(before: State, after: State) -> Bool {
  every id: Text {
    if before.draws.row(id) is none and after.draws.row(id) is some(draw) {
      before.questions.row(id) is some(saved)
        and lottery.seal_of(draw.seed) == saved.seal
        and has_each_ticket_once(before, id, draw.line)
        and is_by_lot(draw.seed, draw.line)
    }
  }
}

pub spec fn has_each_ticket_once(db: State, id: Str, line: [Ticket]) -> Bool {
  (every member_id: Text {
    if db.tickets.row((id, member_id)) is some(ticket) { line.has(ticket) }
  })
    and (every ticket in line { db.tickets.row((id, ticket.member_id)) == ticket })
    and every k in 0..line.size {
      every i in 0..k { line[i].number != line[k].number }
    }
}

pub spec fn is_by_lot(seed: Str, line: [Ticket]) -> Bool {
  every k in 1..line.size {
    lottery.lot_of(seed, line[k - 1].number) <= lottery.lot_of(seed, line[k].number)
  }
}

pub fn draws_start_panels(before: State, after: State, tx: Tx) -> Bool {
  after.draws.all_changes(before.draws, (id, _, draw) => {
    draw?.at == tx.now and after.questions.get(id)?.stage is some(:sitting | :finished(_))
  })
}

// ## Seats

pub fn one_seat_each(before: State, after: State) -> Bool {
  every_panel(before, after, (was, now, _) => fairness.asks_nobody_twice(was, now.panel))
}

pub fn within_seats(before: State, after: State) -> Bool {
  every_panel(
    before,
    after,
    (was, now, _) => fairness.keeps_to_seats(was, now.panel, now.terms.seats),
  )
}

pub fn seats_in_turn(before: State, after: State) -> Bool {
  every_panel(before, after, (was, now, line) => fairness.skips_nobody(was, now.panel, line))
}

// A change to just a question's counts leaves its seats as they were when this last tested them.
pub fn seats_filled(before: State, after: State, tx: Tx) -> Bool {
  after.questions.all_changes(before.questions, (id, was, new_row) => {
    now = new_row else return false
    if was?.stage == now.stage and was?.panel == now.panel and was?.terms == now.terms {
      return true
    }

    now.stage is :volunteering | :withdrawn(_, _)
      or tx.now >= now.terms.decide_by
      or fairness.wastes_no_seat(now.panel, after.draws.get(id)?.line else [], now.terms.seats)
  })
}

pub fn own_answers(before: State, after: State, tx: Tx) -> Bool {
  every_panel(
    before,
    after,
    (was, now, _) => fairness.has_own_answers(was, now.panel, tx.user_id, tx.now),
  )
}

pub fn full_time_to_answer(before: State, after: State, tx: Tx) -> Bool {
  every_panel(
    before,
    after,
    (was, now, _) => fairness.gives_full_time(was, now.panel, now.terms, tx.now),
  )
}

pub fn answers_in_time(before: State, after: State, tx: Tx) -> Bool {
  every_panel(
    before,
    after,
    (was, now, _) => fairness.has_timely_answers(was, now.panel, now.terms, tx.now),
  )
}

pub fn latecomers_last(before: State, after: State, tx: Tx) -> Bool {
  every_panel(
    before,
    after,
    (was, now, line) => fairness.keeps_latecomers_last(was, now.panel, line, tx.now),
  )
}

pub fn finishes_when_done(before: State, after: State, tx: Tx) -> Bool {
  after.questions.all_changes(before.questions, (id, was, new_row) => {
    now = new_row else return true
    if now.stage is not :finished(_) or was?.stage == now.stage { return true }
    nobody_is_awaited = now.panel.offers.all(
      offer => offer.standing is :declined | :lapsed or after.ballots.has((id, offer.member_id))
    )

    now.stage == :finished(tx.now) and (tx.now >= now.terms.decide_by or nobody_is_awaited)
  })
}

// Gives `rule` each question that has changed: its panel as it was, itself, and its drawn line.
fn every_panel(before: State, after: State, rule: fn(Panel, Question, [Ticket]) -> Bool) -> Bool {
  after.questions.all_changes(before.questions, (id, old_row, new_row) => {
    now = new_row else return false
    rule(old_row?.panel else Panel {}, now, after.draws.get(id)?.line else [])
  })
}

// ## Votes and remarks

pub fn votes_final(before: State, after: State) -> Bool {
  after.ballots.all_old_rows(before.ballots, _ => false)
}

pub fn voters_entitled(before: State, after: State, tx: Tx) -> Bool {
  after.ballots.all_changes(before.ballots, (key, _, ballot) => {
    saved = before.questions.get(key.0) else return false
    key.1 == tx.user_id
      and ballot?.owner == tx.user_id
      and saved.panel.offer_to(tx.user_id)?.standing == :seated
      and saved.stage is :sitting
      and tx.now < saved.terms.decide_by
  })
}

// A vote for anything else would close a seat and count toward the turnout, but not the decision.
pub fn votes_for_options(before: State, after: State) -> Bool {
  after.ballots.all_changes(before.ballots, (key, _, new_row) => {
    sealed = new_row else return true
    ballot = sealed.read(private_rows.read_as(key.1)) else return false
    before.questions.get(key.0) is some(saved) and 0 <= ballot.option < saved.terms.options.size
  })
}

pub fn voters_stay(before: State, after: State) -> Bool {
  after.questions.all_changes(before.questions, (id, _, saved) => {
    keys = after.ballots.all().under(id).keys()
    keys.all(key => saved?.panel.offer_to(key.1)?.standing == :seated)
  })
}

pub fn remarks_by_panel(before: State, after: State, tx: Tx) -> Bool {
  after.remarks.all_changes(before.remarks, (key, was, _) => {
    saved = before.questions.get(key.0) else return false
    was is none
      and saved.stage is :sitting
      and tx.now < saved.terms.decide_by
      and saved.panel.offer_to(tx.user_id)?.standing == :seated
  })
}

pub fn own_remarks(before: State, after: State, tx: Tx) -> Bool {
  after.remarks.all_changes(before.remarks, (key, _, new_row) => {
    sealed = new_row else return false
    remark = sealed.read(private_rows.read_as(key.0)) else return false
    remark.author_id == tx.user_id and remark.at == tx.now
  })
}
