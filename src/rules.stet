// The rules about saved data. They run after every change, whichever mutation, job or sign-up made
// it, and if one is broken, nothing is saved. Each `proved require` has `stet prove` show that no
// change can break the rule above it. state.tests tries to break each one.
part of state

pub State is saved_state.Stored {
  keeps_members = true
  keeps_jobs = true

  // Managers are below this on purpose. Disabling an account would knock its owner off a panel.
  staff_role = Role.admin.rank()

  fn rules(before: State, after: State, edit tx: saved_state.Tx) {
    // A new table won't compile until it's listed here.
    State {
      names: _,
      groups: _,
      buildings: _,
      building_users: _,
      questions: _,
      tickets: _,
      seeds: _,
      draws: _,
      ballots: _,
    } = after

    directory_rules(before, after, edit tx)
    question_rules(before, after, edit tx)
    ticket_rules(before, after, edit tx)
    draw_rules(before, after, edit tx)
    seat_rules(before, after, edit tx)
    vote_rules(before, after, edit tx)
  }
}

fn directory_rules(before: State, after: State, edit tx: saved_state.Tx) {
  is_admin = tx.role >= Role.admin.rank()
  only_own_name = after.names.all_changes(before.names, (id, _, _) => id == tx.user_id or is_admin)
  tx.guard_rule("only an admin can set someone else's name", only_own_name)

  is_chosen_once = after.groups.all_changes(before.groups, (id, old_group, _) => {
    is_admin or (id == tx.user_id and old_group is none)
  })

  tx.guard_rule("only an admin can change a group once it's chosen", is_chosen_once)

  only_own_buildings = after.building_users.all_changes(before.building_users, (key, _, _) => {
    key.1 == tx.user_id or not after.buildings.has(key.0)
  })

  tx.guard_rule("each member says which buildings they use", only_own_buildings)

  is_manager = tx.role >= Role.manager.rank()
  only_managers = after.buildings.all_changes(before.buildings, (_, _, _) => is_manager)
  tx.guard_rule("only a manager can change the list of buildings", only_managers)
}

fn question_rules(before: State, after: State, edit tx: saved_state.Tx) {
  is_manager = tx.role >= Role.manager.rank()
  only_own_terms = after.questions.all_changes(before.questions, (_, old_row, new_row) => {
    now = new_row else return false
    was = old_row else return is_manager and now.manager_id == tx.user_id
    now.manager_id == was.manager_id
      and (now.terms == was.terms or (was.manager_id == tx.user_id and was.is_open(tx.now)))
  })

  tx.guard_rule("only its manager can edit a question, and only before the draw", only_own_terms)

  keeps_promise = after.questions.all_changes(before.questions, (_, old_row, new_row) => {
    (some(was), some(now)) = (old_row, new_row) else return true
    was.tickets_issued == 0 or now.terms.only_postpones(was.terms)
  })

  tx.guard_rule("once anyone has volunteered, a question can only be postponed", keeps_promise)

  keeps_seed = after.seeds.all_old_rows(before.seeds, _ => false)
    and after.questions.all_changes(
      before.questions,
      (_, was, now) => was is none or now?.seal == was?.seal,
    )
  kept_seed = tx.keeps_rule("a question's seed and seal never change", keeps_seed)
  proved require kept_seed

  is_in_order = after.questions.all_changes(before.questions, (id, old_row, new_row) => {
    was = old_row else return new_row?.stage == :volunteering
    match (was.stage, new_row?.stage) {
      (:volunteering, some(:volunteering)) => true
      (:volunteering, some(:sitting | :finished(_))) => after.draws.has(id)
      (:volunteering, some(:withdrawn(_, _))) =>
        was.is_open(tx.now) and was.manager_id == tx.user_id
      (:sitting, some(:sitting | :finished(_))) => true
      else => new_row == was
    }
  })

  tx.guard_rule("a question only moves forward, and never changes once it has ended", is_in_order)
}

fn ticket_rules(before: State, after: State, edit tx: saved_state.Tx) {
  is_in_time =
    after.tickets.all_changes(before.tickets, (key, _, _) => before.takes_volunteers(key.0, tx.now))
  tx.guard_rule("nobody joins or leaves a draw after its time", is_in_time)

  is_admin = tx.role >= Role.admin.rank()
  is_own_choice = after.tickets.all_changes(before.tickets, (key, was, _) => {
    key.1 == tx.user_id or (is_admin and was is not none)
  })

  tx.guard_rule("nobody volunteers someone else", is_own_choice)

  is_eligible = after.tickets.all_changes(before.tickets, (key, _, new_row) => {
    ticket = new_row else return true
    ticket.member_id == key.1
      and after.groups.get(key.1) == ticket.group
      and after.questions.get(key.0)?.manager_id != key.1
  })

  tx.guard_rule("a ticket is in its owner's group, and isn't the manager's", is_eligible)
}

fn draw_rules(before: State, after: State, edit tx: saved_state.Tx) {
  is_final = after.draws.all_old_rows(before.draws, _ => false)
  kept_final = tx.keeps_rule("a draw is never redrawn, edited or removed", is_final)
  proved require kept_final

  is_on_time = after.draws.all_changes(before.draws, (id, _, _) => {
    before.questions.get(id) is some(saved)
      and saved.stage is :volunteering
      and tx.now >= saved.terms.draw_at
  })

  kept_on_time = tx.keeps_rule("a draw is never made early", is_on_time)
  proved require kept_on_time

  is_true = after.draws.all_changes(before.draws, (id, _, new_row) => {
    (some(draw), some(saved)) = (new_row, before.questions.get(id)) else return false
    draw.line.size == before.tickets.count_under(id)
      and draw.line.all(ticket => before.tickets.get((id, ticket.member_id)) == ticket)
      and lottery.is_true_order(saved.seal, draw.seed, draw.line.map(ticket => ticket.number))
  })

  tx.guard_rule("a draw has every ticket, in the order of the sealed seed", is_true)
}

fn seat_rules(before: State, after: State, edit tx: saved_state.Tx) {
  one_each = every_panel(before, after, (was, now, _) => fairness.asks_nobody_twice(was, now.panel))
  kept_one_each = tx.keeps_rule("nobody holds two seats", one_each)
  proved require kept_one_each

  within_seats = every_panel(
    before,
    after,
    (was, now, _) => fairness.keeps_to_seats(was, now.panel, now.terms.seats),
  )
  kept_within_seats = tx.keeps_rule("a group never holds more than its seats", within_seats)
  proved require kept_within_seats

  in_turn =
    every_panel(before, after, (was, now, line) => fairness.skips_nobody(was, now.panel, line))
  kept_in_turn = tx.keeps_rule("a seat goes to the next person of its group", in_turn)
  proved require kept_in_turn

  is_filled = every_panel(before, after, (_, now, line) => {
    now.stage is :volunteering | :withdrawn(_, _)
      or tx.now >= now.terms.decide_by
      or fairness.wastes_no_seat(now.panel, line, now.terms.seats)
  })

  kept_filled = tx.keeps_rule("a seat stays empty only if its group has nobody left", is_filled)
  proved require kept_filled

  own_answers = every_panel(
    before,
    after,
    (was, now, _) => fairness.has_own_answers(was, now.panel, tx.user_id, tx.now),
  )
  tx.guard_rule("nobody accepts or declines for someone else", own_answers)
}

// Gives `rule` each question that has changed: its panel as it was, itself, and its drawn line.
fn every_panel(before: State, after: State, rule: fn(Panel, Question, [Ticket]) -> Bool) -> Bool {
  after.questions.all_changes(before.questions, (id, old_row, new_row) => {
    now = new_row else return false
    rule(old_row?.panel else Panel {}, now, after.draws.get(id)?.line else [])
  })
}

fn vote_rules(before: State, after: State, edit tx: saved_state.Tx) {
  is_final = after.ballots.all_old_rows(before.ballots, _ => false)
  kept_final = tx.keeps_rule("a vote is never changed or removed", is_final)
  proved require kept_final

  is_entitled = after.ballots.all_changes(before.ballots, (key, _, ballot) => {
    saved = before.questions.get(key.0) else return false
    key.1 == tx.user_id
      and ballot?.owner == tx.user_id
      and saved.panel.offer_to(tx.user_id)?.standing == :seated
      and saved.stage is :sitting
      and tx.now < saved.terms.decide_by
  })

  kept_entitled =
    tx.keeps_rule("only someone in a seat votes, for themselves and in time", is_entitled)
  proved require kept_entitled

  voters_stay = after.questions.all_changes(before.questions, (id, _, saved) => {
    after.ballots.all()
      .under(id)
      .keys()
      .all(key => saved?.panel.offer_to(key.1)?.standing == :seated)
  })

  tx.guard_rule("a seat that has voted isn't passed on", voters_stay)
}
