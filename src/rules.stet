// The rules about saved data. They run after every change, whichever mutation, job or sign-up made
// it, and if one is broken, nothing is saved. Each `proved require` has `stet prove` show that no
// change can break the rule above it. state.tests tries to break each one.
part of state

pub State is saved_state.Stored {
  keeps_members = true
  keeps_jobs = true

  // Managers are below this on purpose. Disabling an account would knock its owner off a panel.
  staff_role = Role.admin.rank()

  fn rules(before: State, after: State, edit tx: saved_state.Tx) {
    // A new table won't compile until it's listed here.
    State {
      names: _,
      groups: _,
      buildings: _,
      building_users: _,
      questions: _,
      tickets: _,
      seeds: _,
    } = after

    directory_rules(before, after, edit tx)
    question_rules(before, after, edit tx)
    ticket_rules(before, after, edit tx)
  }
}

fn directory_rules(before: State, after: State, edit tx: saved_state.Tx) {
  is_admin = tx.role >= Role.admin.rank()
  only_own_name = after.names.all_changes(before.names, (id, _, _) => id == tx.user_id or is_admin)
  tx.guard_rule("only an admin can set someone else's name", only_own_name)

  is_chosen_once = after.groups.all_changes(before.groups, (id, old_group, _) => {
    is_admin or (id == tx.user_id and old_group is none)
  })

  tx.guard_rule("only an admin can change a group once it's chosen", is_chosen_once)

  only_own_buildings = after.building_users.all_changes(before.building_users, (key, _, _) => {
    key.1 == tx.user_id or not after.buildings.has(key.0)
  })

  tx.guard_rule("each member says which buildings they use", only_own_buildings)

  is_manager = tx.role >= Role.manager.rank()
  only_managers = after.buildings.all_changes(before.buildings, (_, _, _) => is_manager)
  tx.guard_rule("only a manager can change the list of buildings", only_managers)
}

fn question_rules(before: State, after: State, edit tx: saved_state.Tx) {
  is_manager = tx.role >= Role.manager.rank()
  only_own_terms = after.questions.all_changes(before.questions, (_, old_row, new_row) => {
    now = new_row else return false
    was = old_row else return is_manager and now.manager_id == tx.user_id
    now.manager_id == was.manager_id
      and (now.terms == was.terms or (was.manager_id == tx.user_id and was.is_open(tx.now)))
  })

  tx.guard_rule("only its manager can edit a question, and only before the draw", only_own_terms)

  keeps_promise = after.questions.all_changes(before.questions, (_, old_row, new_row) => {
    (some(was), some(now)) = (old_row, new_row) else return true
    was.tickets_issued == 0 or now.terms.only_postpones(was.terms)
  })

  tx.guard_rule("once anyone has volunteered, a question can only be postponed", keeps_promise)

  keeps_seed = after.seeds.all_old_rows(before.seeds, _ => false)
    and after.questions.all_changes(
      before.questions,
      (_, was, now) => was is none or now?.seal == was?.seal,
    )
  kept_seed = tx.keeps_rule("a question's seed and seal never change", keeps_seed)
  proved require kept_seed

  is_in_order = after.questions.all_changes(before.questions, (_, old_row, new_row) => {
    was = old_row else return new_row?.stage == :volunteering
    match (was.stage, new_row?.stage) {
      (:volunteering, some(:volunteering | :sitting)) => true
      (:volunteering, some(:withdrawn(_, _))) =>
        was.is_open(tx.now) and was.manager_id == tx.user_id
      (:sitting, some(:sitting | :finished(_))) => true
      else => new_row == was
    }
  })

  tx.guard_rule("a question only moves forward, and never changes once it has ended", is_in_order)
}

fn ticket_rules(before: State, after: State, edit tx: saved_state.Tx) {
  is_in_time =
    after.tickets.all_changes(before.tickets, (key, _, _) => before.takes_volunteers(key.0, tx.now))
  tx.guard_rule("nobody joins or leaves a draw after its time", is_in_time)

  is_admin = tx.role >= Role.admin.rank()
  is_own_choice = after.tickets.all_changes(before.tickets, (key, was, _) => {
    key.1 == tx.user_id or (is_admin and was is not none)
  })

  tx.guard_rule("nobody volunteers someone else", is_own_choice)

  is_eligible = after.tickets.all_changes(before.tickets, (key, _, new_row) => {
    ticket = new_row else return true
    ticket.member_id == key.1
      and after.groups.get(key.1) == ticket.group
      and after.questions.get(key.0)?.manager_id != key.1
  })

  tx.guard_rule("a ticket is in its owner's group, and isn't the manager's", is_eligible)
}
