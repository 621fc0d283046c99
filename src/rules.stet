// The rules about saved data. They run after every change, whichever mutation, job or sign-up made
// it, and if one is broken, nothing is saved. Each `proved require` has `stet prove` show that no
// change can break the rule above it. state.tests tries to break each one.
//
// Some proofs start from `consistency.holds`, which the last of them keeps true. Those stand under
// `if not tx.skips_proof` to leave out the tests that break a rule on purpose.
part of state

pub State is saved_state.Stored {
  keeps_members = true
  keeps_jobs = true

  // Managers are below this on purpose. Disabling an account would knock its owner off a panel.
  staff_role = Role.admin.rank()

  fn rules(before: State, after: State, edit tx: saved_state.Tx) {
    // A new table won't compile until it's listed here.
    State {
      names: _,
      groups: _,
      buildings: _,
      building_users: _,
      roll: _,
      roll_loads: _,
      questions: _,
      tickets: _,
      seeds: _,
      draws: _,
      ballots: _,
      remarks: _,
    } = after

    // ## People and buildings

    own_names = tx.keeps_rule(
      "only an admin can set someone else's name",
      conditions.own_names(before, after, tx),
    )
    proved require own_names

    accounts_left_alone = tx.keeps_rule(
      "nobody adds, renames or removes another's account while a question of theirs is under way",
      conditions.accounts_left_alone(before, after, tx),
    )
    proved require accounts_left_alone

    // This isn't proved, since a proof can't follow what Stet does to its own list of accounts.
    tx.guard_rule(
      "nobody joins or is invited at a mailbox that has an account",
      conditions.one_account_each(before, after, tx),
    )

    groups_chosen_once = tx.keeps_rule(
      "only an admin can change a group once it's chosen",
      conditions.groups_chosen_once(before, after, tx),
    )
    proved require groups_chosen_once

    buildings_by_managers = tx.keeps_rule(
      "only a manager can change the list of buildings",
      conditions.buildings_by_managers(before, after, tx),
    )
    proved require buildings_by_managers

    own_building_use = tx.keeps_rule(
      "each member says which buildings they use",
      conditions.own_building_use(before, after, tx),
    )
    proved require own_building_use

    // ## The roll

    roll_by_admins = tx.keeps_rule(
      "only an admin's load changes what the roll says",
      conditions.roll_by_admins(before, after, tx),
    )
    proved require roll_by_admins

    loader_has_no_question = tx.keeps_rule(
      "nobody loads a roll while a question of theirs is under way",
      conditions.loader_has_no_question(before, after, tx),
    )
    proved require loader_has_no_question

    nothing_by_hand = tx.keeps_rule(
      "once there's a roll, nobody sets a group or a building by hand",
      conditions.nothing_by_hand(before, after),
    )
    proved require nothing_by_hand

    load_spares_closed = tx.keeps_rule(
      "a load changes only the questions that are taking volunteers",
      conditions.load_spares_closed(before, after, tx),
    )
    proved require load_spares_closed

    roll_figures_fixed = tx.keeps_rule(
      "a question forgets no load, and what it says of the roll is fixed once volunteering closes",
      conditions.roll_figures_fixed(before, after, tx),
    )
    proved require roll_figures_fixed

    tx.guard_rule(
      "a building that the roll names stays listed",
      conditions.roll_buildings_listed(before, after),
    )

    // ## Questions

    own_terms = tx.keeps_rule(
      "only its manager can edit a question, and only before the draw",
      conditions.own_terms(before, after, tx),
    )
    proved require own_terms

    ends_within_a_year = tx.keeps_rule(
      "no post or edit lets voting end more than 366 days after posting",
      conditions.ends_within_a_year(before, after),
    )
    proved require ends_within_a_year

    terms_locked = tx.keeps_rule(
      "once anyone has volunteered, a question can only be postponed",
      conditions.terms_locked(before, after),
    )
    proved require terms_locked

    one_panel_each = tx.keeps_rule(
      "no question is given the building and title of another that's under way",
      conditions.one_panel_each(before, after),
    )
    proved require one_panel_each

    seeds_fixed = tx.keeps_rule(
      "a question's seed and seal never change",
      conditions.seeds_fixed(before, after),
    )
    proved require seeds_fixed

    seals_true = tx.keeps_rule(
      "a question is posted with a seed, and with that seed's seal",
      conditions.seals_true(before, after),
    )
    proved require seals_true

    stages_in_order = tx.keeps_rule(
      "a question only moves forward, and never changes once it has ended",
      conditions.stages_in_order(before, after, tx),
    )
    proved require stages_in_order

    // ## Tickets and draws

    tickets_in_time = tx.keeps_rule(
      "nobody joins or leaves a draw after its time",
      conditions.tickets_in_time(before, after, tx),
    )
    proved require tickets_in_time

    own_tickets =
      tx.keeps_rule("nobody volunteers someone else", conditions.own_tickets(before, after, tx))
    proved require own_tickets

    manager_keeps_out = tx.keeps_rule(
      "whoever posted a question changes nobody's ticket for it, even as an admin",
      conditions.manager_keeps_out(before, after, tx),
    )
    proved require manager_keeps_out

    ticket_changes_counted = tx.keeps_rule(
      "removing or moving someone else's ticket raises its question's public count",
      conditions.ticket_changes_counted(before, after, tx),
    )
    proved require ticket_changes_counted

    admin_changes_stay = tx.keeps_rule(
      "no count of admins' changes ever goes down",
      conditions.admin_changes_stay(before, after),
    )
    proved require admin_changes_stay

    tickets_eligible = conditions.tickets_eligible(before, after)
    tx.guard_rule("a ticket is in its owner's group, and isn't the manager's", tickets_eligible)
    if not tx.skips_proof {
      proved require if consistency.holds(before) { tickets_eligible }
    }

    volunteers_entitled = tx.keeps_rule(
      "a volunteer is a member who uses the building",
      conditions.volunteers_entitled(before, after, tx),
    )
    proved require volunteers_entitled

    tx.guard_rule(
      "the roll lists each volunteer for a draw to come, in that group and for that building",
      conditions.tickets_fit_roll(before, after, tx),
    )

    if not tx.skips_proof {
      proved require if consistency.holds(before)
          and conditions.roll_lists_volunteers(before, tx.now) {
        conditions.roll_lists_volunteers(after, tx.now)
      }
    }

    groups_have_seats =
      tx.keeps_rule("a ticket's group has seats", conditions.groups_have_seats(before, after))
    proved require groups_have_seats

    count_only_rises = tx.keeps_rule(
      "the count of tickets issued never goes down",
      conditions.count_only_rises(before, after),
    )
    proved require count_only_rises

    tickets_numbered = tx.keeps_rule(
      "a ticket gets the next number, is counted, and keeps that number",
      conditions.tickets_numbered(before, after),
    )
    proved require tickets_numbered

    draws_final = tx.keeps_rule(
      "a draw is never redrawn, edited or removed",
      conditions.draws_final(before, after),
    )
    proved require draws_final

    draws_on_time =
      tx.keeps_rule("a draw is never made early", conditions.draws_on_time(before, after, tx))
    proved require draws_on_time

    tx.guard_rule(
      "a draw has every ticket, in the order of the sealed seed",
      conditions.draws_true(before, after),
    )

    if not tx.skips_proof {
      proved require if consistency.holds(before) { conditions.draws_follow_seed(before, after) }
    }

    draws_start_panels = tx.keeps_rule(
      "a draw records its time, and its panel starts at once",
      conditions.draws_start_panels(before, after, tx),
    )
    proved require draws_start_panels

    // ## Seats

    one_seat_each = tx.keeps_rule("nobody holds two seats", conditions.one_seat_each(before, after))
    proved require one_seat_each

    within_seats = tx.keeps_rule(
      "a group never holds more than its seats",
      conditions.within_seats(before, after),
    )
    proved require within_seats

    seats_in_turn = tx.keeps_rule(
      "a seat goes to the next person of its group",
      conditions.seats_in_turn(before, after),
    )
    proved require seats_in_turn

    seats_filled = tx.keeps_rule(
      "a seat stays empty only if its group has nobody left",
      conditions.seats_filled(before, after, tx),
    )
    proved require seats_filled

    own_answers = tx.keeps_rule(
      "nobody accepts or declines for someone else",
      conditions.own_answers(before, after, tx),
    )
    proved require own_answers

    full_time_to_answer = tx.keeps_rule(
      "an invitation gives the full time to answer, and its deadline never moves",
      conditions.full_time_to_answer(before, after, tx),
    )
    proved require full_time_to_answer

    answers_in_time = tx.keeps_rule(
      "nobody declines after their deadline, or answers once voting has ended",
      conditions.answers_in_time(before, after, tx),
    )
    proved require answers_in_time

    latecomers_last = tx.keeps_rule(
      "nobody accepts after their deadline while someone of their group is waiting",
      conditions.latecomers_last(before, after, tx),
    )
    proved require latecomers_last

    finishes_when_done = tx.keeps_rule(
      "a panel finishes only when every seat has voted or is empty, or voting has ended",
      conditions.finishes_when_done(before, after, tx),
    )
    proved require finishes_when_done

    // ## Votes and remarks

    votes_final =
      tx.keeps_rule("a vote is never changed or removed", conditions.votes_final(before, after))
    proved require votes_final

    voters_entitled = tx.keeps_rule(
      "only someone in a seat votes, for themselves and in time",
      conditions.voters_entitled(before, after, tx),
    )
    proved require voters_entitled

    votes_for_options = tx.keeps_rule(
      "a vote is for one of the question's options",
      conditions.votes_for_options(before, after),
    )
    proved require votes_for_options

    // `consistency.voters_are_seated` is the form of this that's proved.
    tx.guard_rule("a seat that has voted isn't passed on", conditions.voters_stay(before, after))

    remarks_by_panel = tx.keeps_rule(
      "only a sitting panel adds to its discussion, and nobody edits it",
      conditions.remarks_by_panel(before, after, tx),
    )
    proved require remarks_by_panel

    own_remarks = tx.keeps_rule(
      "a message has its writer's name, and the time that it was written",
      conditions.own_remarks(before, after, tx),
    )
    proved require own_remarks

    // ## All the rows together

    if not tx.skips_proof {
      proved require if consistency.holds(before) { consistency.holds(after) }
    }
  }

  // A new release runs this on all the saved rows, with an empty `before`, and doesn't start if it
  // fails. From there on, the last proof in `rules` keeps the rows consistent.
  fn invariants(before: State, after: State, edit checks: saved_state.Checks) {
    is_consistent = before.questions.size() > 0 or consistency.check_all(after)
    checks.guard_rule("the saved rows agree with each other", is_consistent)

    // `have_passed` implies `is_consistent`, but the prover doesn't find that by itself.
    proved require if consistency.holds(before) and is_consistent and checks.have_passed() {
      consistency.holds(after)
    }
  }
}
