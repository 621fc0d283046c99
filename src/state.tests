// These tests break each rule in rules.stet on purpose. The mutations never do, so nothing else
// would notice if a rule were weakened or removed.
import ../share/lottery
import ../share/terms { Terms }
import ./helpers/campus { friday, library_terms, monday, tuesday }
import ./panel { Offer, Panel, Standing }
import ./question { Stage }

// Ann, Bo, Cy and Di are students with tickets 1 to 4 for Mo's two questions, each of which has two
// seats. "open" is taking volunteers until Tuesday. "drawn" has its panel, where Ann is seated and
// has voted, and Bo is invited.
fn sample() -> State {
  var db = State {}
  db.buildings.put("library", "Library")
  terms = library_terms("library", students: 2, teachers: 0, staff: 0)
  open = Question {
    manager_id: "mo",
    posted_at: monday,
    terms,
    seal: lottery.seal_of("acorn"),
    tickets_issued: 4,
  }

  panel = Panel { offers: [offer("ann", :seated), offer("bo", :invited)] }
  db.questions.put("drawn", Question { ..open, stage: :sitting, panel })
  db.questions.put("open", open)
  for id in ["open", "drawn"] { db.seeds.put(id, Private(id, Text("acorn"))) }
  db.draws.put("drawn", Draw { seed: "acorn", line: tickets(), at: tuesday })
  vote(edit db, "ann")
  for ticket in tickets() {
    db.groups.put(ticket.member_id, :student)
    db.tickets.put(("open", ticket.member_id), ticket)
  }

  db
}

fn tickets() -> List<Ticket> {
  [ticket(1, "ann"), ticket(2, "bo"), ticket(3, "cy"), ticket(4, "di")]
}

fn ticket(number: Int, member_id: Str) -> Ticket { Ticket { number, member_id, group: :student } }

fn offer(member_id: Str, standing: Standing, reply_by: Moment = tuesday + 12h) -> Offer {
  Offer { member_id, group: :student, standing, reply_by }
}

fn vote(edit db: State, member_id: Str, option: Int = 0) {
  db.ballots.put(("drawn", member_id), Private(member_id, Ballot { option, reason: "Why not?" }))
}

fn say(edit db: State, author_id: Str, at: Moment = tuesday) {
  db.remarks.put(("drawn", "1"), Private("drawn", Remark { author_id, text: "Nights!", at }))
}

fn change(edit db: State, id: Str, make_edit: fn(edit Question)) {
  _ = db.questions.update(id, make_edit)
}

// Returns the name of the first rule that the edit breaks, or "" if it's allowed.
fn broken_by(
  user_id: Str,
  role: Role = :member,
  at: Moment = monday,
  before: State = sample(),
  make_edit: fn(edit State),
) -> Text {
  var after = copy before, tx = saved_state.fake_tx(user_id, at, role.rank())
  make_edit(edit after)
  saved_state.run_rules(before, after, edit tx)
  tx.broken_rule.map(rule => "{rule.text()}") else ""
}

// The same, for an edit that leaves the panel of "drawn" with these offers.
fn broken_by_offers(user_id: Str, offers: List<Offer>, at: Moment = tuesday) -> Text {
  broken_by(user_id, at: at, db => change(edit db, "drawn", it => { it.panel.offers = offers }))
}

test "only an admin can set someone else's name" {
  expect broken_by("ann", db => db.names.put("ann", "Ann")) == ""
  expect broken_by("al", :admin, db => db.names.put("ann", "Ann")) == ""
  expect broken_by("mo", :manager, db => db.names.put("ann", "Ann")).contains("someone else's name")
}

test "an admin whose question is under way adds, renames and removes nobody else" {
  var before = sample()
  before.names.put("ann", "Ann")
  expect broken_by("mo", :admin, db => db.names.put("mo", "Mo")) == ""
  expect broken_by("mo", :admin, before: before, db => db.names.put(each("ann", "ed"), "Someone"))
    .contains("another's account")
  expect broken_by("mo", :admin, before: before, db => db.names.remove("ann"))
    .contains("another's account")
}

// Returns whether the rules allow a new account, when ann@example.com has one. `by` is who adds it,
// or none if it adds itself.
fn allows_account(address: Str, role: Role, by: Str? = none) -> Bool {
  var after = State {}, tx = saved_state.fake_tx("", monday, role.rank())
  _ = members.add_account(edit tx, "ann@example.com", members.no_password(), database)
  added = members.add_account(edit tx, address, members.no_password(), database)
  saved_state.act_as(edit tx, by else added.id)
  after.names.put(added.id, "Someone")
  saved_state.run_rules(State {}, after, edit tx)
  tx.broken_rule is none
}

test "only ADMIN_EMAIL adds an account at a mailbox that has one" {
  expect allows_account("bo+2@example.com", :member)
  expect allows_account("bo+2@example.com", :admin, by: "al")
  expect not allows_account("Ann+2@example.com", :member)
  expect not allows_account("Ann+2@example.com", :admin, by: "al")
  expect allows_account("Ann+2@example.com", :admin)
}

test "only an admin can change a group once it's chosen" {
  expect broken_by("ed", db => db.groups.put("ed", :staff)) == ""
  expect broken_by("al", :admin, db => db.groups.put("ann", :staff)) == ""
  expect broken_by("ann", db => db.groups.put("ann", :staff)).contains("change a group")
  expect broken_by("mo", :manager, db => db.groups.put("ed", :staff)).contains("change a group")
}

test "managers list the buildings, and members say which they use" {
  expect broken_by("mo", :manager, db => db.buildings.put("gym", "Gym")) == ""
  expect broken_by("ann", db => db.buildings.put("gym", "Gym")).contains("list of buildings")
  expect broken_by("bo", db => db.building_users.put(("library", "bo"), monday)) == ""
  expect broken_by("mo", :manager, db => db.building_users.put(("library", "bo"), monday))
    .contains("which buildings")
}

fn student_line(name: Str, building_id: Str = "library") -> RollLine {
  RollLine {
    entry: Entry { address: "{name}@example.com", group: :student, building_ids: [building_id] },
    member_id: name,
  }
}

// Loads a roll that lists the four students for the library.
fn load(edit db: State) {
  db.roll_loads += 1
  for name in ["ann", "bo", "cy", "di"] { db.roll.put("{name}@example.com", student_line(name)) }
}

fn with_roll() -> State {
  var db = sample()
  load(edit db)
  db
}

test "only an admin with no question under way loads a roll, and nothing else edits it" {
  expect broken_by("al", :admin, load) == ""
  expect broken_by("max", :manager, load).contains("an admin's load")
  expect broken_by("mo", :admin, load).contains("of theirs is under way")
  expect broken_by("al", :admin, before: with_roll(), db => { db.roll_loads = 0 })
    .contains("an admin's load")
  expect broken_by(
    "ed",
    before: with_roll(),
    db => db.roll.put("ed@example.com", student_line("ed")),
  ).contains("an admin's load")
}

test "once there's a roll, nobody sets a group or a building by hand" {
  expect broken_by("al", :admin, before: with_roll(), db => db.groups.put("ed", :staff))
    .contains("by hand")
  expect broken_by(
    "bo",
    before: with_roll(),
    db => db.building_users.put(("library", "bo"), monday),
  ).contains("by hand")
}

// Returns the rule that's broken by loading a roll with this edit to Ann's line, and no other
// change.
fn broken_by_loading(at: Moment = monday, make_edit: fn(edit RollLine)) -> Text {
  broken_by("al", :admin, at, db => {
    load(edit db)
    _ = db.roll.update("ann@example.com", make_edit)
  })
}

test "no ticket for a draw to come is left at odds with the roll" {
  expect broken_by_loading(it => { it.entry.group = :staff }).contains("lists each volunteer")
  expect broken_by_loading(it => it.entry.building_ids.clear()).contains("lists each volunteer")
  expect broken_by_loading(it => { it.member_id = none }).contains("lists each volunteer")
  expect broken_by_loading(tuesday, it => { it.member_id = none }) == ""
  expect broken_by("ed", before: with_roll(), db => {
    _ = db.roll.update("ann@example.com", it => { it.member_id = "ed" })
  }).contains("lists each volunteer")
}

test "a spare line puts nobody on the roll, but its account's ticket still fits it" {
  var db = with_roll()
  db.roll.remove("bo@example.com")
  db.roll.put("ann@ｅxample.com", RollLine { ..student_line("ann"), member_id: "bo" })
  expect db.entry_of("ann") is not none and db.entry_of("bo") is none
  expect db.follow_line("ann@example.com") is not none
    and db.follow_line("ann@ｅxample.com") is none
  expect broken_by("al", :admin, it => { it = copy db }) == ""
}

test "a load leaves a closed question alone, and nothing changes what that says of the roll" {
  (id, at) = each(("drawn", monday), ("open", tuesday))
  expect broken_by("al", :admin, at, db => {
    load(edit db)
    change(edit db, id, it => { it.tickets_moved += 1 })
  }).contains("a load changes only")

  expect broken_by("al", :admin, at, db => change(edit db, id, it => { it.roll_loads += 1 }))
    .contains("is fixed")
  expect broken_by("al", :admin, at, db => change(edit db, id, it => {
    it.on_roll = Headcount { students: 1, teachers: 0, staff: 0 }
  })).contains("is fixed")
}

test "a question forgets no load" {
  var before = with_roll()
  change(edit before, "open", it => { it.roll_loads = 1 })
  expect broken_by("mo", :manager, before: before, db => change(edit db, "open", it => {
    it.roll_loads = 0
  })).contains("forgets no load")
}

test "the roll's buildings are listed ones" {
  expect broken_by("mo", :manager, before: with_roll(), db => db.buildings.remove("library"))
    .contains("stays listed")
  expect broken_by("al", :admin, db => {
    load(edit db)
    db.roll.put("ed@example.com", student_line("ed", "gym"))
  }).contains("stays listed")
}

test "only its manager can edit a question, before the draw, and then only to postpone it" {
  expect broken_by("mo", :manager, db => change(edit db, "open", it => { it.terms.draw_at += 1h }))
    == ""
  expect broken_by("max", :manager, db => change(edit db, "open", it => { it.terms.draw_at += 1h }))
    .contains("only its manager")
  expect broken_by("mo", :manager, tuesday, db => change(edit db, "open", it => {
    it.terms.draw_at += 1h
  })).contains("only its manager")

  expect broken_by("ann", db => change(edit db, "drawn", it => { it.posted_at -= 24h }))
    .contains("only its manager")
  expect broken_by("mo", :manager, db => db.questions.remove("open")).contains("only its manager")
  expect broken_by("mo", :manager, db => change(edit db, "open", it => { it.terms.draw_at -= 1h }))
    .contains("postponed")
  expect broken_by("mo", :manager, db => change(edit db, "open", it => it.terms.options.swap(0, 1)))
    .contains("postponed")
}

// Returns the rule that Mo breaks by having voting end then.
fn broken_by_ending(at: Moment) -> Text {
  broken_by("mo", :manager, monday + 1h, db => change(edit db, "open", it => {
    it.terms.decide_by = at
  }))
}

test "voting ends within 366 days of posting, unless an earlier release saved it otherwise" {
  last = monday + 24h * 366
  expect broken_by_ending(last) == "" and broken_by_ending(last + 1ms).contains("366 days")
  expect broken_by_posting(terms: Terms { ..library_terms("pool"), decide_by: last + 1ms })
    .contains("366 days")

  var before = sample()
  change(edit before, "open", it => { it.terms.decide_by = last + 24h })
  expect broken_by("ed", before: before, db => enter(edit db)) == ""
}

test "a question keeps its seed, and its panel can't be called off or sent back" {
  expect broken_by("mo", :manager, db => db.seeds.put("open", Private("open", Text("olive"))))
    .contains("seed and seal")
  expect broken_by("mo", :manager, db => change(edit db, "open", it => { it.seal = "" }))
    .contains("seed and seal")
  stage: Stage = each(:volunteering, :withdrawn(tuesday, "I don't like them."))
  expect broken_by("mo", :manager, db => change(edit db, "drawn", it => { it.stage = stage }))
    .contains("moves forward")
}

// Mo posts a question that has the seal of "acorn", and saves this as its seed.
fn broken_by_posting(
  sealed: Private<Text>? = Private("new", Text("acorn")),
  terms: Terms = Terms { ..library_terms("library"), title: "Lifts?" },
  before: State = sample(),
) -> Text {
  broken_by("mo", :manager, before: before, db => {
    saved = db.questions.get("open") else panic("it's in the sample")
    db.questions.put("new", Question { ..saved, terms, stage: :volunteering, tickets_issued: 0 })
    if sealed is some(row) { db.seeds.put("new", row) }
  })
}

test "a question is posted with the seed that its seal promises" {
  expect broken_by_posting(Private("new", Text("acorn"))) == ""
  expect broken_by_posting(Private("new", Text("olive"))).contains("seed's seal")
  expect broken_by_posting(Private("open", Text("acorn"))).contains("seed's seal")
  expect broken_by_posting(none).contains("seed's seal")
}

test "no question is posted or edited to be like another that's under way" {
  again = Terms { ..library_terms("library"), title: "HOW should the roof  be replaced?" }
  expect broken_by_posting(terms: again).contains("another that's under way")
  expect broken_by_posting(terms: Terms { ..again, building_id: "pool" }) == ""

  var before = sample()
  change(edit before, "open", it => { it.stage = :withdrawn(monday, "No need.") })
  expect broken_by_posting(terms: again, before: before).contains("another that's under way")
  change(edit before, "drawn", it => { it.stage = :finished(monday) })
  expect broken_by_posting(terms: again, before: before) == ""

  before = sample()
  change(edit before, "open", it => {
    it.tickets_issued = 0
    it.terms = each(Terms { ..again, title: "Lifts?" }, Terms { ..again, building_id: "pool" })
  })

  expect broken_by("mo", :manager, before: before, db => change(edit db, "open", it => {
    it.terms = again
  })).contains("another that's under way")
}

test "people enter and leave a draw for themselves, in their own group, and in time" {
  expect broken_by("ann", db => db.tickets.remove(("open", "ann"))) == ""
  expect broken_by("ann", at: tuesday, db => db.tickets.remove(("open", "ann")))
    .contains("after its time")
  expect broken_by("mo", :manager, db => db.tickets.remove(("open", "ann")))
    .contains("someone else")
  expect broken_by("al", :admin, db => db.tickets.put(("open", "ed"), ticket(5, "ed")))
    .contains("someone else")
  expect broken_by("ann", db => db.tickets.put(("open", "ann"), Ticket {
    ..ticket(1, "ann"),
    group: :teacher,
  })).contains("owner's group")

  expect broken_by("mo", db => {
    db.groups.put("mo", :student)
    db.tickets.put(("open", "mo"), ticket(5, "mo"))
  }).contains("isn't the manager's")
}

// Moves Ann's ticket to this group, or removes it, and sets the question's counts.
fn change_ticket(edit db: State, group: Group?, removed: Size = 0, moved: Size = 0) {
  if group is some(corrected) {
    db.groups.put("ann", corrected)
    db.tickets.put(("open", "ann"), Ticket { ..ticket(1, "ann"), group: corrected })
  } else {
    db.tickets.remove(("open", "ann"))
  }

  change(edit db, "open", it => {
    it.tickets_removed = removed
    it.tickets_moved = moved
  })
}

test "an admin can drop a ticket, but not for a question that they posted" {
  expect broken_by("al", :admin, db => change_ticket(edit db, none, removed: 1)) == ""
  expect broken_by("mo", :admin, db => change_ticket(edit db, none, removed: 1))
    .contains("whoever posted")
}

test "a ticket that an admin removes or moves is counted as such, and stays counted" {
  var before = sample()
  change(edit before, "open", it => { it.terms.seats.teachers = 1 })
  expect broken_by("al", :admin, before: before, db => change_ticket(edit db, :teacher, moved: 1))
    == ""
  expect broken_by("al", :admin, before: before, db => change_ticket(edit db, :teacher, removed: 1))
    .contains("public count")
  expect broken_by("al", :admin, db => change_ticket(edit db, none, moved: 1))
    .contains("public count")

  change_ticket(edit before, :student, removed: 1, moved: 1)
  (removed, moved): (Size, Size) = each((0, 1), (1, 0))
  expect broken_by(
    "al",
    :admin,
    before: before,
    db => change_ticket(edit db, :student, removed, moved),
  ).contains("ever goes down")
}

test "someone who was shut out of their seat stays counted" {
  var before = sample()
  change(edit before, "drawn", it => it.shut_out_ids.push("bo"))
  expect broken_by("al", :admin, tuesday, db => { db = copy before }) == ""
  expect broken_by("al", :admin, tuesday, before, db => { db = sample() })
    .contains("ever goes down")
}

// Ed, who uses the library, takes this ticket, and the count of tickets becomes `issued`.
fn enter(edit db: State, number: Int = 5, issued: Size = 5, group: Group = :student) {
  db.groups.put("ed", group)
  db.building_users.put(("library", "ed"), monday)
  db.tickets.put(("open", "ed"), Ticket { number, member_id: "ed", group })
  change(edit db, "open", it => { it.tickets_issued = issued })
}

test "a volunteer is a member who uses the building, and whose group has seats" {
  expect broken_by("ed", db => enter(edit db)) == ""
  expect broken_by("ed", :manager, db => enter(edit db)).contains("is a member")
  expect broken_by("ed", db => enter(edit db, group: :staff)).contains("has seats")
  expect broken_by("ed", db => {
    enter(edit db)
    db.building_users.remove(("library", "ed"))
  }).contains("uses the building")
}

test "each ticket gets the next number and keeps it, and the count never goes down" {
  expect broken_by("ed", db => enter(edit db, number: each(0, 4, 6))).contains("next number")
  expect broken_by("ed", db => enter(edit db, issued: 4)).contains("is counted")
  expect broken_by("ann", db => db.tickets.put(("open", "ann"), ticket(2, "ann")))
    .contains("keeps that number")
  expect broken_by("mo", :manager, db => change(edit db, "open", it => { it.tickets_issued = 0 }))
    .contains("never goes down")
}

// Saves the draw of "open", and invites the first two in its line.
fn start_panel(edit db: State, draw: Draw) {
  db.draws.put("open", draw)
  change(edit db, "open", it => {
    it.stage = :sitting
    it.panel.offers = draw.line[..2].map(ticket => offer(ticket.member_id, :invited))
  })
}

test "a draw is made once, on time, from the sealed seed and every ticket" {
  fair = Draw {
    seed: "acorn",
    line: lottery.order("acorn", tickets(), it => it.number),
    at: tuesday,
  }

  expect broken_by("", at: tuesday, db => start_panel(edit db, fair)) == ""
  expect broken_by("", at: tuesday, db => db.draws.put("open", fair)).contains("starts at once")
  expect broken_by("", at: tuesday, db => start_panel(edit db, Draw { ..fair, at: monday }))
    .contains("records its time")
  expect broken_by("", at: tuesday - 1ms, db => db.draws.put("open", fair)).contains("early")
  expect broken_by("mo", :admin, tuesday, db => db.draws.put("drawn", fair))
    .contains("never redrawn")
  expect broken_by("mo", :admin, tuesday, db => db.draws.remove("drawn")).contains("never redrawn")

  rigged = each(
    Draw { ..fair, line: fair.line.reversed() },
    Draw { ..fair, line: copy fair.line[1..] },
    Draw { ..fair, seed: "olive", line: lottery.order("olive", tickets(), it => it.number) },
  )
  expect broken_by("", at: tuesday, db => db.draws.put("open", rigged)).contains("sealed seed")
}

test "a declined seat goes to the next in line, and to nobody else" {
  (ann, bo) = (offer("ann", :seated), offer("bo", :declined))
  expect broken_by_offers("bo", [ann, bo, offer("cy", :invited)]) == ""
  expect broken_by_offers("bo", [ann, bo, offer("ann", :invited)]).contains("two seats")
  expect broken_by_offers("bo", [ann, offer("cy", :invited)]).contains("two seats")
  expect broken_by_offers("bo", [ann, bo, offer("cy", :invited), offer("di", :invited)])
    .contains("more than its seats")
  expect broken_by_offers("bo", [ann, bo, offer(each("di", "zed"), :invited)])
    .contains("next person")
  expect broken_by_offers("bo", [ann, bo]).contains("stays empty")
}

test "nobody answers for someone else, or ends their invitation early" {
  (ann, cy) = (offer("ann", :seated), offer("cy", :invited))
  expect broken_by_offers("mo", [ann, offer("bo", :declined), cy]).contains("for someone else")
  expect broken_by_offers("mo", [ann, offer("bo", :seated)]).contains("for someone else")
  expect broken_by_offers("", [ann, offer("bo", :lapsed), cy]).contains("for someone else")
  next = offer("cy", :invited, reply_by: tuesday + 24h)
  expect broken_by_offers("", [ann, offer("bo", :lapsed), next], at: tuesday + 12h) == ""
}

test "an invitation runs for the whole time to answer, or until voting ends" {
  (ann, bo) = (offer("ann", :seated), offer("bo", :declined))
  wrong = each(monday, tuesday, tuesday + 12h - 1ms, tuesday + 12h + 1ms)
  expect broken_by_offers("bo", [ann, bo, offer("cy", :invited, wrong)]).contains("full time")
  expect broken_by_offers("bo", [ann, offer("bo", :seated, wrong)]).contains("full time")

  late = [ann, offer("bo", :lapsed), offer("cy", :invited, friday)]
  expect broken_by_offers("", late, at: friday - 1ms) == ""
  expect broken_by_offers("", late, at: friday).contains("full time")
}

test "a seat is the next person's after its deadline, even if the server hasn't yet acted on it" {
  (ann, deadline) = (offer("ann", :seated), tuesday + 12h)
  accepted = [copy ann, offer("bo", :seated)]
  expect broken_by_offers("bo", accepted, at: deadline - 1ms) == ""
  expect broken_by_offers("bo", accepted, at: deadline).contains("after their deadline")

  declined = [copy ann, offer("bo", :declined), offer("cy", :invited, deadline + 12h)]
  expect broken_by_offers("bo", declined, at: deadline).contains("after their deadline")
  expect broken_by_offers("ann", [offer("ann", :declined), offer("bo", :invited)], at: friday)
    .contains("after their deadline")
}

// Everyone in the line has been asked. Ann is seated, and Cy has declined.
fn all_asked(bo: Standing, di: Standing = :declined) -> State {
  var db = sample()
  change(edit db, "drawn", it => {
    it.panel.offers = [
      offer("ann", :seated),
      offer("bo", bo),
      offer("cy", :declined),
      offer("di", di),
    ]
  })

  db
}

fn seat_bo(edit db: State) {
  change(edit db, "drawn", it => { it.panel.offers[1].standing = :seated })
}

test "only someone whose invitation ran out accepts late, for themselves and before voting ends" {
  before = all_asked(each(:lapsed, :invited))
  expect broken_by("bo", at: friday - 1ms, before: before, seat_bo) == ""
  expect broken_by("bo", at: friday, before: before, seat_bo).contains("voting has ended")
  expect broken_by("cy", at: friday - 1ms, before: before, seat_bo).contains("for someone else")
  expect broken_by("bo", at: friday - 1ms, before: all_asked(:declined), seat_bo)
    .contains("for someone else")
}

test "accepting late adds no seat, takes nobody's, and doesn't reopen a panel" {
  (at, taken) = (tuesday + 1h, all_asked(:lapsed, di: each(:invited, :seated)))
  expect broken_by("bo", at: at, before: taken, seat_bo).contains("more than its seats")
  expect broken_by("bo", at: at, before: taken, db => {
    seat_bo(edit db)
    change(edit db, "drawn", it => { it.panel.offers[3].standing = :lapsed })
  }).contains("for someone else")

  var finished = all_asked(:lapsed)
  change(edit finished, "drawn", it => { it.stage = :finished(at) })
  expect broken_by("bo", at: at, before: finished, seat_bo).contains("once it has ended")
}

// Like `broken_by`, for a change that also finishes the panel of "drawn".
fn broken_by_finishing(user_id: Str, at: Moment, make_edit: fn(edit State)) -> Text {
  broken_by(user_id, :manager, at, db => {
    make_edit(edit db)
    change(edit db, "drawn", it => { it.stage = :finished(at) })
  })
}

test "a panel doesn't finish while there's time and someone is still deciding" {
  expect broken_by_finishing("mo", each(tuesday, friday - 1ms), _ => {}).contains("finishes only")
  expect broken_by_finishing("", friday, _ => {}) == ""

  // Bo has accepted, but hasn't voted.
  expect broken_by_finishing("bo", tuesday, db => change(edit db, "drawn", it => {
    it.panel.set_standing("bo", :seated)
  })).contains("finishes only")

  expect broken_by("", at: friday, db => change(edit db, "drawn", it => {
    it.stage = :finished(tuesday)
  })).contains("finishes only")
}

test "a vote needs a seat, is final, and keeps that seat" {
  expect broken_by("ann", at: tuesday, db => vote(edit db, "ann", 1)).contains("never changed")
  voter = each("bo", "cy")
  expect broken_by(voter, at: tuesday, db => vote(edit db, voter)).contains("in a seat")
  expect broken_by("ann", at: tuesday, db => vote(edit db, voter)).contains("in a seat")
  expect broken_by_offers("ann", [
    offer("ann", :declined), offer("bo", :invited), offer("cy", :invited),
  ]).contains("has voted")
}

// Returns the rule that Ann breaks by voting for this option, if she hadn't voted yet.
fn broken_by_voting(option: Int, at: Moment = tuesday) -> Text {
  var before = sample()
  before.ballots.remove(("drawn", "ann"))
  broken_by("ann", at: at, before: before, db => vote(edit db, "ann", option))
}

test "a vote is for one of the options, and is cast before voting ends" {
  expect broken_by_voting(each(0, 2), at: friday - 1ms) == ""
  expect broken_by_voting(0, at: friday).contains("in time")
  expect broken_by_voting(each(-1, 3)).contains("question's options")
}

test "only a sitting panel adds to its discussion" {
  expect broken_by("ann", at: tuesday, db => say(edit db, "ann")) == ""
  outsider = each("bo", "mo")
  expect broken_by(outsider, at: tuesday, db => say(edit db, outsider)).contains("discussion")
  expect broken_by("ann", at: friday, db => say(edit db, "ann", at: friday)).contains("discussion")
}

test "nobody writes in another's name, or backdates a message" {
  expect broken_by("ann", at: tuesday, db => say(edit db, "bo")).contains("writer's name")
  expect broken_by("ann", at: tuesday, db => say(edit db, "ann", at: monday)).contains("the time")
}

// ## Rows that an earlier release saved

// Returns whether a new release would start on the sample, after this edit.
fn starts_after(make_edit: fn(edit State)) -> Bool {
  var db = sample()
  make_edit(edit db)
  consistency.check_all(db)
}

test "a release doesn't start if a ticket is uncounted, misfiled or has another's number" {
  expect starts_after(db => db.tickets.put(("drawn", "ed"), ticket(1, "ed")))
  expect not starts_after(db => db.tickets.put(("open", "ed"), ticket(each(0, 1, 5), "ed")))
  expect not starts_after(db => db.tickets.put(("open", "ann"), ticket(1, "ed")))
  expect not starts_after(db => db.tickets.put(("drawn", "mo"), ticket(1, "mo")))
  expect not starts_after(db => db.tickets.put(("gone", "ed"), ticket(1, "ed")))
}

test "a release doesn't start if a question has lost its seed, or has the wrong one" {
  expect not starts_after(db => db.seeds.remove("open"))
  expect not starts_after(db => db.seeds.put("open", Private("open", Text("olive"))))
}

test "a release doesn't start if there's a vote from someone who has no seat" {
  expect not starts_after(db => vote(edit db, each("bo", "cy")))
}
