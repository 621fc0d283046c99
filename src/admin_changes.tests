// What's shown and mailed when an admin's change to an account touches a question.
import tasks
import test_tabs
import server/scenarios { Checkpoint, checkpoint, day, kill, start, wait }
import ../share/groups { Group }
import ./helpers/accounts { id_of, invited, name_of, signed_in }
import ./helpers/campus { Campus, library_terms, monday }
import ./helpers/inboxes { drawn_subject, moved_subject, removed_subject, subjects }
import ./main { play }
import ./panel { Offer, Panel, Standing }
import ./question { Question }
import ./people
import ./volunteering
import ./seats
import ./votes

with scenarios, test_tabs

fn set_disabled(name: Str, is_disabled: Bool) {
  admin = signed_in("admin")
  admin.send(Server.people.set_disabled(id_of(admin, name), is_disabled))
}

test "before the draw, a ticket follows a corrected group, and goes if its owner is disabled or promoted" {
  play(() => {
    (campus, admin) = (Campus(), signed_in("admin"))
    for name in ["ann", "bo", "cy"] { _ = campus.volunteer(name, :teacher) }
    admin.send(Server.people.set_group(id_of(admin, "ann"), :student))
    expect campus.volunteer_counts() == [1, 2, 0]
    admin.send(Server.people.set_disabled(id_of(admin, "bo"), true))
    admin.send(Server.people.set_role(id_of(admin, "cy"), :manager))
    expect campus.volunteer_counts() == [1, 0, 0]
  })
}

test "a ticket goes if its owner is moved to a group that has no seats" {
  play(() => {
    (campus, admin) = (Campus(staff: 0), signed_in("admin"))
    ann = campus.volunteer("ann", :teacher)
    admin.send(Server.people.set_group(id_of(admin, "ann"), :staff))
    expect campus.volunteer_counts() == [0, 0, 0]
      and campus.part_of(ann).part == :barred(:has_no_seats)
  })
}

test "after the draw, nothing that an admin does to an account changes it" {
  play(() => {
    (campus, admin) = (Campus(), signed_in("admin"))
    _ = campus.volunteers(students: 3, teachers: 0, staff: 0)
    wait(day)
    drawn = campus.record()
    admin.send(Server.people.set_group(id_of(admin, "student1"), :teacher))
    admin.send(Server.people.set_disabled(id_of(admin, "student2"), true))
    admin.send(Server.people.set_role(id_of(admin, "student3"), :manager))
    expect campus.record() == drawn and campus.volunteer_counts() == [3, 0, 0]
  })
}

test "an admin can't pick a panel unseen by disabling and enabling the other volunteers" {
  play(() => {
    campus = Campus(students: 1, teachers: 0, staff: 0)
    (_, since) = (campus.volunteers(students: 5, teachers: 0, staff: 0), checkpoint())
    for n in 1..=4 {
      for is_disabled in [true, false] { set_disabled("student{n}", is_disabled) }
    }

    wait(day)
    expect campus.disclosed(:admin_changes) == ["Admins removed 4 tickets."]
    for n in 1..=4 { expect subjects("student{n}", since) == [removed_subject] }
  })
}

// Of six students, an admin takes three out of the draw and moves one. Another leaves.
fn after_six_changes() -> Campus {
  (campus, admin) = (Campus(staff: 0), signed_in("admin"))
  everyone = campus.volunteers(students: 6, teachers: 0, staff: 0)
  expect campus.disclosed(:admin_changes).is_empty()
  since = checkpoint()
  for is_disabled in [true, false] { set_disabled("student1", is_disabled) }
  admin.send(Server.people.set_role(id_of(admin, "student2"), :manager))
  admin.send(Server.people.set_group(id_of(admin, "student3"), :staff))
  admin.send(Server.people.set_group(id_of(admin, "student4"), :teacher))
  admin.send(Server.people.set_group(id_of(admin, "student5"), :student))
  everyone[5].send(Server.volunteering.leave(campus.id))

  for n in 1..=3 { expect subjects("student{n}", since) == [removed_subject] }
  expect subjects("student4", since) == [moved_subject]
  for n in 5..=6 { expect subjects("student{n}", since).is_empty() }
  campus
}

test "a visitor sees what admins removed and moved, also after a restart and the draw" {
  play(() => {
    campus = after_six_changes()
    lines: List<Text> = [
      "Admins removed 3 tickets.",
      "Admins moved a ticket to another group 1 time.",
    ]
    expect campus.disclosed(:admin_changes) == lines
    kill()
    start([])
    expect campus.disclosed(:admin_changes) == lines
    wait(day)
    expect campus.record().drawn is not none and campus.disclosed(:admin_changes) == lines

    // Once it's drawn, a ticket stays as it is.
    set_disabled("student4", true)
    expect campus.disclosed(:admin_changes) == lines
  })
}

test "volunteering again takes nothing off the count, and someone who stays disabled is mailed" {
  play(() => {
    campus = after_six_changes()
    signed_in("student1").send(campus.entering())
    expect campus.disclosed(:admin_changes)[0] == "Admins removed 3 tickets."
    since = checkpoint()
    set_disabled("student1", true)
    expect campus.disclosed(:admin_changes)[0] == "Admins removed 4 tickets."
    expect subjects("student1", since) == [removed_subject]
  })
}

test "each of someone's tickets is counted on its own question, and mailed even after an outage" {
  play(() => {
    (roof, admin) = (Campus(), signed_in("admin"))
    lifts = roof.post_another("Lifts?", it => { it.seats.staff = 0 })
    roof.volunteer("ann", :student).send(lifts.entering())
    scenarios.set_peer("smtp", :down)
    for group in [Group.teacher, Group.staff] {
      admin.send(Server.people.set_group(id_of(admin, "ann"), group))
    }

    set_disabled("ann", true)
    expect roof.disclosed(:admin_changes)
      == ["Admins removed 1 ticket.", "Admins moved a ticket to another group 2 times."]
    expect lifts.disclosed(:admin_changes)
      == ["Admins removed 1 ticket.", "Admins moved a ticket to another group 1 time."]

    wait(day * 2)
    scenarios.set_peer("smtp", :ok)
    since = checkpoint()
    wait(1h)
    expect subjects("ann", since).sorted()
      == [moved_subject, moved_subject, moved_subject, removed_subject, removed_subject]
  })
}

test "admins who act at once count each ticket once" {
  play(() => {
    (campus, admins) = (Campus(), [signed_in("admin"), invited("al", :admin).0])
    (_, since) = (campus.volunteers(students: 3, teachers: 0, staff: 0), checkpoint())
    ids = [1, 2, 3].map(n => id_of(admins[0], "student{n}"))
    replies =
      tasks.map_index(6, i => admins[i % 2].post_call(Server.people.set_disabled(ids[i % 3], true)))
    expect replies.all(reply => reply.status() == 200)
    expect campus.disclosed(:admin_changes) == ["Admins removed 3 tickets."]
    for n in 1..=3 { expect subjects("student{n}", since) == [removed_subject] }
  })
}

// ## People who are disabled after the draw

// A panel with this many seats has just been drawn from three students. Returns them in its order.
fn drawn_from_three(seats: Int) -> (Campus, List<Text>) {
  campus = Campus(students: seats, teachers: 0, staff: 0)
  everyone = campus.volunteers(students: 3, teachers: 0, staff: 0)
  wait(day)
  (campus, campus.in_line(everyone, :student).map(member => name_of(member)))
}

test "once a panel has finished, its page tells of someone who was locked out of their seat" {
  play(() => {
    (campus, line) = drawn_from_three(seats: 1)
    for name in [copy line[0], copy line[2]] { set_disabled(name, true) }
    wait(12h)
    second = signed_in(line[1])
    second.send(Server.seats.accept(campus.id))
    expect campus.disclosed(:admin_changes).is_empty()
    second.send(Server.votes.cast(campus.id, 0, "Cost."))
    expect campus.disclosed(:admin_changes)
      == ["1 person was disabled while holding an invitation or a seat."]
  })
}

// The first in line has declined a panel's one seat at 10:00, while the reserve was disabled.
// Returns the reserve's name.
fn offered_while_disabled() -> (Campus, Text) {
  campus = Campus(students: 1, teachers: 0, staff: 0)
  everyone = campus.volunteers(students: 2, teachers: 0, staff: 0)
  wait(day + 30m)
  line = campus.in_line(everyone, :student)
  (reserve, since) = (name_of(line[1]), checkpoint())
  set_disabled(reserve, true)
  wait(30m)
  line[0].send(Server.seats.decline(campus.id))
  expect subjects(reserve, since).is_empty()
  (campus, reserve)
}

test "a reserve who was disabled when their turn came is told of it once they're enabled" {
  play(() => {
    ((campus, name), since) = (offered_while_disabled(), checkpoint())
    kill()
    start([])
    wait(1h)
    for _ in 0..2 {
      set_disabled(name, false)
      expect subjects(name, since) == [drawn_subject]
    }

    reserve = signed_in(name)
    expect campus.part_of(reserve).part is :invited(reply_by)
      and monday + day + 13h <= reply_by < monday + day + 13h + 1m
    reserve.send(Server.seats.accept(campus.id))
    reserve.send(Server.votes.cast(campus.id, 0, "Cost."))
    expect campus.disclosed(:admin_changes)
      == ["1 person was disabled while holding an invitation or a seat."]
  })
}

test "one who is enabled too late is mailed no invitation, even if the server hasn't yet ended it" {
  play(() => {
    ((_, name), admin, since) = (offered_while_disabled(), signed_in("admin"), checkpoint())
    enabling = Server.people.set_disabled(id_of(admin, name), false)
    if each(true, false) { wait(12h + 1m) } else { scenarios.move_clock(12h + 1m) }
    admin.send(enabling)
    expect not subjects(name, since).has(drawn_subject)
  })
}

test "admins who enable someone at once mail them each of their invitations once" {
  play(() => {
    (roof, admins) = (Campus(), [signed_in("admin"), invited("al", :admin).0])
    lifts = roof.post_another()
    roof.volunteer("ann", :student).send(lifts.entering())
    wait(day + 1m)
    set_disabled("ann", true)
    (enabling, since) = (Server.people.set_disabled(id_of(admins[0], "ann"), false), checkpoint())
    replies = tasks.map_index(4, i => admins[i % 2].post_call(enabling))
    expect replies.all(reply => reply.status() == 200)
    expect subjects("ann", since) == [drawn_subject, drawn_subject]
    expect [roof.id, lifts.id].all(
      id => since.outgoing_calls("MAIL ann@").any(it => it.contains(id))
    )
  })
}

type Place = Int where 0 <= it <= 2

type Step =
  | disable(Place)
  | enable(Place)
  | accept(Place)
  | decline(Place)
  | vote(Place)
  | five_hours

type Steps = List<Step> where it.size <= 8

// What someone who watched the accounts and the drawn order all along would know, by place in line.
type Watcher {
  since: Checkpoint,
  disabled: Set<Int> = Set(),
  voted: Set<Int> = Set(),
  shut_out: Set<Int> = Set(),
  could_answer: List<Bool> = [false, false, false],
  mails_due: List<Int> = [0, 0, 0],
}

// Someone is mailed their invitation each time that they become able to answer it, and at no other.
fn Watcher.check_mail(edit self, campus: Campus, line: [Text]) {
  for place, standing in campus.standings(:student) {
    can_answer = standing == :invited and not @disabled.has(place)
    if can_answer and not @could_answer[place] { @mails_due[place] += 1 }
    @could_answer[place] = can_answer
  }

  expect line.map(name => subjects(name, @since).count(it => it == drawn_subject)) == @mails_due
}

fn Watcher.look(edit self, campus: Campus) {
  if campus.report().stage is not :sitting { return }
  for place, standing in campus.standings(:student) {
    if standing is some(:invited | :seated) and @disabled.has(place) and not @voted.has(place) {
      _ = @shut_out.add(place)
    }
  }
}

// Someone who is disabled can't sign in, and any other request may be refused.
fn Watcher.take_step(edit self, campus: Campus, line: [Text], step: Step) {
  match step {
    :disable(place) => {
      set_disabled(line[place], true)
      _ = @disabled.add(place)
    }
    :enable(place) => {
      set_disabled(line[place], false)
      _ = @disabled.swap_remove(place)
    }
    :accept(place) | :decline(place) | :vote(place) if @disabled.has(place) => {}
    :accept(place) => _ = signed_in(line[place]).post_call(Server.seats.accept(campus.id))
    :decline(place) => _ = signed_in(line[place]).post_call(Server.seats.decline(campus.id))
    :vote(place) => {
      voter = signed_in(line[place])
      _ = voter.post_call(Server.seats.accept(campus.id))
      reply = voter.post_call(Server.votes.cast(campus.id, 0, "Cost."))
      if reply.status() == 200 { _ = @voted.add(place) }
    }
    :five_hours => wait(5h)
  }

  @look(campus)
  @check_mail(campus, line)
}

// Takes these steps, lets the panel finish, and compares its page and mail with what was watched.
fn count_shut_out(seats: Int, steps: [Step]) -> Int {
  var watcher = Watcher { since: checkpoint() }
  (campus, line) = drawn_from_three(seats)
  watcher.check_mail(campus, line)
  for step in steps { watcher.take_step(campus, line, step) }
  if campus.report().stage is :sitting { expect campus.disclosed(:admin_changes).is_empty() }
  while campus.report().stage is :sitting { watcher.take_step(campus, line, :five_hours) }

  count = watcher.shut_out.size
  people = count.with_noun("person was", "people were")
  expect campus.disclosed(:admin_changes)
    == if count == 0 { [] } else { ["{people} disabled while holding an invitation or a seat."] }
  count
}

test "whatever happens to a panel, just those who were shut out are counted, and all who can answer are told" (
  has_two_seats: Bool,
  steps: Steps,
) {
  set_time_limit(5m)
  play(() => _ = count_shut_out(if has_two_seats { 2 } else { 1 }, steps))
}

test "each person counts once, however briefly or early they were disabled, unless they had voted" {
  play(() => {
    (steps, count): (List<Step>, Int) = each(
      ([:disable(0), :enable(0), :disable(0), :enable(0), :vote(0)], 1),
      ([:accept(0), :disable(0)], 1),
      ([:vote(0), :disable(0)], 0),
      ([:decline(0), :disable(0)], 0),
      ([:disable(2), :decline(0), :enable(2), :vote(2)], 1),
      ([:disable(2), :enable(2), :decline(0)], 0),
      ([:disable(0), :disable(1), :disable(2)], 3),
    )
    expect count_shut_out(seats: 2, steps) == count
  })
}

test "someone who was disabled while the draw was overdue is counted" {
  play(() => {
    campus = Campus(students: 1, teachers: 0, staff: 0)
    _ = campus.volunteer("ann", :student)
    admin = signed_in("admin")
    disabling = Server.people.set_disabled(id_of(admin, "ann"), true)
    scenarios.move_clock(day)
    admin.send(disabling)
    expect campus.record().drawn is none
    wait(day)
    expect campus.disclosed(:admin_changes)
      == ["1 person was disabled while holding an invitation or a seat."]
  })
}

test "a seat isn't held past its deadline, even if the server hasn't yet acted on it" {
  terms = library_terms("library")
  (standing, deadline) =
    each((Standing.invited, terms.draw_at + 12h), (Standing.seated, terms.decide_by))
  offer = Offer { member_id: "ann", group: :student, standing, reply_by: terms.draw_at + 12h }
  saved = Question {
    manager_id: "mo",
    posted_at: monday,
    terms,
    seal: "",
    stage: :sitting,
    panel: Panel { offers: [offer] },
  }

  expect saved.keeps_seat_for("ann", deadline - 1ms) and not saved.keeps_seat_for("ann", deadline)
}
