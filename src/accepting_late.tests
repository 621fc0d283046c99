// What happens when someone comes back after their invitation has run out.
import tasks
import test_tabs { BrowserTab, css }
import server/scenarios { TestClient, anonymous, checkpoint, day, kill, start, wait }
import ./helpers/accounts { id_of, signed_in }
import ./helpers/campus { Campus, friday, wednesday }
import ./helpers/inboxes { finished_subject, subjects }
import ./helpers/rolls { load_roll }
import ./main { play }
import ./people
import ./room
import ./seats
import ./votes

with scenarios, test_tabs

const finished = "This panel has finished."

const no_empty_seat =
  "Your time to answer has run out, and your group's seats are all taken or offered to others."

fn wait_until(at: Moment) {
  wait(at - (Moment.epoch() + Duration.from_ms(checkpoint().at)))
}

// Checks the reason too, and that nothing about the question has changed.
fn expect_refused(campus: Campus, person: TestClient, why: Str) {
  tab = campus.tab_of(person)
  expect not tab.is_visible("Accept late")
  tab.close()

  before = scenarios.stored_rows("questions")
  expect person.send(Server.seats.accept(campus.id)) fails e and e.message == why
  expect scenarios.stored_rows("questions") == before
}

// ## With nobody in reserve

data Sitting { campus: Campus, ann: TestClient, bo: TestClient, cy: TestClient }

// It's Tuesday morning. The students Ann and Bo are seated, and Ann has written a message. Cy, the
// only teacher, is invited.
fn sitting() -> Sitting {
  campus = Campus(students: 2, teachers: 1, staff: 0)
  (ann, bo) = (campus.volunteer("ann", :student), campus.volunteer("bo", :student))
  cy = campus.volunteer("cy", :teacher)
  wait(day)
  for student in [copy ann, copy bo] { student.send(Server.seats.accept(campus.id)) }
  ann.send(Server.room.say(campus.id, "When are exams?"))
  Sitting { campus, ann, bo, cy }
}

// The same on Wednesday morning, when Cy has accepted late.
fn with_cy_seated() -> Sitting {
  scene = sitting()
  wait_until(wednesday)
  scene.cy.send(Server.seats.accept(scene.campus.id))
  scene
}

fn teachers_on(tab: BrowserTab) -> List<Text> {
  tab.texts(css(".makeup .group-teacher span")) + tab.texts(css(".makeup .group-teacher small"))
}

test "a teacher who missed her invitation has no part until she accepts late, and is then seated" {
  play(() => {
    Sitting { campus, ann, bo: _, cy } = sitting()
    wait_until(wednesday)
    (tab, anns_tab, since) = (campus.tab_of(cy), campus.tab_of(ann), checkpoint())
    expect tab.is_visible("Your invitation ran out")
    expect teachers_on(tab) == ["0 of 1 seated, 1 empty", "1 volunteer, 1 passed up a seat"]
    expect cy.send(Server.room.get(campus.id)) is none
    expect not anns_tab.has_text(css(".audience"), "cy (teacher)")
    for act in [
      Server.room.say(campus.id, "Wait for me."),
      Server.votes.cast(campus.id, 0, "Cost."),
      Server.seats.decline(campus.id),
    ] {
      expect cy.send(act) fails e and e.message == "Your time to answer has run out."
    }

    tab.click("Accept late")
    wait(1m)
    expect tab.is_visible("You're on the panel") and not tab.is_visible("Accept late")
    expect teachers_on(tab) == ["1 of 1 seated", "1 volunteer"]
    expect tab.texts(css(".remark p")) == ["When are exams?"]
    expect anns_tab.has_text(css(".audience"), "cy (teacher)")
    expect since.outgoing_calls("MAIL").is_empty() and campus.report().terms.decide_by == friday
    cy.send(Server.room.say(campus.id, "In April."))
    tab.click("See the drawn order")
    expect tab.texts(css(".status")) == ["Seated", "Seated", "Seated"]
  })
}

test "accepting again changes nothing, and nor does a restart" {
  play(() => {
    Sitting { campus, cy, .. } = with_cy_seated()
    saved = scenarios.stored_rows("questions")
    cy.send(Server.seats.accept(campus.id))
    kill()
    start([])
    wait(1m)
    expect scenarios.stored_rows("questions") == saved and campus.part_of(cy).part == :seated
  })
}

test "the panel waits for the vote of someone who accepted late, and counts it" {
  play(() => {
    Sitting { campus, ann, bo, cy } = with_cy_seated()
    ann.send(Server.votes.cast(campus.id, 0, "Cost."))
    bo.send(Server.votes.cast(campus.id, 1, "Exams."))
    wait(1h)
    expect campus.report().stage is :sitting
    cy.send(Server.votes.cast(campus.id, 1, "Dust."))
    tab = campus.tab_of(anonymous())
    expect tab.texts(css(".decision h2")) == ["Work nights"]
    expect tab.texts(css(".votes strong")) == ["1 vote", "2 votes", "0 votes"]
    expect tab.texts(css(".turnout")) == ["3 of 3 seats voted"]
  })
}

test "whoever declined, or accepted late and stepped down, stays out" {
  play(() => {
    Sitting { campus, cy, .. } = if each(true, false) { with_cy_seated() } else { sitting() }
    wait(1h)
    cy.send(Server.seats.decline(campus.id))
    wait(day)
    expect campus.report().stage is :sitting
    expect_refused(campus, cy, "You gave up this seat.")
  })
}

test "the panel doesn't wait for someone who hasn't come back, and then it's too late" {
  play(() => {
    Sitting { campus, ann, bo, cy } = sitting()
    wait_until(wednesday + 1h)
    for student in [ann, bo] { student.send(Server.votes.cast(campus.id, 0, "Cost.")) }
    expect campus.report().stage is :finished(_)
    wait(1h)
    expect_refused(campus, cy, finished)
  })
}

test "it can be accepted until voting ends, and the votes so far stand" {
  play(() => {
    Sitting { campus, ann, bo: _, cy } = sitting()
    ann.send(Server.votes.cast(campus.id, 0, "Cost."))
    if each(true, false) {
      wait_until(friday - 1m)
      campus.tab_of(cy).click("Accept late")
      expect campus.part_of(cy).part == :seated
    } else {
      wait_until(friday)
      expect cy.send(Server.seats.accept(campus.id)) fails e and e.message == finished
      wait(5s)
      expect_refused(campus, cy, finished)
    }

    wait(1m)
    expect campus.report().verdict?.reasons == [["Cost."], [], []]
  })
}

test "nobody else can accept it, and a later roll doesn't stop her" {
  play(() => {
    Sitting { campus, cy, .. } = sitting()
    wait_until(wednesday)
    for other in [copy campus.mo, campus.library_user("di", :teacher)] {
      expect_refused(campus, other, "You haven't been offered a seat on this panel.")
    }

    load_roll("email,group,buildings\nann@example.com,student,Library")
    campus.tab_of(cy).click("Accept late")
    cy.send(Server.votes.cast(campus.id, 1, "Dust."))
    expect campus.seat_counts() == [(2, 0, 0), (1, 0, 0), (0, 0, 0)]
    expect campus.report().votes_cast == 1
  })
}

test "someone who accepted late and is then disabled is counted as any other panelist is" {
  play(() => {
    (scene, admin) = (with_cy_seated(), signed_in("admin"))
    admin.send(Server.people.set_disabled(id_of(admin, "cy"), true))
    wait_until(friday + 1m)
    expect scene.campus.report().shut_out == 1
  })
}

test "someone who was promoted can accept late, and a vote stands if its voter is disabled" {
  play(() => {
    (Sitting { campus, ann, bo, cy: _ }, admin) = (sitting(), signed_in("admin"))
    ann.send(Server.votes.cast(campus.id, 0, "Cost."))
    wait_until(wednesday)
    admin.send(Server.people.set_role(id_of(admin, "cy"), :manager))
    admin.send(Server.people.set_disabled(id_of(admin, "ann"), true))

    (cy, since) = (signed_in("cy"), checkpoint())
    campus.tab_of(cy).click("Accept late")
    cy.send(Server.votes.cast(campus.id, 0, "Dust."))
    bo.send(Server.votes.cast(campus.id, 1, "Exams."))
    report = campus.report()
    expect report.verdict?.outcome == :chosen(0) and report.votes_cast == 3 and report.shut_out == 0
    for name in ["bo", "cy"] { expect subjects(name, since) == [finished_subject] }
    expect subjects("ann", since).is_empty()
  })
}

test "a late seat is taken once, even if the server crashes or its disk fails" {
  play(() => {
    Sitting { campus, cy, .. } = sitting()
    wait_until(wednesday)
    _ = simulate(() => cy.post_call(Server.seats.accept(campus.id)))
    cy.send(Server.seats.accept(campus.id))
    expect campus.standings(:teacher) == [some(:seated)]
  })
}

// ## With a reserve

// A student is seated, which keeps the panel sitting. Returns its two teachers in the drawn order,
// the first of whom has just been invited to their group's one seat.
fn with_reserve() -> (Campus, List<TestClient>) {
  campus = Campus(students: 1, teachers: 1, staff: 1)
  everyone = campus.volunteers(students: 1, teachers: 2, staff: 0)
  wait(day)
  everyone[0].send(Server.seats.accept(campus.id))
  (campus, campus.in_line(everyone, :teacher))
}

test "a seat that has gone down the line can't be taken back until it's empty" {
  play(() => {
    (campus, line) = with_reserve()
    wait(13h)
    tab = campus.tab_of(line[0])
    expect tab.has_text(css(".own-part"), "Your group's seats are all taken or offered to others.")
    expect_refused(campus, line[0], no_empty_seat)
    line[1].send(Server.seats.accept(campus.id))
    expect_refused(campus, line[0], no_empty_seat)

    line[1].send(Server.seats.decline(campus.id))
    wait(5s)
    tab.click("Accept late")
    expect campus.standings(:teacher) == [some(:seated), some(:declined)]
  })
}

test "the reserve isn't passed over when the server hasn't yet acted on the deadline" {
  play(() => {
    (campus, line) = with_reserve()
    scenarios.move_clock(12h)
    expect line[0].send(Server.seats.accept(campus.id)) fails e and e.message == no_empty_seat
    expect campus.standings(:teacher) == [some(:invited), none]
    wait(5s)
    expect campus.standings(:teacher) == [some(:lapsed), some(:invited)]
  })
}

test "of two who accept one empty seat at once, one gets it and the other is told why not" {
  play(() => {
    (campus, line) = with_reserve()
    wait(25h)
    first = each(0, 1)
    replies =
      tasks.map_index(2, i => line[(first + i) % 2].post_call(Server.seats.accept(campus.id)))
    expect replies.count(reply => reply.status() == 200) == 1
    expect replies.count(reply => reply.contains(no_empty_seat)) == 1
    expect campus.seat_counts() == [(1, 0, 0), (1, 0, 0), (0, 0, 1)]
  })
}
