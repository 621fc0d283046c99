import calls { Seen }
import json
import server/access_test { Customer }
import server/scenarios { Reply, TestClient, anonymous, checkpoint, day, wait }
import server/two_worlds
import ../share/lottery
import ../share/terms { Terms }
import ./helpers/accounts { id_of, invited, joined, name_of, signed_in }
import ./helpers/campus { Campus, added_building, library_terms, wednesday }
import ./helpers/rolls { loading, roll_a, upload }
import ./main { play }
import ./people
import ./roll { Changes }
import ./votes
import ./seats
import ./room
import ./manage
import ./profile
import ./volunteering

// This fails if a user can see or change what's another's, or use what's only for managers or
// admins. It finds each export by itself. What the app is meant to share is listed here.
test "each route keeps users apart" with scenarios {
  set_time_limit(5m)
  access_test.run(play, set_up_users, [
    :shared("/_calls/account/join"),
    :shared("/_calls/reset/*"),
    :shared("/_calls/buildings/list /_calls/questions/* /_calls/draws/*"),
    // Anyone may name any question or building, but only gets their own part in it.
    :shared_input(
      "/_calls/parts/in_question /_calls/volunteering/* /_calls/room/* /_calls/seats/* /_calls/votes/*",
      "id",
    ),
    :shared_input("/_calls/profile/set_building", "building_id"),
  ])
}

// The test above lets a `:shared` route send anything. This one plays a scene twice, changing only
// a secret, and fails if any route then sends an outsider something different.
test "only admins can tell what a member's email address is" with scenarios {
  set_time_limit(5m)
  two_worlds.run(play, worlds => {
    (admin, (bo, _)) = (signed_in("admin"), invited("bo"))
    _ = worlds.secretly_either(
      owner: admin,
      outsiders: [bo, anonymous()],
      () => admin.post_call(Server.people.invite("Ann", "ann@example.com", :member)),
      () => admin.post_call(Server.people.invite("Ann", "amy@example.com", :member)),
    )
    expect bo.send(Server.manage.post(library_terms("library"))) fails _
    try_roll(bo)
  })
}

// The seed is the same in both worlds, or its seal would differ. It's Bo's ticket that changes, and
// with it which of the two will get the only seat.
test "nobody can tell before the draw who is ahead in line" with scenarios {
  set_time_limit(5m)
  two_worlds.run(play, worlds => {
    campus = Campus(students: 1, teachers: 0, staff: 0)
    [ann, bo, cy] = ["ann", "bo", "cy"].map(name => campus.library_user(name, :student))
      else panic("there are three")
    line = lottery.order(saved_seed(campus), [1, 2, 3], ticket => ticket)
    _ = worlds.secretly_either(
      owner: bo,
      outsiders: [copy ann, signed_in("admin"), copy campus.mo, anonymous()],
      () => take_tickets(campus, line, [copy bo, copy ann, copy cy], leaver: cy),
      () => take_tickets(campus, line, [copy cy, copy ann, copy bo], leaver: cy),
    )
    expect campus.part_of(ann).ticket == line[1] and campus.volunteer_counts() == [2, 0, 0]
    try_roll(signed_in("admin"))
    try_posting(campus)
  })
}

data StoredSeed is json.Json { owner: Text, row: Text }

// Reads the seed as only someone with the server's data could.
fn saved_seed(campus: Campus) -> Text {
  [stored] = scenarios.stored_rows("seeds") else panic("there's one question")
  seed = json.decode<StoredSeed>(stored.value).row
  expect lottery.seal_of(seed) == campus.record().seal
  seed
}

// Gives each of `holders` the ticket that's at their place in `line`. Then one of them leaves.
fn take_tickets(campus: Campus, line: [Int], holders: [TestClient], leaver: TestClient) -> Reply {
  for ticket in line.sorted() {
    holders[line.find(ticket) else panic("it's in the line")].send(campus.entering())
  }

  leaver.post_call(Server.volunteering.leave(campus.id))
}

test "nobody else can tell how someone has voted while the panel is sitting" with scenarios {
  set_time_limit(5m)
  two_worlds.run(play, worlds => {
    campus = Campus()
    panel = campus.seated(students: 2, teachers: 1)
    _ = worlds.secretly_either(
      owner: panel[0],
      outsiders: [copy panel[1], signed_in("admin"), copy campus.mo, anonymous()],
      () => panel[0].post_call(Server.votes.cast(campus.id, 0, "It's cheaper.")),
      () => panel[0].post_call(Server.votes.cast(campus.id, 1, "Exams are coming.")),
    )
    try_roll(signed_in("admin"))
    try_posting(campus)
  })
}

test "a manager or a visitor can't tell who is on a panel, even when it has finished"
    with scenarios {
  set_time_limit(5m)
  two_worlds.run(play, worlds => {
    campus = Campus()
    (ann, bo) = (campus.library_user("ann", :student), campus.library_user("bo", :student))
    _ = worlds.secretly_either(
      owner: ann,
      outsiders: [copy campus.mo, anonymous()],
      () => sit_alone(campus, ann),
      () => sit_alone(campus, bo),
    )
    expect campus.report().verdict?.outcome == :chosen(0)
    try_posting(campus)
  })
}

fn sit_alone(campus: Campus, member: TestClient) -> Reply {
  member.send(campus.entering())
  wait(day)
  member.send(Server.seats.accept(campus.id))
  member.post_call(Server.votes.cast(campus.id, 0, "It's cheaper."))
}

test "while a panel sits, nobody can tell that someone who was disabled is on it" with scenarios {
  set_time_limit(5m)
  two_worlds.run(play, worlds => {
    (campus, admin) = (Campus(students: 1, teachers: 0, staff: 0), signed_in("admin"))
    everyone = campus.volunteers(students: 2, teachers: 0, staff: 0)
    wait(day)
    line = campus.in_line(everyone, :student)
    ids = line.map(member => id_of(admin, name_of(member)))
    (al, _) = invited("al", :admin)

    // Only those two can tell, since one of them is signed out.
    _ = worlds.secretly_either(
      owner: line[0],
      outsiders: [copy al, copy campus.mo, anonymous()],
      () => disable_briefly(admin, ids[0]),
      () => disable_briefly(admin, ids[1]),
    )
    try_posting(campus)
    try_roll(al)
    al.send(Server.people.invite("Bo", "bo@example.com", :member))
    al.send(Server.people.withdraw(id_of(al, "bo")))
  })
}

fn disable_briefly(admin: TestClient, id: Str) -> Reply {
  admin.send(Server.people.set_disabled(id, true))
  admin.post_call(Server.people.set_disabled(id, false))
}

test "nobody outside a panel can tell that it has had a discussion" with scenarios {
  set_time_limit(5m)
  two_worlds.run(play, worlds => {
    campus = Campus()
    (ann, bo) = (campus.volunteer("ann", :student), campus.volunteer("bo", :student))
    wait(day)
    ann.send(Server.seats.accept(campus.id))
    bo.send(Server.seats.decline(campus.id))
    _ = worlds.secretly(
      owner: ann,
      outsiders: [bo, copy campus.mo, anonymous()],
      () => ann.post_call(Server.room.say(campus.id, "Nights!")),
    )
    try_posting(campus)
  })
}

test "only admins can tell who else is on the roll, beyond its totals" with scenarios {
  set_time_limit(5m)
  two_worlds.run(play, worlds => {
    (campus, _, admin) = (Campus(), added_building("Pool"), signed_in("admin"))
    (bo, hal, _) = (campus.volunteer("bo", :student), joined("hal"), joined("cy"))
    other_roll = roll_a.replace("cy@", "ivy@").replace("di@", "cy@")
    _ = worlds.secretly_either(
      owner: admin,
      outsiders: [bo, hal, copy campus.mo, anonymous()],
      () => admin.post_call(loading(admin, roll_a)),
      () => admin.post_call(loading(admin, other_roll)),
    )
    try_posting(campus)
  })
}

test "previewing a roll doesn't tell an admin who has volunteered" with scenarios {
  set_time_limit(5m)
  two_worlds.run(play, worlds => {
    (campus, admin) = (Campus(), signed_in("admin"))
    (ann, bo) = (campus.library_user("ann", :student), campus.library_user("bo", :student))
    _ = worlds.secretly_either(
      owner: ann,
      outsiders: [copy admin],
      () => ann.post_call(campus.entering()),
      () => bo.post_call(campus.entering()),
    )
    try_roll(admin)
    _ = Campus { ..campus, mo: admin }.post_another()
  })
}

// The test can't make up a file, so the scene has to try one. These numbers get the load refused,
// since one that's saved is meant to show.
fn try_roll(outsider: TestClient) {
  file = upload("email,group,buildings\nann@example.com,student,Library")
  _ = outsider.post_call(Server.roll.preview(file))
  expect outsider.send(Server.roll.load(file, Seen.of(Changes {
    added: 9,
    dropped: 0,
    changed: 0,
  }))) fails _
}

// The test can't make up a question's terms, so the scene has to try posting for it.
fn try_posting(campus: Campus) {
  try_roll(campus.mo)
  _ = campus.post_another("Lifts?", it => { it.draw_at = wednesday })
}

// This is called for each of two users, on one server. If the test can't make an export work, it
// prints a line to add here, and a release waits for that.
fn set_up_users(name: Str) -> Customer {
  (user, signed_out, admin) = (joined(name), joined("old-{name}"), signed_in("admin"))
  expect signed_out.post("/_calls/sign_out", "").status() == 204
  ((manager, _), (leaver, leaver_id)) =
    (invited("manager-{name}", :manager), invited("left-{name}", :manager))
  manager.send(Server.profile.choose_group(:staff))
  leaver.send(Server.profile.choose_group(:teacher))
  take_part(name, user, manager)
  Customer {
    people: [user],
    staff: [copy admin, copy manager],
    staff_only: [
      "/_calls/people/*", "/_calls/roll/*", "/_calls/manage/*", "/_calls/buildings/add",
      "/_calls/buildings/remove",
    ],
    refused: [
      (signed_out, "/_calls/account/change_password"),
      (manager, "/_calls/people/* /_calls/roll/*"),
    ],
    leavers: [(leaver, admin.new_call(Server.people.set_disabled(leaver_id, true)))],
  }
}

// Leaves the user with a ticket for one question, and with a vote, a seat and an invitation in
// three more.
fn take_part(name: Str, user: TestClient, manager: TestClient) {
  hall = added_building("{name} Hall")
  user.send(Server.profile.choose_group(:student))
  user.send(Server.profile.set_building(hall, true))
  soon = Moment.epoch() + Duration.from_ms(checkpoint().at) + 10s
  ids = List.filled_by(4, n => {
    draw_at = if n == 0 { soon + day } else { soon }

    // The test varies a text that has the name in it, which it needs in order to post again.
    terms = Terms { ..library_terms(hall), title: "{name} question {n}", draw_at }
    id = manager.send(Server.manage.post(terms))
    user.send(Server.volunteering.enter(id, Seen.of(terms)))
    id
  })

  wait(11s)
  for id in ids[1..3] {
    user.send(Server.seats.accept(id))
    user.send(Server.room.say(id, "{name} has a doubt."))
  }

  user.send(Server.votes.cast(ids[1], 0, "It's cheaper."))
}
