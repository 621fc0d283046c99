// What loading a roll does to the questions and their tickets.
import test_tabs
import server/scenarios { TestClient, checkpoint, day, start, wait }
import ../share/groups { Group }
import ./account { signed_in }
import ./admin_changes { moved_subject, removed_subject }
import ./buildings { added_building }
import ./campus { Campus }
import ./main { play }
import ./notices { subjects }
import ./people { id_of }
import ./profile
import ./roll { load_roll, loading, roll_b }
import ./roll_file { roll_a }
import ./seats
import ./votes

with scenarios, test_tabs

// Returns a question with no seats for staff, and Ann, Bo, Cy, Di, Ed and Hal, who hold its
// tickets.
fn six_volunteers() -> (Campus, List<TestClient>) {
  (campus, _) = (Campus(staff: 0), added_building("Pool"))
  stated: List<(Text, Group)> = [
    ("ann+lot", :student), ("bo", :teacher), ("cy", :teacher), ("di", :student), ("ed", :teacher),
    ("hal", :student),
  ]
  everyone = stated.map(((name, group)) => campus.volunteer(name, group))
  (campus, everyone)
}

fn tickets(campus: Campus, everyone: [TestClient]) -> List<Int?> {
  everyone.map(member => campus.part_of(member).ticket)
}

fn removed_and_moved(campus: Campus) -> (Int, Int) {
  report = campus.report()
  (report.tickets_removed, report.tickets_moved)
}

test "a load removes or moves the tickets that don't fit it, and counts and mails each once" {
  play(() => {
    ((campus, everyone), since) = (six_volunteers(), checkpoint())
    for _ in 1..=2 {
      load_roll(roll_a)
      expect tickets(campus, everyone) == [1, 2, 3, none, none, none]
      expect campus.volunteer_counts() == [2, 1, 0] and removed_and_moved(campus) == (3, 1)
      expect subjects("bo", since) == [moved_subject]
      for name in ["di", "ed", "hal"] { expect subjects(name, since) == [removed_subject] }
      mails = since.outgoing_calls("MAIL")
      expect mails.size == 4
        and mails.all(it => it.contains("roll") and not it.contains("changed your"))
    }
  })
}

test "a later load brings no ticket back, though its owner can take a new one" {
  play(() => {
    (campus, everyone) = six_volunteers()
    for file in [roll_a, roll_b] { load_roll(file) }
    expect tickets(campus, everyone) == [1, none, none, none, none, none]
    everyone[5].send(campus.entering())
    expect campus.part_of(everyone[5]).ticket == 7 and removed_and_moved(campus) == (5, 1)
  })
}

test "once a draw's time has come, someone who is dropped or regrouped still sits and votes" {
  play(() => {
    ((campus, everyone), admin) = (six_volunteers(), signed_in("admin"))
    load_roll(roll_a)
    (loading_b, is_overdue) = (loading(admin, roll_b), each(false, true))
    if is_overdue { scenarios.move_clock(day) } else { wait(day) }

    // An overdue draw is made just after the next change, which is this load.
    expect (campus.record().drawn is none) == is_overdue
    admin.send(loading_b)
    expect campus.volunteer_counts() == [2, 1, 0] and removed_and_moved(campus) == (3, 1)

    wait(1h)
    for member in everyone[1..3] {
      member.send(Server.seats.accept(campus.id))
      member.send(Server.votes.cast(campus.id, 0, "Cost."))
    }

    expect campus.seat_counts() == [(1, 1, 0), (1, 0, 0), (0, 0, 0)]
      and campus.report().votes_cast == 2
  })
}

// Only ADMIN_EMAIL can still make an account like those that an earlier release let share a
// mailbox.
pub fn older_account(name: Str) -> TestClient {
  start(["ADMIN_EMAIL={name}@example.com"])
  admin = signed_in("admin")
  admin.send(Server.people.set_role(id_of(admin, name), :member))
  signed_in(name)
}

test "of older accounts at one mailbox, only the one with the roll's address keeps a ticket" {
  play(() => {
    (campus, _) = (Campus(), added_building("Pool"))
    everyone = ["bo+2", "bo", "cy+1", "cy+2"].map(name => older_account(name))
    for member in everyone {
      member.send(Server.profile.choose_group(:student))
      member.send(Server.profile.set_building(campus.library, true))
      member.send(campus.entering())
    }

    load_roll(roll_a)
    expect everyone.map(it => it.post_call(campus.entering()).status()) == [403, 200, 403, 403]
    expect tickets(campus, everyone) == [none, 2, none, none]
      and removed_and_moved(campus) == (3, 0)
  })
}

test "someone whom ADMIN_EMAIL takes off the roll loses their ticket, and is told" {
  play(() => {
    (campus, everyone) = six_volunteers()
    load_roll(roll_a)
    since = checkpoint()
    for name in ["ann", "bo+admin"] { start(["ADMIN_EMAIL={name}@example.com"]) }
    expect tickets(campus, everyone[..3]) == [none, 2, 3] and removed_and_moved(campus) == (4, 1)
    expect subjects("ann+lot", since) == [removed_subject]
  })
}
