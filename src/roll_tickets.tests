// What loading a roll does to the questions and their tickets.
import tasks
import test_tabs
import server/scenarios { TestClient, checkpoint, day, start, wait }
import ../share/groups { Group }
import ./helpers/accounts { invited, signed_in }
import ./helpers/campus { Campus, added_building, wednesday }
import ./helpers/inboxes { moved_subject, removed_subject, subjects }
import ./helpers/rolls { load_roll, loading, roll_a, roll_b }
import ./manage
import ./main { play }
import ./roll
import ./seats
import ./votes

with scenarios, test_tabs

// Returns a question with no seats for staff, and Ann, Bo, Cy, Di, Ed and Hal, who hold its
// tickets.
fn six_volunteers() -> (Campus, List<TestClient>) {
  (campus, _) = (Campus(staff: 0), added_building("Pool"))
  stated: List<(Text, Group)> = [
    ("ann+lot", :student), ("bo", :teacher), ("cy", :teacher), ("di", :student), ("ed", :teacher),
    ("hal", :student),
  ]
  everyone = stated.map(((name, group)) => campus.volunteer(name, group))
  (campus, everyone)
}

fn tickets(campus: Campus, everyone: [TestClient]) -> List<Int?> {
  everyone.map(member => campus.part_of(member).ticket)
}

fn removed_and_moved(campus: Campus) -> (Int, Int) {
  report = campus.report()
  (report.tickets_removed, report.tickets_moved)
}

test "a load removes or moves the tickets that don't fit it, and counts and mails each once" {
  play(() => {
    ((campus, everyone), since) = (six_volunteers(), checkpoint())
    for _ in 1..=2 {
      load_roll(roll_a)
      expect tickets(campus, everyone) == [1, 2, 3, none, none, none]
      expect campus.volunteer_counts() == [2, 1, 0] and removed_and_moved(campus) == (3, 1)
      expect subjects("bo", since) == [moved_subject]
      for name in ["di", "ed", "hal"] { expect subjects(name, since) == [removed_subject] }
      mails = since.outgoing_calls("MAIL")
      expect mails.size == 4
        and mails.all(it => it.contains("roll") and not it.contains("changed your"))
    }
  })
}

test "a later load brings no ticket back, though its owner can take a new one" {
  play(() => {
    (campus, everyone) = six_volunteers()
    for file in [roll_a, roll_b] { load_roll(file) }
    expect tickets(campus, everyone) == [1, none, none, none, none, none]
    everyone[5].send(campus.entering())
    expect campus.part_of(everyone[5]).ticket == 7 and removed_and_moved(campus) == (5, 1)
  })
}

test "once a draw's time has come, someone who is dropped or regrouped still sits and votes" {
  play(() => {
    ((campus, everyone), admin) = (six_volunteers(), signed_in("admin"))
    load_roll(roll_a)
    (loading_b, is_overdue) = (loading(admin, roll_b), each(false, true))
    if is_overdue { scenarios.move_clock(day) } else { wait(day) }

    // An overdue draw is made just after the next change, which is this load.
    expect (campus.record().drawn is none) == is_overdue
    admin.send(loading_b)
    expect campus.volunteer_counts() == [2, 1, 0] and removed_and_moved(campus) == (3, 1)

    wait(1h)
    for member in everyone[1..3] {
      member.send(Server.seats.accept(campus.id))
      member.send(Server.votes.cast(campus.id, 0, "Cost."))
    }

    expect campus.seat_counts() == [(1, 1, 0), (1, 0, 0), (0, 0, 0)]
      and campus.report().votes_cast == 2
  })
}

test "of older accounts at one mailbox, only the one with the roll's address keeps a ticket" {
  play(() => {
    (campus, _) = (Campus(), added_building("Pool"))
    everyone =
      ["bo+2", "bo", "cy+1", "cy+2"].map(name => campus.earlier_volunteer("{name}@example.com"))
    load_roll(roll_a)
    expect everyone.map(it => it.post_call(campus.entering()).status()) == [403, 200, 403, 403]
    expect tickets(campus, everyone) == [none, 2, none, none]
      and removed_and_moved(campus) == (3, 0)
  })
}

test "someone whom ADMIN_EMAIL takes off the roll loses their ticket, and is told" {
  play(() => {
    (campus, everyone) = six_volunteers()
    load_roll(roll_a)
    since = checkpoint()
    for name in ["ann", "bo+admin"] { start(["ADMIN_EMAIL={name}@example.com"]) }
    expect tickets(campus, everyone[..3]) == [none, 2, 3] and removed_and_moved(campus) == (4, 1)
    expect subjects("ann+lot", since) == [removed_subject]
  })
}

// ## A question's page

fn checked(totals: Str) -> Text {
  "Volunteers are checked against the campus's roll. It lists {totals} of the staff for this building."
}

fn were_checked(totals: Str) -> Text {
  "Volunteers were checked against the campus's roll. It listed {totals} of the staff for this building."
}

fn loaded(times: Str) -> Text {
  "A roll was loaded {times} while this question took volunteers."
}

const totals_a = "2 students, 2 teachers and 1"

test "a page gives the roll's totals and counts its loads, until the draw" {
  play(() => {
    (roof, everyone) = six_volunteers()
    expect roof.disclosed(:roll_facts)
      == ["Volunteers state their own group, with no roll to check it."]
    for times in ["1 time", "2 times"] {
      load_roll(roll_a)
      expect roof.disclosed(:roll_facts) == [checked(totals_a), loaded(times)]
      expect roof.disclosed(:admin_changes) == [
        "Admins removed 3 tickets, by loading a roll or changing an account.",
        "Admins moved a ticket to another group 1 time, by loading a roll or changing an account.",
      ]
    }

    wait(day)
    load_roll(roll_b)
    expect roof.disclosed(:roll_facts) == [were_checked(totals_a), loaded("2 times")]
    lifts = roof.post_another("Lifts?", it => { it.draw_at = wednesday })
    expect lifts.disclosed(:roll_facts) == [checked("2 students, 1 teacher and 2")]
    everyone[5].send(lifts.entering())
    expect everyone[1].send(lifts.entering()) fails e
      and e.message.contains("aren't on the campus's roll")
  })
}

test "a question that was drawn or withdrawn before the first load says so for good" {
  play(() => {
    (campus, _) = six_volunteers()
    if each(true, false) {
      wait(day)
    } else {
      campus.mo.send(Server.manage.withdraw(campus.id, "Mended."))
    }

    before = campus.report()
    load_roll(roll_a)
    expect campus.report() == before
    expect campus.disclosed(:roll_facts)
      == ["Volunteers stated their own group, with no roll to check it."]
  })
}

test "a question that's moved takes its new building's totals, which a withdrawal fixes" {
  play(() => {
    (campus, pool) = (Campus(), added_building("Pool"))
    load_roll(roll_a)
    campus.revise(it => { it.building_id = pool })
    campus.mo.send(Server.manage.withdraw(campus.id, "Mended."))
    load_roll(roll_a.replace("Library", "Pool"))
    expect campus.disclosed(:roll_facts)
      == [were_checked("2 students, 0 teachers and 0"), loaded("1 time")]
  })
}

// ## Crashes and races

test "a load is saved whole or not at all, and once, even if the server crashes or its disk fails" {
  set_time_limit(3m)
  play(() => {
    ((campus, _), admin) = (six_volunteers(), signed_in("admin"))
    (loading_a, same_call) =
      (loading(admin, roll_a), admin.with_header("idempotency-key", "loading"))
    before = campus.report()
    _ = simulate(() => same_call.post_call(loading_a))
    found = (admin.send(Server.roll.size()), campus.report())
    same_call.send(loading_a)
    expect found == (0, before) or found == (7, campus.report())
    expect removed_and_moved(campus) == (3, 1) and campus.report().roll_loads == 1
  })
}

test "when admins load and people volunteer at once, just those on the roll end up with tickets" {
  play(() => {
    (campus, _) = (Campus(), added_building("Pool"))
    (admin, (al, _)) = (signed_in("admin"), invited("al", :admin))
    (bo, hal) = (campus.library_user("bo", :teacher), campus.library_user("hal", :staff))
    requests = [
      bo.new_call(campus.entering()),
      admin.new_call(loading(admin, roll_a)),
      hal.new_call(campus.entering()),
      al.new_call(loading(al, roll_a)),
    ]

    first = each(0..4)
    replies = tasks.map_index(4, i => requests[(first + i) % 4].send())
    expect replies.all(reply => reply.status() < 500)

    // The second admin had been shown 7 added, which was no longer true.
    expect campus.volunteer_counts() == [1, 0, 0] and campus.report().roll_loads == 1
  })
}

// ## Any rolls

data Listing { group: Group, uses_library: Bool, has_tag: Bool }

// What each of Ann, Bo and Cy is listed as, and whether they then try to volunteer.
type Loads = List<(Listing?, Listing?, Listing?, Bool)> where it.size <= 4

test "whatever rolls are loaded, the tickets, totals and mail are those of a plain model" (
  loads: Loads,
) {
  set_time_limit(5m)
  play(() => {
    (campus, _) = (Campus(staff: 0), added_building("Pool"))
    names: List<Text> = ["ann", "bo", "cy"]
    everyone = names.map(name => campus.volunteer(name, :student))
    since = checkpoint()
    var held: List<(Int, Group)?> = [(1, :student), (2, :student), (3, :student)]
    var mail = List.filled(3, List<Text>()), issued = 3
    for (ann, bo, cy, do_volunteer) in loads {
      var file = "email,group,buildings\ngil@example.com,staff,\n", users = List<Group?>()
      for i, listing in [ann, bo, cy] {
        users.push(if listing?.uses_library == true { listing?.group } else { none })
        Listing { group, uses_library, has_tag } = listing else continue
        tag = if has_tag { "+x" } else { "" }
        file += "{names[i]}{tag}@example.com,{group.name},{if uses_library { "Library" } else { "Pool" }}\n"
      }

      load_roll(file)
      for i, user in users {
        if do_volunteer { _ = everyone[i].post_call(campus.entering()) }
        match (copy held[i], user) {
          (some((number, was)), some(group)) if group != :staff => {
            if group != was { mail[i].push(moved_subject) }
            held[i] = (number, group)
          }
          (some(_), _) => {
            mail[i].push(removed_subject)
            held[i] = none
          }
          (none, some(group)) if group != :staff and do_volunteer => {
            issued += 1
            held[i] = (issued, group)
          }
          else => {}
        }
      }

      expect tickets(campus, everyone) == held.map(it => it?.0)
      expect campus.volunteer_counts() == Group.all.map(group => held.count(it => it?.1 == group))
      listed = campus.report().on_roll else panic("there's a roll")
      expect [listed.students, listed.teachers, listed.staff]
        == Group.all.map(group => users.count(it => it == group))
    }

    expect names.map(name => subjects(name, since).sorted()) == mail.map(it => it.sorted())
    sent = mail.flat_map(it => copy it)
    expect removed_and_moved(campus)
      == (sent.count(it => it == removed_subject), sent.count(it => it == moved_subject))
    expect campus.report().roll_loads == loads.size
  })
}
