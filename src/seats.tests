import tasks
import test_tabs { css }
import server/scenarios { anonymous, day, wait }
import ../share/groups { Group }
import ./helpers/accounts { joined }
import ./helpers/campus { Campus }
import ./main { play }

with scenarios

test "a declined seat goes down its own group's line, and then stays empty" {
  play(() => {
    campus = Campus(students: 1, teachers: 1, staff: 0)
    everyone = campus.volunteers(students: 3, teachers: 2, staff: 0)
    wait(day)
    teachers = campus.in_line(everyone, :teacher)
    teachers[0].send(Server.seats.decline(campus.id))
    expect campus.standings(:teacher) == [some(:declined), some(:invited)]

    // Accepting doesn't stop someone from stepping down later.
    teachers[1].send(Server.seats.accept(campus.id))
    teachers[1].send(Server.seats.decline(campus.id))
    expect campus.standings(:student) == [some(:invited), none, none]
    expect campus.seat_counts() == [(0, 1, 0), (0, 0, 1), (0, 0, 0)]
  })
}

test "only someone with a seat on offer can answer, and each other is told why" {
  play(() => {
    campus = Campus(students: 2, teachers: 0, staff: 0)
    (everyone, stranger) = (campus.volunteers(students: 5, teachers: 0, staff: 0), joined("zed"))
    expect everyone[0].send(Server.seats.accept(campus.id)) fails e and e.kind is :forbidden
    wait(day)
    line = campus.in_line(everyone, :student)
    line[0].send(Server.seats.decline(campus.id))
    wait(12h + 1m)
    refusals = [
      (copy line[0], "You gave up this seat."),
      (stranger, "You haven't been offered a seat on this panel."),
      (copy campus.mo, "You haven't been offered a seat on this panel."),
    ]

    for (person, message) in refusals {
      expect person.send(Server.seats.accept(campus.id)) fails e and e.message == message
      expect person.send(Server.seats.decline(campus.id)) fails e and e.message == message
    }

    expect line[1].send(Server.seats.accept(campus.id)) fails e
      and e.message
        == "Your time to answer has run out, and your group's seats are all taken or offered to others."
    expect line[1].send(Server.seats.decline(campus.id)) fails e
      and e.message == "Your time to answer has run out."
  })
}

test "two people who decline at once, each twice, pass on exactly two seats" {
  play(() => {
    campus = Campus(students: 2, teachers: 0, staff: 0)
    everyone = campus.volunteers(students: 5, teachers: 0, staff: 0)
    wait(day)
    line = campus.in_line(everyone, :student)
    replies = tasks.map_index(4, i => line[i % 2].post_call(Server.seats.decline(campus.id)))
    expect replies.count(reply => reply.status() == 200) == 2
    expect campus.standings(:student)
      == [some(:declined), some(:declined), some(:invited), some(:invited), none]
    expect line[4].send(Server.seats.accept(campus.id)) fails e and e.kind is :forbidden
  })
}

test "a seat is passed on once, even if the server crashes or its disk fails" {
  play(() => {
    campus = Campus(students: 1, teachers: 0, staff: 0)
    everyone = campus.volunteers(students: 3, teachers: 0, staff: 0)
    wait(day)
    same_call = campus.in_line(everyone, :student)[0].with_header("idempotency-key", "declining")
    _ = simulate(() => same_call.post_call(Server.seats.decline(campus.id)))
    same_call.send(Server.seats.decline(campus.id))
    expect campus.standings(:student) == [some(:declined), some(:invited), none]
  })
}

// ## Through the page

test "someone who is waiting moves up, is invited, and accepts" with test_tabs {
  play(() => {
    campus = Campus(students: 1, teachers: 1, staff: 0)
    everyone = campus.volunteers(students: 3, teachers: 2, staff: 0)
    wait(day)
    line = campus.in_line(everyone, :student)
    (first, third) = (campus.tab_of(line[0]), campus.tab_of(line[2]))
    expect third.has_text(css(".own-part"), "1 person from your group is ahead of you.")
    first.click("Decline")
    first.click("Give up the seat")
    wait(5s)
    expect first.is_visible("You gave up your seat")
      and third.has_text(css(".own-part"), "You're next in line.")
    line[1].send(Server.seats.decline(campus.id))
    wait(5s)
    expect third.has_text(css(".own-part"), "Answer by Mar 2, 2027, 9:00 PM")
    third.click("Accept the seat")
    expect campus.standings(:student) == [some(:declined), some(:declined), some(:seated)]
  })
}

test "a visitor sees each group's seats, before the draw and after it" with test_tabs {
  play(() => {
    campus = Campus(students: 3, teachers: 2, staff: 1)
    everyone = campus.volunteers(students: 5, teachers: 1, staff: 0)
    early = campus.tab_of(anonymous())
    expect early.texts(css(".makeup span")) == ["3 seats", "2 seats", "1 seat"]
    expect early.count(css(".seat.is-open")) == 6
    early.close()

    wait(day)
    students = campus.in_line(everyone, :student)
    students[0].send(Server.seats.decline(campus.id))
    for student in students[1..3] { student.send(Server.seats.accept(campus.id)) }
    tab = campus.tab_of(anonymous())
    expect tab.texts(css(".makeup span"))
      == ["2 of 3 seated, 1 invited", "0 of 2 seated, 1 invited, 1 empty", "0 of 1 seated, 1 empty"]
    expect tab.texts(css(".makeup small"))
      == ["5 volunteers, 1 passed up a seat", "1 volunteer", "0 volunteers"]
    expect tab.attribute(css(".round-table"), "aria-label") == "2 of 6 seated"
    expect tab.count(css(".seat.group-student.is-seated")) == 2
    expect tab.count(css(".seat.is-invited")) == 2 and tab.count(css(".seat.is-empty")) == 2
    expect tab.count(css(".seat.group-staff.is-empty")) == 1
  })
}

test "a place in reserve counts only the people ahead in the same group" {
  play(() => {
    campus = Campus(students: 1, teachers: 1, staff: 0)
    everyone = campus.volunteers(students: 4, teachers: 4, staff: 0)
    wait(day)
    for group in [Group.student, Group.teacher] {
      reserves = campus.in_line(everyone, group)[1..].map(member => campus.part_of(member).part)
      expect reserves == [:waiting(0), :waiting(1), :waiting(2)]
    }
  })
}

test "a late invitation ends when voting does, and each person sees how it ended for them"
    with test_tabs {
  play(() => {
    campus = Campus(students: 1, teachers: 0, staff: 0)
    everyone = campus.volunteers(students: 3, teachers: 0, staff: 0)
    wait(day)
    line = campus.in_line(everyone, :student)
    line[0].send(Server.seats.accept(campus.id))
    wait(day * 3 - 1h)
    line[0].send(Server.seats.decline(campus.id))
    expect campus.part_of(line[1]).part == :invited(campus.report().terms.decide_by)

    wait(1h)
    expect campus.tab_of(line[1]).is_visible("Your invitation ran out")
    last = campus.tab_of(line[2])
    expect last.is_visible("Your turn didn't come")
    expect last.texts(css(".makeup span")) == ["0 of 1 seated, 1 empty"]
    expect last.texts(css(".makeup small")) == ["3 volunteers, 2 passed up a seat"]
  })
}
