import test_tabs { css }
import server/scenarios { anonymous, day, wait }
import ./helpers/accounts { id_of, signed_in }
import ./helpers/campus { Campus }
import ./main { play }
import ./people
import ./seats
import ./votes

with scenarios

test "two panelists talk, and see each other's names and messages" with test_tabs {
  play(() => {
    campus = Campus()
    panel = campus.seated(students: 1, teachers: 1)
    (student, teacher) = (campus.tab_of(panel[0]), campus.tab_of(panel[1]))
    student.type("Your message", "When are exams?")
    student.click("Send")
    teacher.type("Your message", "In April.")
    teacher.click("Send")
    wait(5s)
    expect student.texts(css(".remark strong")) == ["student1", "teacher1"]
    expect student.texts(css(".remark p")) == ["When are exams?", "In April."]
    expect student.has_text(css(".audience"), "teacher1 (teacher)")
      and student.value("Your message") == ""
    expect not campus.tab_of(campus.mo).is_visible("The panel's discussion")
  })
}

test "nobody reads or writes there without a seat that they've accepted and kept" {
  play(() => {
    campus = Campus(students: 3, teachers: 0, staff: 0)
    everyone = campus.volunteers(students: 5, teachers: 0, staff: 0)
    wait(day)
    line = campus.in_line(everyone, :student)
    for member in line[..2] { member.send(Server.seats.accept(campus.id)) }
    line[1].send(Server.seats.decline(campus.id))
    expect line[0].send(Server.room.get(campus.id))?.panelists.size == 1
    expect anonymous().send(Server.room.get(campus.id)) is none
    for outsider in line[1..] + [campus.mo, signed_in("admin")] {
      expect outsider.send(Server.room.get(campus.id)) is none
      expect outsider.send(Server.room.say(campus.id, "Vote for A!")) fails e
        and e.kind is :forbidden
    }
  })
}

test "someone who steps down leaves their message behind, and can't read it" with test_tabs {
  play(() => {
    campus = Campus()
    [leaver, stayer] = campus.seated(students: 2, teachers: 0) else panic("there are two")
    leaver.send(Server.room.say(campus.id, "Nights!"))
    leaver.send(Server.seats.decline(campus.id))

    tab = campus.tab_of(stayer)
    expect tab.texts(css(".remark strong")) == ["student1"]
      and tab.texts(css(".remark p")) == ["Nights!"]
    expect tab.has_text(css(".audience"), "student2")
      and not tab.has_text(css(".audience"), "student1")
    expect leaver.send(Server.room.get(campus.id)) is none
      and not campus.tab_of(leaver).is_visible("Nights!")
  })
}

test "each panelist has a limit of their own, and a finished panel's room can only be read" {
  play(() => {
    campus = Campus()
    (panel, saying) =
      (campus.seated(students: 2, teachers: 0), Server.room.say(campus.id, "Nights!"))
    for _ in 0..100 { panel[0].send(saying) }
    expect panel[0].send(saying) fails e and e.message.contains("the most for one panel")
    panel[1].send(saying)
    wait(day * 3)
    expect panel[1].send(saying) fails e and e.message == "This panel has finished."
    expect panel[1].send(Server.room.get(campus.id))?.remarks.size == 101
  })
}

test "a panelist keeps their seat if they're made a manager, or disabled" {
  play(() => {
    (campus, admin) = (Campus(), signed_in("admin"))
    _ = campus.seated(students: 2, teachers: 0)
    admin.send(Server.people.set_role(id_of(admin, "student1"), :manager))
    admin.send(Server.people.set_disabled(id_of(admin, "student2"), true))
    promoted = signed_in("student1")
    expect promoted.send(Server.room.get(campus.id))?.panelists.size == 2
    promoted.send(Server.votes.cast(campus.id, 0, "Cost."))
    expect campus.report().stage is :sitting
  })
}
