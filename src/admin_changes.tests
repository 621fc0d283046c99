// What's shown and mailed when an admin's change to an account touches a question.
import test_tabs { css }
import server/scenarios { anonymous, checkpoint, day, wait }
import ./account { signed_in }
import ./campus { Campus }
import ./main { play }
import ./notices { subjects }
import ./people { id_of }

with scenarios, test_tabs

// What a visitor reads about admins on the question's page.
fn disclosed(campus: Campus) -> List<Text> {
  tab = campus.tab_of(anonymous())
  lines = tab.texts(css(".admin-changes p"))
  tab.close()
  lines
}

fn set_disabled(name: Str, is_disabled: Bool) {
  admin = signed_in("admin")
  admin.send(Server.people.set_disabled(id_of(admin, name), is_disabled))
}

const removed_subject = "Your ticket has been taken out of a draw"

test "an admin can't pick a panel unseen by disabling and enabling the other volunteers" {
  play(() => {
    campus = Campus(students: 1, teachers: 0, staff: 0)
    (_, since) = (campus.volunteers(students: 5, teachers: 0, staff: 0), checkpoint())
    for n in 1..=4 {
      for is_disabled in [true, false] { set_disabled("student{n}", is_disabled) }
    }

    wait(day)
    expect disclosed(campus) == ["Admins removed 4 tickets."]
    for n in 1..=4 { expect subjects("student{n}", since) == [removed_subject] }
  })
}
