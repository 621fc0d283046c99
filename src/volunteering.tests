import calls { Edit }
import tasks
import test_tabs { css }
import server/scenarios { anonymous, day, wait }
import ./helpers/accounts { id_of, joined, sign_in_by_form, signed_in }
import ./helpers/campus { Campus, added_building, library_terms, monday }
import ./main { play }
import ./people
import ./profile
import ./manage

with scenarios

test "a visitor signs in, says who they are, volunteers, and changes their mind" with test_tabs {
  play(() => {
    (campus, _) = (Campus(), joined("ann"))
    tab = anonymous().open_tab("/questions/{campus.id}")
    tab.click("Sign in to volunteer")
    sign_in_by_form(tab, "ann@example.com")
    for button in ["Teacher", "Save my group", "Yes, I use it", "Volunteer"] { tab.click(button) }
    expect tab.is_visible("You're in the draw") and tab.is_visible("Ticket 1")
    expect campus.volunteer_counts() == [0, 1, 0]
    tab.click("Take my name out")
    expect tab.is_visible("Volunteer") and campus.volunteer_counts() == [0, 0, 0]
  })
}

test "the server refuses everyone whom the page doesn't offer the button" {
  play(() => {
    (campus, ann) = (Campus(staff: 0), joined("ann"))
    expect anonymous().send(campus.entering()) fails e and e.kind is :signed_out
    expect ann.send(campus.entering()) fails e and e.message == "First say which group you're in."
    ann.send(Server.profile.choose_group(:staff))
    expect ann.send(campus.entering()) fails e
      and e.message == "This panel has no seats for your group."
    bo = joined("bo")
    bo.send(Server.profile.choose_group(:student))
    expect bo.send(campus.entering()) fails e
      and e.message == "Only people who use this building can volunteer."

    // Mo posted it, so being demoted doesn't let him in.
    expect campus.mo.send(campus.entering()) fails e
      and e.message.starts_with("Facilities managers can't")
    admin = signed_in("admin")
    admin.send(Server.people.set_role(id_of(admin, "mo"), :member))
    expect signed_in("mo").send(campus.entering()) fails e
      and e.message.starts_with("Facilities managers can't")
  })
}

test "people who volunteer at once, some twice, get one ticket each" {
  play(() => {
    campus = Campus()
    users = ["ann", "bo", "cy"].map(name => campus.library_user(name, :student))
    entering = campus.entering()
    replies = tasks.map_index(6, i => users[i % 3].post_call(entering))
    expect replies.all(reply => reply.status() == 200)
    expect users.map(user => campus.part_of(user).ticket else 0).sorted() == [1, 2, 3]
    expect campus.volunteer_counts() == [3, 0, 0]
  })
}

test "unticking a building keeps a ticket, and whoever leaves and comes back gets a new one"
    with test_tabs {
  play(() => {
    campus = Campus()
    (ann, _) = (campus.volunteer("ann", :student), campus.volunteer("bo", :student))
    ann.send(Server.profile.set_building(campus.library, false))
    expect campus.part_of(ann).ticket == 1
    ann.send(Server.volunteering.leave(campus.id))
    expect ann.send(campus.entering()) fails e
      and e.message == "Only people who use this building can volunteer."
    ann.send(Server.profile.set_building(campus.library, true))
    ann.send(campus.entering())
    expect campus.part_of(ann).ticket == 3 and campus.disclosed(:admin_changes).is_empty()
  })
}

test "nobody joins or leaves the draw once its time has come" {
  play(() => {
    campus = Campus()
    (ann, bo) = (campus.volunteer("ann", :student), campus.library_user("bo", :student))
    wait(day)
    expect bo.send(campus.entering()) fails e and e.message.starts_with("Volunteering has closed")
    expect ann.send(Server.volunteering.leave(campus.id)) fails e
      and e.message.starts_with("Volunteering has closed")
  })
}

test "nobody volunteers for wording that they haven't seen" {
  play(() => {
    campus = Campus()
    (ann, stale) = (campus.library_user("ann", :student), campus.entering())
    campus.revise(it => { it.title = "Demolish it?" })
    expect ann.send(stale) fails e and e.code == "changed_elsewhere"
  })
}

test "once someone has volunteered, the manager can only move the dates later" {
  play(() => {
    campus = Campus()
    _ = campus.volunteer("ann", :student)
    posted = library_terms(campus.library)
    for changed in [
      Terms { ..posted, title: "Demolish it?" },
      Terms { ..posted, draw_at: monday + 1h },
      Terms { ..posted, decide_by: monday + day * 3 },
      library_terms(campus.library, students: 1),
    ] {
      expect campus.mo.send(Server.manage.update(campus.id, Edit.of(posted, changed))) fails e
        and e.message.contains("only move its dates later")
    }

    later = Terms { ..posted, draw_at: monday + day * 2 }
    expect campus.mo.send(Server.manage.update(campus.id, Edit.of(posted, later))) == later
  })
}

test "a manager who is editing when the first volunteer comes can still postpone" with test_tabs {
  play(() => {
    campus = Campus()
    tab = campus.mo.open_tab("/questions/{campus.id}/edit")
    tab.type("Question", "Demolish it?")
    _ = campus.volunteer("ann", :student)
    wait(5s)
    expect tab.has_text(css(".alert"), "you can only move its dates later")
      and tab.texts(css("form h2")) == ["The dates"]
    tab.type("The draw", "2027-03-03T12:00")
    tab.click("Save")
    expect campus.report().terms == Terms { ..library_terms(campus.library), draw_at: monday + 51h }
  })
}

test "a postponement that's being typed when the first volunteer comes is saved" with test_tabs {
  play(() => {
    campus = Campus()
    tab = campus.mo.open_tab("/questions/{campus.id}/edit")
    tab.type("The draw", "2027-03-03T12:00")
    _ = campus.volunteer("ann", :student)
    wait(5s)
    tab.click("Save")
    expect campus.report().terms.draw_at == monday + 51h
  })
}

test "whatever is being typed then stays in its field, or is shown as not saved" with test_tabs {
  play(() => {
    campus = Campus()
    _ = added_building("Gym")
    tab = campus.mo.open_tab("/questions/{campus.id}/edit")
    tab.click("Add an option")
    (field, typed) = each(
      ("Building", "Gym"),
      ("Question", "Demolish it?"),
      ("Background", "It has leaked since May."),
      ("Option B", "Work weekends"),
      ("Details of option A", "It's the cheapest."),
      ("Option D", "Do nothing"),
      ("Students", "7"),
      ("Teachers", "8"),
      ("Staff", "9"),
      ("Hours to answer", "36"),
      ("The draw", "2027-03-03T12:00"),
      ("Voting ends", "2027-03-09T12:00"),
    )
    tab.type(field, typed)
    _ = campus.volunteer("ann", :student)
    wait(5s)

    is_date = field is "The draw" | "Voting ends"
    if is_date { expect tab.value(field) == typed }
    expect tab.texts(css(".unsaved li")) == if is_date { [] } else { ["{field}: {typed}"] }
    tab.click("Save")
    expect tab.address() == "/questions/{campus.id}"
  })
}
