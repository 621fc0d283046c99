import test_tabs { css }
import server/scenarios { TestClient, anonymous, checkpoint, day, wait }
import ./account
import ./helpers/accounts { id_of, invited, joined, signed_in }
import ./helpers/campus { Campus, added_building, library_terms }
import ./helpers/inboxes { mailed_code }
import ./helpers/rolls { load_roll }
import ./main { play }
import ./people
import ./reset
import ./buildings
import ./manage
import ./seats

test "an admin invites a manager, demotes them, and disables them" with scenarios, test_tabs {
  play(() => {
    (office, since) = (signed_in("admin").open_tab("/account"), checkpoint())
    office.click("People")
    office.click("Invite someone")
    office.type("Their name", "ann")
    office.type("Their email", "ann@example.com")
    office.type("Their role", "manager")
    office.click("Invite")
    anonymous().send(Server.reset.set_password(mailed_code("ann", since), "a-password"))

    ann = signed_in("ann")
    ann.send(Server.buildings.add("Gym"))
    office.click("Change ann@example.com")
    office.click(css("dialog button", text: "Member"))
    expect ann.send(Server.buildings.add("Pool")) fails e and e.kind is :forbidden
    office.click("Disable account")
    expect ann.send(Server.buildings.add("Pool")) fails e and e.kind is :signed_out
  })
}

test "a manager can't list people, invite them, give roles or disable anyone" with scenarios {
  play(() => {
    ((ann, _), (_, bo_id)) = (invited("ann", :manager), invited("bo"))
    expect ann.send(Server.people.list()) fails e and e.kind is :forbidden
    expect ann.send(Server.people.invite("cy", "cy@example.com", :member)) fails e
      and e.kind is :forbidden
    expect ann.send(Server.people.set_role(bo_id, :manager)) fails e and e.kind is :forbidden
    expect ann.send(Server.people.set_disabled(bo_id, true)) fails e and e.kind is :forbidden
  })
}

test "an admin can disable another, even the first, but not themselves" with scenarios {
  play(() => {
    ((ann, ann_id), first) = (invited("ann", :admin), signed_in("admin"))
    ann.send(Server.people.set_disabled(id_of(ann, "admin"), true))
    expect first.send(Server.people.list()) fails e and e.kind is :signed_out
    expect ann.send(Server.people.set_disabled(ann_id, true)) fails e and e.kind is :forbidden
  })
}

// ## An admin who has posted a question

// Returns a question with one seat, for a student, whose manager is also an admin.
fn posted_by_an_admin() -> Campus {
  (campus, admin) = (Campus(students: 1, teachers: 0, staff: 0), signed_in("admin"))
  admin.send(Server.people.set_role(id_of(admin, "mo"), :admin))
  campus
}

test "an admin can't weed out the volunteers for their own question" with scenarios {
  play(() => {
    campus = posted_by_an_admin()
    _ = campus.volunteers(students: 2, teachers: 0, staff: 0)
    id = id_of(campus.mo, "student1")
    weeding = each(
      Server.people.set_disabled(id, true),
      Server.people.set_role(id, :manager),
      Server.people.set_group(id, :staff),
    )
    expect campus.mo.send(weeding) fails e and e.kind is :forbidden
    wait(day)
    expect campus.standings(:student) == [some(:invited), none]
  })
}

test "an admin can't lock out someone who is drawn for their own question" with scenarios {
  play(() => {
    campus = posted_by_an_admin()
    ann = campus.volunteer("ann", :student)
    wait(day)
    expect campus.mo.send(Server.people.set_disabled(id_of(campus.mo, "ann"), true)) fails e
      and e.kind is :forbidden
    ann.send(Server.seats.accept(campus.id))
  })
}

test "that admin is told why, and has their say again once it has ended" with scenarios, test_tabs {
  play(() => {
    (campus, _) = (posted_by_an_admin(), invited("ann"))
    office = campus.mo.open_tab("/new")
    expect office.has_text(css(".alert"), "only another admin can change")
    for target in ["People", "Change ann@example.com", "Disable account"] { office.click(target) }
    expect office.screen().contains("A question that you posted is under way")
    for target in ["Done", "Invite someone"] { office.click(target) }
    office.type("Their name", "Bo")
    office.type("Their email", "bo@example.com")
    office.click("Invite")
    expect office.screen().contains("A question that you posted is under way")

    if each(true, false) {
      campus.mo.send(Server.manage.withdraw(campus.id, "No need."))
    } else {
      wait(day)
    }

    campus.mo.send(Server.people.set_disabled(id_of(campus.mo, "ann"), true))
  })
}

test "an admin can't keep anyone out of their own draw by an invitation" with scenarios {
  play(() => {
    (library, admin, (al, _)) =
      (added_building("Library"), signed_in("admin"), invited("al", :admin))
    load_roll("email,group,buildings\ndi@example.com,student,Library")
    invited_at = checkpoint()
    admin.send(Server.people.invite("Gil", "gil@example.com", :manager))
    link = mailed_code("gil", invited_at)
    campus = Campus {
      mo: admin,
      library,
      id: admin.send(Server.manage.post(library_terms(library))),
    }

    wait(1m)

    (everyone, since) = (admin.send(Server.people.list()), checkpoint())
    for attempt in [
      Server.people.invite("Di", "di@example.com", :manager),
      Server.people.invite("Di", "di+2@example.com", :member),
      Server.people.invite("Gil", "gil@example.com", :admin),
      Server.people.withdraw(id_of(admin, "gil")),
    ] {
      expect admin.send(attempt) fails e
        and e.kind is :forbidden
        and e.message.contains("under way")
    }

    wait(1m)
    expect admin.send(Server.people.list()) == everyone and since.outgoing_calls("MAIL").is_empty()
    joined("di").send(campus.entering())
    anonymous().send(Server.reset.set_password(link, "a-password"))
    expect signed_in("gil").send(Server.account.me()) is some(gil)
      and gil.is_manager
      and not gil.is_admin

    invite_and_delete(al)
    if each(true, false) {
      admin.send(Server.manage.withdraw(campus.id, "No need."))
    } else {
      wait(day * 2)
    }

    invite_and_delete(admin)
  })
}

fn invite_and_delete(admin: TestClient) {
  admin.send(Server.people.invite("Hal", "hal@example.com", :member))
  admin.send(Server.people.withdraw(id_of(admin, "hal")))
}
