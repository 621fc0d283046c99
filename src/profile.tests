import test_tabs { css }
import server/scenarios
import ./buildings
import ./helpers/accounts { id_of, joined, signed_in }
import ./helpers/campus { added_building }
import ./main { play }
import ./people

test "a member chooses their group and ticks their buildings" with scenarios, test_tabs {
  play(() => {
    (_, library, ann) = (added_building("Gym"), added_building("Library"), joined("ann"))
    tab = ann.open_tab("/account")
    tab.click("Teacher")
    tab.click("Save my group")
    for building in ["Gym", "Library", "Gym"] { tab.click(building) }
    tab.reload()
    expect tab.has_text(css("main"), "You're drawn as a teacher.")
    expect tab.is_checked("Library") and not tab.is_checked("Gym")
    expect ann.send(Server.profile.mine()) == Profile { group: :teacher, building_ids: [library] }
  })
}

test "only an admin can change a group once it's chosen" with scenarios, test_tabs {
  play(() => {
    (ann, admin) = (joined("ann"), signed_in("admin"))
    ann.send(Server.profile.choose_group(:student))
    expect ann.send(Server.profile.choose_group(:teacher)) fails e
      and e.message.contains("Ask an admin")
    expect ann.send(Server.people.set_group(id_of(admin, "ann"), :teacher)) fails e
      and e.kind is :forbidden

    office = admin.open_tab("/people")
    office.click("Change ann@example.com")
    office.click(css("dialog button", text: "Staff"))
    office.click("Done")
    expect office.texts(css("tbody tr:last-child td"))[..5]
      == ["ann", "ann@example.com", "Staff", "Member", "Active"]
    expect ann.send(Server.profile.mine()).group == :staff
  })
}

test "a building that's been removed can't be ticked" with scenarios {
  play(() => {
    (gym, ann) = (added_building("Gym"), joined("ann"))
    ann.send(Server.profile.set_building(gym, true))
    signed_in("admin").send(Server.buildings.remove(gym))
    expect ann.send(Server.profile.set_building(gym, true)) fails e and e.kind is :not_found
    expect ann.send(Server.profile.mine()).building_ids.is_empty()
  })
}
