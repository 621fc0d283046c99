import test_tabs { css }
import server/scenarios
import ./helpers/accounts { invited, joined, signed_in }
import ./helpers/campus { added_building, library_terms }
import ./main { play, play_with_building }
import ./manage
import ./profile
import ./questions

test "a manager lists buildings, each once, and removes one" with scenarios, test_tabs {
  play(() => {
    tab = invited("mo", :manager).0.open_tab("/buildings")
    expect tab.has_text(css(".empty"), "No buildings are listed yet.")
    for name in ["Main Library", "gym", "MAIN  library"] {
      tab.type("New building", name)
      tab.click("Add")
    }

    expect tab.is_visible("That building is already listed.")
    expect tab.texts(css(".list li > div")) == ["gym", "Main Library"]
    tab.click("Remove gym")
    tab.click("Remove it")
    expect tab.texts(css(".list li > div")) == ["Main Library"]
  })
}

test "a new name can't have a semicolon, and the manager is told why" with scenarios, test_tabs {
  play(() => {
    tab = invited("mo", :manager).0.open_tab("/buildings")
    tab.type("New building", "Arts; Crafts")
    tab.click("Add")
    expect tab.is_visible(
      "A name can't have a semicolon, since a roll separates buildings by semicolons."
    )
    tab.type("New building", "Arts, Crafts")
    tab.click("Add")
    expect tab.texts(css(".list li > div")) == ["Arts, Crafts"]
  })
}

test "a name that was saved with a semicolon stays listed, and can have a question" with scenarios {
  play_with_building("Arts; Crafts", () => {
    (mo, _) = invited("mo", :manager)
    [listed] = mo.send(Server.buildings.list()) else panic("there's one building")
    id = mo.send(Server.manage.post(library_terms(listed.id)))
    expect listed.name == "Arts; Crafts"
      and mo.send(Server.questions.get(id)).building == listed.name
  })
}

test "a member can't change the list" with scenarios {
  play(() => {
    (ann, gym) = (joined("ann"), added_building("Gym"))
    expect ann.send(Server.buildings.add("Pool")) fails e and e.kind is :forbidden
    expect ann.send(Server.buildings.remove(gym)) fails e and e.kind is :forbidden
  })
}

test "removing a building forgets who used it, and no one else" with scenarios {
  play(() => {
    (ann, gym, pool) = (joined("ann"), added_building("Gym"), added_building("Pool"))
    for id in [copy gym, copy pool] { ann.send(Server.profile.set_building(id, true)) }
    signed_in("admin").send(Server.buildings.remove(gym))
    expect ann.send(Server.profile.mine()).building_ids == [pool]
    expect scenarios.stored_rows("building_users").size == 1
  })
}
