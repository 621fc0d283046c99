import test_tabs { css }
import server/scenarios { anonymous }
import ./account { joined }
import ./main { play }
import ./people { invited }

test "a manager lists buildings, each once, and removes one" with scenarios, test_tabs {
  play(() => {
    tab = invited("mo", :manager).0.open_tab("/buildings")
    expect tab.has_text(css(".empty"), "No buildings are listed yet.")
    for name in ["Main Library", "gym", "MAIN  library"] {
      tab.type("New building", name)
      tab.click("Add")
    }

    expect tab.is_visible("That building is already listed.")
    expect tab.texts(css(".list li > div")) == ["gym", "Main Library"]
    tab.click("Remove gym")
    expect tab.texts(css(".list li > div")) == ["Main Library"]
  })
}

test "a member can't change the list" with scenarios {
  play(() => {
    invited("mo", :manager).0.send(Server.buildings.add("Gym"))
    (ann, gym) = (joined("ann"), copy anonymous().send(Server.buildings.list())[0])
    expect ann.send(Server.buildings.add("Pool")) fails e and e.kind is :forbidden
    expect ann.send(Server.buildings.remove(gym.id)) fails e and e.kind is :forbidden
  })
}
