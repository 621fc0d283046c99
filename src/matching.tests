// Once there's a roll, it says who is in which group and uses which building.
import test_tabs { css }
import server/scenarios { TestClient, start }
import ../share/groups { Group }
import ./helpers/accounts { id_of, invited, joined, signed_in }
import ./helpers/campus { Campus, added_building }
import ./helpers/rolls { load_roll, roll_a, two_buildings }
import ./main { play }
import ./people
import ./profile { Profile }

with scenarios, test_tabs

const ask_an_admin =
  "You aren't on the campus's roll, so you can't volunteer. Ask an admin to add you."

fn group_of(member: TestClient) -> Group? { member.send(Server.profile.mine()).group }

test "an account is matched by its mailbox, whether it came before the roll or after" {
  play(() => {
    (_, ann) = (two_buildings(), joined("ann+lot"))
    ann.send(Server.profile.choose_group(:staff))
    load_roll(roll_a)
    for (member, line) in [
      (ann, "student who uses Library and Pool."),
      (joined("flo+x"), "teacher who uses Library."),
      (invited("gil").0, "staff member, with no buildings."),
    ] {
      tab = member.open_tab("/account")
      expect tab.texts(css(".roll-line p"))[0] == "The campus's roll lists you as a {line}"
      expect tab.count(css("input[type=checkbox], input[type=radio]")) == 0
      tab.visit("/")
      expect not tab.is_visible("Choose my buildings") and not tab.is_visible(ask_an_admin)
    }
  })
}

test "someone on the roll volunteers with nothing to choose, and nothing is set by hand" {
  play(() => {
    (campus, _, admin) = (Campus(), added_building("Pool"), signed_in("admin"))
    (bo, ed) = (campus.library_user("bo", :teacher), campus.library_user("ed", :student))
    load_roll(roll_a)
    campus.tab_of(joined("flo+x")).click("Volunteer")
    expect campus.volunteer_counts() == [0, 1, 0]

    for (person, call) in [
      (copy ed, Server.profile.set_building(campus.library, true)),
      (copy bo, Server.profile.set_building(campus.library, false)),
      (joined("hal"), Server.profile.choose_group(:staff)),
      (copy admin, Server.people.set_group(id_of(admin, "bo"), :staff)),
    ] {
      expect person.send(call) fails e and e.message.contains("come from the campus's roll")
    }

    expect ed.send(campus.entering()) fails e and e.message.contains("doesn't list you")
    tab = campus.tab_of(ed)
    expect tab.screen().contains("doesn't list you for Library")
      and not tab.is_visible("Yes, I use it")
    bo.send(campus.entering())
    expect campus.volunteer_counts() == [1, 1, 0]
  })
}

test "someone who isn't on the roll has no group or buildings, and is told to ask an admin" {
  play(() => {
    (campus, _) = (Campus(), added_building("Pool"))
    _ = campus.library_user("hal", :teacher)
    load_roll(roll_a)
    for outsider in [signed_in("hal"), joined("ivy")] {
      expect outsider.send(Server.profile.mine())
        == Profile { group: none, building_ids: [], is_from_roll: true }
      expect outsider.send(campus.entering()) fails e and e.message == ask_an_admin
      expect campus.tab_of(outsider).is_visible(ask_an_admin)
      for address in ["/", "/account"] {
        expect outsider.open_tab(address).is_visible(ask_an_admin)
      }
    }
  })
}

test "the People screen shows who isn't on the roll, which changes no role and disables nobody" {
  play(() => {
    (_, admin) = (two_buildings(), signed_in("admin"))
    _ = (invited("cy", :manager), joined("hal"))
    admin.send(Server.people.set_disabled(invited("di").1, true))
    load_roll(roll_a)
    tab = admin.open_tab("/people")
    expect tab.texts(css("tbody td")).chunks(6).map(row => row[1..5].join(", ")) == [
      "admin@example.com, Not on the roll, Admin, Active",
      "cy@example.com, Teacher, Facilities manager, Active",
      "di@example.com, Staff, Member, Disabled",
      "hal@example.com, Not on the roll, Member, Active",
    ]

    tab.click("Change cy@example.com")
    expect tab.is_visible("Teacher. To change that, load a new roll.")
    expect tab.count(css("dialog button", text: "Student")) == 0
  })
}

test "of accounts that share a mailbox, only one with the roll's exact address is on it" {
  entry = Entry { address: "Bo+1@Example.com", group: :student, building_ids: [] }
  (names, expected): (List<Text>, Text?) =
    each(([], none), (["bo+2"], "bo+2"), (["bo", "BO+1", "bo+2"], "BO+1"), (["bo", "bo+2"], none))
  accounts = names.map(name => Member { id: name, name: "{name}@example.com", role: 0 })
  expect holder(entry, accounts) == expected
}

test "a line is matched again when ADMIN_EMAIL shares its mailbox, or an invitation is deleted" {
  play(() => {
    (_, admin) = (two_buildings(), signed_in("admin"))
    load_roll(roll_a)
    for name in ["bo", "cy+1"] {
      admin.send(Server.people.invite(name, "{name}@example.com", :member))
    }

    start(["ADMIN_EMAIL=cy+2@example.com"])
    on_roll = admin.send(Server.people.list()).filter(it => it.is_on_roll == true)
    expect on_roll.map(it => copy it.email) == ["bo@example.com"]

    for name in ["bo", "cy+1"] { admin.send(Server.people.withdraw(id_of(admin, name))) }
    expect group_of(signed_in("cy+2")) == :teacher and group_of(joined("bo+2")) == :student
  })
}
