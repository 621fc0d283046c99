import test_tabs { BrowserTab, css }
import server/scenarios { anonymous, checkpoint, kill, start, wait }
import ./buildings
import ./helpers/accounts { invited, joined, signed_in }
import ./helpers/campus { Campus, added_building, library_terms }
import ./helpers/rolls {
  bad_lines, load_roll, loading, previewed, roll_a, roll_b, two_buildings, upload,
}
import ./main { play }
import ./manage

with scenarios, test_tabs

const seven_added = Changes { added: 7, dropped: 0, changed: 0 }

test "a roll is saved once it's confirmed, outlasts a restart, and comes back in a form that loads" {
  play(() => {
    (_, admin) = (two_buildings(), signed_in("admin"))
    file = "\u{feff}" + roll_a.replace("\n", "\r\n")
    expect previewed(admin, file) == seven_added
    expect admin.send(Server.roll.size()) == 0 and admin.send(Server.roll.download()) fails _
    load_roll(file)
    kill()
    start([])
    expect admin.send(Server.roll.size()) == 7
    expect previewed(admin, admin.send(Server.roll.download()))
      == Changes { added: 0, dropped: 0, changed: 0 }
  })
}

test "a preview counts by mailbox, and a load replaces the whole roll" {
  play(() => {
    (_, admin) = (two_buildings(), signed_in("admin"))
    load_roll(roll_a)
    expect previewed(admin, roll_b) == Changes { added: 1, dropped: 1, changed: 1 }
    file = """
      email,group,buildings
      ANN@example.com,student,Pool;Library
      bo+2@example.com,student,Library
      cy@example.com,staff,
      di@example.com,staff,Pool
      hal@example.com,teacher,
      ivy@example.com,teacher,
      ed@example.com,student,Pool
      flo@example.com,teacher,Library
      """

    expect previewed(admin, file) == Changes { added: 2, dropped: 1, changed: 3 }
    load_roll("email,group,buildings\ncy@example.com,staff,pool")
    expect admin.send(Server.roll.download()).replace("\"", "")
      == "\u{feff}email,group,buildings\r\ncy@example.com,staff,Pool\r\n"
  })
}

test "a building stays listed for as long as the roll names it" {
  play(() => {
    ((_, pool), admin) = (two_buildings(), signed_in("admin"))
    load_roll(roll_a)
    expect admin.send(Server.buildings.remove(pool)) fails e and e.message.contains("roll names")
    load_roll(roll_a.replace("Pool", ""))
    admin.send(Server.buildings.remove(pool))
  })
}

test "a roll with a problem is refused whole, and nobody is mailed" {
  play(() => {
    (_, admin) = (two_buildings(), signed_in("admin"))
    load_roll(roll_b)
    (before, since) = (admin.send(Server.roll.download()), checkpoint())
    seen = Seen.of(previewed(admin, roll_a))
    (file, lines): (Text, List<Int>) =
      each((roll_a + bad_lines, [9, 10, 11]), ("email,group,buildings\n", [1]))
    expect admin.send(Server.roll.preview(upload(file))) is :refused(refusal)
      and refusal.problems.map(it => it.line) == lines
    expect admin.send(Server.roll.load(upload(file), seen)) fails e
      and e.message.starts_with("Line {lines[0]}: ")
    wait(1m)
    expect admin.send(Server.roll.download()) == before and since.outgoing_calls("MAIL").is_empty()
  })
}

test "a building that has slipped into a cell with no column name costs nobody a ticket" {
  play(() => {
    ((_, pool), (mo, _), admin) = (two_buildings(), invited("mo", :manager), signed_in("admin"))
    load_roll("email,group,buildings\nbo@example.com,student,Library; Pool")
    campus = Campus { mo, library: pool, id: mo.send(Server.manage.post(library_terms(pool))) }
    joined("bo").send(campus.entering())
    file = upload(
      each(
        "email,group,buildings,\nbo@example.com,student,Library,Pool",
        "email;group;buildings;\nbo@example.com;student;Library; Pool",
        "email,group,buildings,,note\nbo@example.com,student,Library,Pool,",
      )
    )

    expect admin.send(Server.roll.preview(file)) is :refused(refusal)
      and refusal.problems.map(it => it.line) == [2]
    seen = Seen.of(Changes { added: 0, dropped: 0, changed: 1 })
    expect admin.send(Server.roll.load(file, seen)) fails e and e.message.starts_with("Line 2: ")
    expect campus.volunteer_counts() == [1, 0, 0]
  })
}

test "a manager, a member and a visitor can't read, preview or load a roll" {
  play(() => {
    _ = two_buildings()
    load_roll(roll_a)
    confirming = loading(signed_in("admin"), roll_b)
    for (person, status) in [
      (invited("mo", :manager).0, 403),
      (joined("bo"), 403),
      (anonymous(), 401),
    ] {
      expect person.post_call(Server.roll.size()).status() == status
      expect person.post_call(Server.roll.download()).status() == status
      expect person.post_call(Server.roll.preview(upload(roll_b))).status() == status
      expect person.post_call(confirming).status() == status
    }
  })
}

test "an admin can't load a roll while their own question is under way, though another can" {
  play(() => {
    ((library, _), (al, _)) = (two_buildings(), invited("al", :admin))
    id = al.send(Server.manage.post(library_terms(library)))
    expect al.send(loading(al, roll_a)) fails e and e.message.contains("under way")
    expect al.send(Server.roll.size()) == 0
    load_roll(roll_b)
    al.send(Server.manage.withdraw(id, "It's mended."))
    al.send(loading(al, roll_a))
  })
}

// ## The admin's screen

fn choose_file(tab: BrowserTab, csv: [u8]) {
  tab.add_file("campus.csv", "text/csv", csv)
  tab.type(css("input[type=file]"), "campus.csv")
}

fn shown_changes(tab: BrowserTab) -> List<Text> {
  expect tab.texts(css(".stats dt")) == ["Added", "Dropped", "Changed"]
  tab.texts(css(".stats dd"))
}

test "an admin previews a roll, confirms it, and downloads it" {
  play(() => {
    (_, admin) = (two_buildings(), signed_in("admin"))
    tab = admin.open_tab("/")
    tab.click("Roll")
    choose_file(tab, roll_a)
    expect shown_changes(tab) == ["7", "0", "0"] and not tab.is_visible("Download the roll")
    tab.click("Cancel")
    expect admin.send(Server.roll.size()) == 0 and not tab.is_visible("Load this roll")

    choose_file(tab, roll_a)
    tab.click("Load this roll")
    expect tab.is_visible("The roll has been loaded.")
      and tab.screen().contains("It lists 7 people.")
    tab.click("Download the roll")
    choose_file(tab, tab.downloads()[0].body)
    expect shown_changes(tab) == ["0", "0", "0"]
  })
}

test "on a wide screen, a preview's three numbers are side by side" {
  test_tabs.browser_only()
  play(() => {
    (_, tab) = (two_buildings(), signed_in("admin").open_tab("/roll"))
    tab.resize(each(640, 1280), 800)
    choose_file(tab, roll_a)
    [added, dropped, changed] = tab.bounding_boxes(css(".stats dd")) else panic("there are three")
    expect added.y == dropped.y and dropped.y == changed.y
  })
}

test "a refused roll's problems are listed, and it can't be confirmed" {
  play(() => {
    (_, tab) = (two_buildings(), signed_in("admin").open_tab("/roll"))
    choose_file(tab, roll_a)
    choose_file(tab, roll_a + bad_lines)
    expect not tab.is_visible("Load this roll")
      and tab.texts(css(".roll-problems li")) == [
        "Line 9: “BO+2@example.com” repeats the mailbox on line 3.",
        "Line 10: “visitor” isn't student, teacher or staff.",
        "Line 11: “Gym” isn't a listed building.",
      ]
  })
}

test "if another roll is loaded after a preview, the admin sees new numbers before anything is saved" {
  play(() => {
    (_, (al, _)) = (two_buildings(), invited("al", :admin))
    tab = al.open_tab("/roll")
    choose_file(tab, "email,group,buildings\nbo@example.com,staff,")
    load_roll(roll_a)
    tab.click("Load this roll")
    expect tab.screen().contains("Another roll has been loaded")
      and al.send(Server.roll.size()) == 7
    expect shown_changes(tab) == ["0", "6", "1"]
    tab.click("Load this roll")
    expect tab.screen().contains("It lists 1 person.")
  })
}

// test/large_roll.py does this on the built server, where 2,000 of these people hold tickets.
test "the largest roll is previewed, loaded and got back on the screen, and one more is refused" {
  set_time_limit(5m)
  play(() => {
    for name in ["A", "B", "C", "D", "E"] { _ = added_building(name) }
    lines = List.filled_by(30_000, n => "p{n}@example.com,student,A;B;C;D;E\n")
    (file, tab) = ("email,group,buildings\n" + lines.join(""), signed_in("admin").open_tab("/roll"))
    choose_file(tab, file + "extra@example.com,staff,\n")
    expect tab.texts(css(".roll-problems li"))
      == ["Line 30002: A roll can have at most 30,000 people, and this is one more."]

    choose_file(tab, file)
    expect shown_changes(tab) == ["30,000", "0", "0"]
    tab.click("Load this roll")
    expect tab.screen().contains("It lists 30,000 people.")
    tab.click("Download the roll")
    choose_file(tab, tab.downloads()[0].body)
    expect shown_changes(tab) == ["0", "0", "0"]
  })
}
