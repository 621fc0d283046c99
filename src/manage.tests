import test_tabs { BrowserTab, css }
import server/scenarios { anonymous, day, wait }
import ../share/groups { Seats }
import ../share/terms { Option, Title }
import ./helpers/accounts { invited, joined }
import ./helpers/campus { Campus, added_building, library_terms, monday, wednesday }
import ./main { play }
import ./questions
import ./buildings
import ./state { BuildingName }
import ./volunteering

with scenarios

test "a visitor can read what a manager has posted and edited" {
  play(() => {
    campus = Campus()
    posted = library_terms(campus.library)
    edited = Terms { ..posted, title: "What about the roof?" }
    _ = campus.mo.send(Server.manage.update(campus.id, Edit.of(posted, edited)))
    report = campus.report()
    expect report.terms == edited and report.building == "Library" and report.manager == "mo"
    expect anonymous().send(Server.questions.current()) == [report]
  })
}

test "each mistake in a question is explained" {
  play(() => {
    campus = Campus()
    good = library_terms(campus.library)
    mistakes = [
      (Terms { ..good, building_id: "moon" }, "Choose a building from the list."),
      (Terms { ..good, options: [Option { title: "Close" }] }, "Give the panel 2 to 6 options."),
      (
        Terms { ..good, options: List.filled_by(7, i => Option { title: "Plan {i}" }) },
        "Give the panel 2 to 6 options.",
      ),
      (
        Terms { ..good, options: [Option { title: "Close" }, Option { title: "close " }] },
        "Another option has this title.",
      ),
      (library_terms(campus.library, 0, 0, 0), "A panel needs at least one seat."),
      (Terms { ..good, draw_at: monday }, "That time has already passed."),
      (
        Terms { ..good, decide_by: monday + day * 400 },
        "Voting has to end within 366 days of posting.",
      ),
      (
        Terms { ..good, decide_by: good.draw_at + 11h },
        "Leave the panel at least its time to answer after the draw.",
      ),
    ]

    for (terms, message) in mistakes {
      expect campus.mo.send(Server.manage.post(terms)) fails e and e.message == message
      expect campus.mo.send(Server.manage.update(campus.id, Edit.of(good, terms))) fails e
        and e.message == message
    }
  })
}

// Returns whether a manager can offer both of these options.
fn can_offer(campus: Campus, first: Title, second: Title) -> Bool {
  options: List<Option> = [Option { title: first }, Option { title: second }]
  _ = campus.post_another("{first} or not?", it => { it.options = options }) catch e {
    expect e.message == "Another option has this title."
    return false
  }

  true
}

test "two options can't differ by just an extra space" {
  play(() => {
    expect not can_offer(Campus(), "Work nights", "Work  nights")
  })
}

// What pasted text may have between its words, or anywhere at all, that a reader can't see.
table Gap        | text: Str {
  space          | " "
  spaces         | "   "
  tab            | "\t"
  line_break     | "\r\n"
  no_break_space | "\u{a0}"
  thin_space     | " \u{2009}"
}

table Invisible    | text: Str {
  nothing          | ""
  soft_hyphen      | "\u{ad}"
  zero_width_space | "\u{200b}"
  direction_mark   | "\u{200e}"
  word_joiner      | "\u{2060}"
}

test "options and buildings are told apart by what a reader sees" (
  gap: Gap,
  inside: Invisible,
  beside: Invisible,
) {
  set_time_limit(3m)
  play(() => {
    campus = Campus()
    pasted = "{beside.text} EAST{gap.text}{beside.text}wi{inside.text}ng{gap.text}"
    (title, name) =
      (Title.of(pasted) else panic("it's short"), BuildingName.of(pasted) else panic("it's short"))
    expect not can_offer(campus, "East wing", title)
    expect can_offer(campus, "East wings", title) and can_offer(campus, "Eastwing", title)

    campus.mo.send(Server.buildings.add(name))
    expect campus.mo.send(Server.buildings.add("East wing")) fails e and e.kind is :invalid
    campus.mo.send(Server.buildings.add("Eastwing"))
  })
}

test "a locked question can be postponed even if its saved options look the same" {
  options: List<Option> = [Option { title: "Work nights" }, Option { title: "Work  nights" }]
  terms = Terms { ..library_terms("library"), options }
  saved = Question { manager_id: "mo", posted_at: monday, terms, seal: "", tickets_issued: 1 }
  check_edit(State {}, saved, Terms { ..terms, draw_at: monday + day * 2 }, monday)
  expect check_edit(State {}, saved, Terms { ..terms, draw_at: terms.decide_by }, monday) fails e
    and e.message.starts_with("Leave the panel at least its time")
}

test "a question that was saved like another can be postponed, with or without volunteers" {
  terms = library_terms("library")
  saved = Question {
    manager_id: "mo",
    posted_at: monday,
    terms,
    seal: "",
    tickets_issued: each(0, 1),
  }

  var db = State {}
  db.buildings.put("library", "Library")
  for id in ["first", "second"] { db.questions.put(id, saved) }
  later = Terms { ..terms, draw_at: monday + day * 2 }
  check_edit(db, saved, later, monday)
  expect check_topic(db, later) fails e and e.field == "title"
}

test "an edit may have voting end 366 days after posting, and no later, even if it was saved so" {
  last = monday + day * 366
  terms = Terms { ..library_terms("library"), draw_at: monday + day * 31, decide_by: last }
  var db = State {}
  db.buildings.put("library", "Library")
  var saved = Question {
    manager_id: "mo",
    posted_at: monday,
    terms,
    seal: "",
    tickets_issued: each(0, 1),
  }

  check_edit(db, saved, terms, monday + day * 20)

  too_late = Terms { ..terms, draw_at: monday + day * 32, decide_by: last + 1ms }
  saved.terms.decide_by = each(last, too_late.decide_by)
  expect check_edit(db, saved, too_late, monday + day * 20) fails e and e.field == "decide_by"
}

test "a member can't post, and only its own manager can touch a question" {
  play(() => {
    (campus, ann) = (Campus(), joined("ann"))
    terms = library_terms(campus.library)
    expect ann.send(Server.manage.post(terms)) fails e and e.kind is :forbidden
    for other in [ann, invited("max", :manager).0] {
      expect other.send(Server.manage.to_edit(campus.id)) fails e and e.kind is :forbidden
      expect other.send(Server.manage.update(campus.id, Edit.of(terms, terms))) fails e
        and e.kind is :forbidden
      expect other.send(Server.manage.withdraw(campus.id, "No need.")) fails e
        and e.kind is :forbidden
    }
  })
}

test "a question can't be edited or withdrawn once it's time for the draw" {
  play(() => {
    campus = Campus()
    wait(day)
    expect campus.revise(it => { it.draw_at = wednesday }) fails e
      and e.message.contains("out of your hands")
    expect campus.mo.send(Server.manage.withdraw(campus.id, "No need.")) fails e
      and e.message.contains("out of your hands")
  })
}

test "a withdrawn question stays public, and keeps its building listed" {
  play(() => {
    campus = Campus()
    campus.mo.send(Server.manage.withdraw(campus.id, "It was only a gutter."))
    expect campus.report().stage is :withdrawn(_, "It was only a gutter.")
    expect anonymous().send(Server.questions.current()).is_empty()
    expect campus.mo.send(Server.buildings.remove(campus.library)) fails e
      and e.message.contains("has to stay")
  })
}

test "nobody leaves, enters, postpones or withdraws a withdrawn question" with test_tabs {
  play(() => {
    campus = Campus()
    (ann, bo) = (campus.volunteer("ann", :student), campus.library_user("bo", :student))
    withdrawing = Server.manage.withdraw(campus.id, "No need.")
    campus.mo.send(withdrawing)

    refusal = "This question has been withdrawn."
    expect ann.send(Server.volunteering.leave(campus.id)) fails e and e.message == refusal
    expect bo.send(campus.entering()) fails e and e.message == refusal
    expect campus.revise(it => { it.draw_at = wednesday }) fails e and e.message == refusal
    expect campus.mo.send(withdrawing) fails e and e.message == refusal
    expect anonymous()
      .open_tab("/questions/{campus.id}/draw")
      .is_visible("This question was withdrawn, so there was no draw.")
  })
}

// ## Through the page

test "a manager posts a question once, whatever the network does" with test_tabs {
  play(() => {
    (_, (mo, _)) = (added_building("Gym"), invited("mo", :manager))
    tab = mo.open_tab("/new")
    tab.type("Building", "Gym")
    tab.type("Question", "When should the floor be relaid?")
    tab.click("Add an option")
    for (label, title) in [("Option A", "In May"), ("Option B", "Never"), ("Option C", "In June")] {
      tab.type(label, title)
    }

    tab.click("Remove option B")
    tab.type("Teachers", "1")
    tab.set_network(each(:ok, :lost_reply(1), :lost_request(1)))
    tab.click("Post the question")
    wait(45s)
    expect tab.texts(css(".option h3")) == ["In May", "In June"]
    expect tab.texts(css(".steps small"))
      == ["Until Mar 8, 2027, 10:00 AM", "Drawn by lot at that time", "By Mar 15, 2027, 10:00 AM"]
    posted = anonymous().send(Server.questions.current())
    expect posted.map(it => it.terms.seats) == [Seats { students: 3, teachers: 1, staff: 2 }]
  })
}

// Opens the form, and fills it in with a question that's at every limit.
fn form_at_limits() -> BrowserTab {
  (_, (mo, _)) = (added_building("Library"), invited("mo", :manager))
  tab = mo.open_tab("/new")
  tab.type("Building", "Library")
  tab.type("Question", "\u{e9}".repeat(140))
  for _ in 0..4 { tab.click("Add an option") }
  for letter in ["A", "B", "C", "D", "E", "F"] { tab.type("Option {letter}", "Plan {letter}") }
  for group in ["Students", "Teachers", "Staff"] { tab.type(group, "12") }
  tab.type("The draw", "2027-03-02T09:00")
  tab.type("Hours to answer", "336")
  tab.type("Voting ends", "2027-03-16T09:00")
  tab
}

test "a question may be at every limit at once" with test_tabs {
  play(() => {
    form_at_limits().click("Post the question")
    [posted] = anonymous().send(Server.questions.current()) else panic("it was refused")
    Terms { title, options, seats, draw_at, reply_hours, decide_by, .. } = posted.terms
    expect title == "\u{e9}".repeat(140) and options.size == 6 and seats.total() == 36
    expect reply_hours == 336 and decide_by == draw_at + 336h
  })
}

test "a step past any one limit is refused, with its reason" with test_tabs {
  play(() => {
    hours_refusal = "Choose from 1 to 336 hours, which is two weeks."
    (changes, refusal): (List<(Text, Text)>, Text) = each(
      ([("Question", "\u{e9}".repeat(141))], "Enter up to 140 characters."),
      ([("Students", "13")], "Choose a number from 0 to 12."),
      ([("Hours to answer", "0")], hours_refusal),
      ([("Hours to answer", "337"), ("Voting ends", "2027-03-17T09:00")], hours_refusal),
      (
        [("Voting ends", "2027-03-16T08:59")],
        "Leave the panel at least its time to answer after the draw.",
      ),
    )

    tab = form_at_limits()
    for (field, typed) in changes { tab.type(field, typed) }
    tab.click("Post the question")
    expect tab.is_visible(refusal) and anonymous().send(Server.questions.current()).is_empty()
  })
}

test "a date that has passed is explained, and what was typed stays" with test_tabs {
  play(() => {
    campus = Campus()
    tab = campus.mo.open_tab("/questions/{campus.id}")
    tab.click("Edit")
    tab.type("Question", "What about the roof?")
    tab.type("The draw", "2027-02-28T12:00")
    tab.click("Save")
    expect tab.is_visible("That time has already passed.")
    tab.type("The draw", "2027-03-03T12:00")
    tab.click("Save")
    expect tab.texts(css("h1")) == ["What about the roof?"]
      and tab.is_visible("Until Mar 3, 2027, 12:00 PM")
  })
}

test "a visitor has no buttons, and sees a withdrawal as it happens" with test_tabs {
  play(() => {
    campus = Campus()
    (tab, visitor) =
      (campus.mo.open_tab("/questions/{campus.id}"), anonymous().open_tab("/questions/{campus.id}"))
    expect not visitor.is_visible("Withdraw") and not visitor.is_visible("Edit")
    tab.click("Withdraw")
    tab.type("Your reason", "It was only a gutter.")
    tab.click("Withdraw it")
    wait(5s)
    expect visitor.has_text(css(".alert"), "It was only a gutter.") and not tab.is_visible("Edit")
  })
}
