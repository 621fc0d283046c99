import test_tabs { css }
import server/scenarios { anonymous, day, wait }
import ../share/terms { Title }
import ./helpers/accounts { joined, sign_in_by_form }
import ./helpers/campus { Campus, monday, wednesday }
import ./main { play }
import ./manage
import ./seats
import ./votes

with scenarios, test_tabs

// Posts these questions, each with its draw that many days from Monday, and withdraws the last.
fn post_and_withdraw_last(campus: Campus, draws: [(Title, Int)]) {
  posted = draws.map(((title, days)) => campus.post_another(title, it => {
    it.draw_at = monday + day * days
    it.decide_by = it.draw_at + day
  }))

  campus.mo.send(Server.manage.withdraw(posted[posted.size - 1].id, "It's mended."))
}

fn titles_under(heading: Str) -> Text { css("section[aria-label=\"{heading}\"] h3") }

test "a new server's screens say that there's nothing yet" {
  play(() => {
    tab = anonymous().open_tab("/")
    expect tab.is_visible("No question is taking volunteers right now.")
    tab.click("Decisions")
    expect tab.has_text(css("main"), "No question has ended yet.")
    tab.visit("/questions/nothing")
    expect tab.is_visible("There's no such question.")
  })
}

test "the first screen sorts questions by stage, with the nearest draw first" {
  play(() => {
    campus = Campus()
    post_and_withdraw_last(campus, [("Lifts?", 5), ("Boiler?", 9), ("Gutter?", 3)])
    panel = campus.seated(students: 2, teachers: 1)
    panel[0].send(Server.votes.cast(campus.id, 0, "Cost."))
    tab = panel[0].open_tab("/")
    expect tab.texts(titles_under("Taking volunteers")) == ["Lifts?", "Boiler?"]
    expect tab.texts(titles_under("Panels sitting")) == ["How should the roof be replaced?"]
    expect tab.texts(titles_under("Recently ended")) == ["Gutter?"]
    expect tab.texts(css(".question-card .muted")) == [
      "0 volunteers · draw on Mar 6, 2027, 9:00 AM",
      "0 volunteers · draw on Mar 10, 2027, 9:00 AM",
      "1 of 4 seats voted · ends Mar 5, 2027, 9:00 AM",
      "Withdrawn on Mar 1, 2027, 9:00 AM",
    ]
    expect tab.texts(css(".question-card .badge"))
      == ["You can volunteer", "You can volunteer", "You've voted"]
  })
}

test "the first screen reminds someone until they've answered and voted" {
  play(() => {
    campus = Campus()
    everyone = campus.volunteers(students: 1, teachers: 2, staff: 0)
    early = everyone[0].open_tab("/")
    expect early.has_text(css(".question-card"), "3 volunteers")
      and early.is_visible("You're in the draw")
    early.close()

    wait(day)
    tab = everyone[0].open_tab("/")
    expect tab.texts(css(".reminder p")) == ["You've been drawn. Answer by Mar 2, 2027, 9:00 PM."]
    everyone[0].send(Server.seats.accept(campus.id))
    wait(5s)
    expect tab.texts(css(".reminder p")) == ["Your vote is due by Mar 5, 2027, 9:00 AM."]
    everyone[0].send(Server.votes.cast(campus.id, 0, "Cost."))
    wait(5s)
    expect tab.count(css(".reminder")) == 0
  })
}

test "the list of decisions has every ending, newest first" {
  play(() => {
    campus = Campus()
    post_and_withdraw_last(campus, [("Lifts?", 2), ("Boiler?", 9), ("Gutter?", 3)])
    campus.seated(students: 2, teachers: 0)[0].send(Server.votes.cast(campus.id, 1, "Exams."))
    wait(day * 3)
    tab = anonymous().open_tab("/decisions")
    expect tab.texts(css("tbody td")).chunks(5).map(cells => cells.join(" | ")) == [
      "How should the roof be replaced? | Library | Work nights | 1 of 4 | Mar 5, 2027",
      "Lifts? | Library | Nobody voted | 0 of 4 | Mar 3, 2027",
      "Gutter? | Library | Withdrawn | 0 of 4 | Mar 1, 2027",
    ]
  })
}

test "the first screen has just the last four endings, and the list of decisions has them all" {
  play(() => {
    campus = Campus()
    for option, member in campus.seated(students: 2, teachers: 0) {
      member.send(Server.votes.cast(campus.id, option, "Mine is best."))
    }

    for title in ["Q1", "Q2", "Q3", "Q4"] {
      wait(1m)
      posted = campus.post_another(title, it => { it.draw_at = wednesday })
      campus.mo.send(Server.manage.withdraw(posted.id, "No need."))
    }

    tab = anonymous().open_tab("/")
    expect tab.texts(titles_under("Recently ended")) == ["Q4", "Q3", "Q2", "Q1"]
    tab.click("Decisions")
    rows = tab.texts(css("tbody td")).chunks(5).map(cells => cells[..4].join(" | "))
    expect rows
      == ["Q4", "Q3", "Q2", "Q1"].map(title => "{title} | Library | Withdrawn | 0 of 4")
        + ["How should the roof be replaced? | Library | Tied | 2 of 4"]
  })
}

test "a newcomer is asked for their buildings until they've ticked one" {
  play(() => {
    (_, tab) = (Campus(), joined("ann").open_tab("/"))
    for target in ["Choose my buildings", "Library", "Questions"] { tab.click(target) }
    expect tab.is_visible("Taking volunteers") and not tab.is_visible("Choose my buildings")
  })
}

test "someone who follows their mail while signed out is brought back to their invitation" {
  play(() => {
    campus = Campus()
    _ = campus.volunteer("ann", :student)
    wait(day)
    tab = campus.tab_of(anonymous())
    tab.click("Sign in to see where you stand")
    sign_in_by_form(tab, "ann@example.com")
    expect tab.is_visible("Accept the seat")
  })
}
