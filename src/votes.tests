import tasks
import test_tabs { css }
import server/scenarios { anonymous, day, wait }
import ./helpers/accounts { joined }
import ./helpers/campus { Campus }
import ./main { play }
import ./seats

with scenarios

test "the result is published when the last seat has voted, and not before" {
  play(() => {
    campus = Campus(students: 2, teachers: 1, staff: 1)
    panel = campus.seated(students: 2, teachers: 1)
    panel[0].send(Server.votes.cast(campus.id, 1, "We study by day."))
    panel[1].send(Server.votes.cast(campus.id, 0, "It's cheaper."))
    expect campus.report().verdict is none and campus.report().votes_cast == 2
    panel[2].send(Server.votes.cast(campus.id, 1, "Exams are coming."))
    expect campus.report().verdict == Verdict {
      outcome: :chosen(1),
      reasons: [["It's cheaper."], ["Exams are coming.", "We study by day."], []],
    }
  })
}

test "the panel waits for an open invitation, and finishes when that's declined" {
  play(() => {
    campus = Campus()
    everyone = campus.volunteers(students: 2, teachers: 0, staff: 0)
    wait(day)
    everyone[0].send(Server.seats.accept(campus.id))
    everyone[0].send(Server.votes.cast(campus.id, 2, "It can wait."))
    expect campus.report().stage is :sitting
    everyone[1].send(Server.seats.decline(campus.id))
    expect campus.report().verdict?.outcome == :chosen(2)
  })
}

test "at the deadline the votes so far decide, and a late one is refused" {
  play(() => {
    campus = Campus()
    panel = campus.seated(students: 2, teachers: 0)
    panel[0].send(Server.votes.cast(campus.id, 0, "It's cheaper."))
    wait(day * 3 - 1m)
    expect campus.report().stage is :sitting
    wait(1m)
    expect panel[1].send(Server.votes.cast(campus.id, 1, "Sorry!")) fails e
      and e.message == "This panel has finished."
    expect panel[1].send(Server.seats.decline(campus.id)) fails e
      and e.message == "This panel has finished."
    expect campus.report().verdict?.outcome == :chosen(0)
  })
}

test "only someone who has accepted can vote, once, for a real option, and they then keep their seat" {
  play(() => {
    campus = Campus()
    everyone = campus.volunteers(students: 3, teachers: 0, staff: 0)
    wait(day)
    (line, voting) =
      (campus.in_line(everyone, :student), Server.votes.cast(campus.id, 0, "It's cheaper."))
    for outsider in [copy line[2], joined("zed"), copy campus.mo] {
      expect outsider.send(voting) fails e
        and e.message == "You haven't been offered a seat on this panel."
    }

    expect line[0].send(voting) fails e and e.message == "Accept your seat before you vote."
    line[0].send(Server.seats.accept(campus.id))
    for option in [-1, 3] {
      expect line[0].send(Server.votes.cast(campus.id, option, "Why not?")) fails e
        and e.message == "Choose one of the options."
    }

    line[0].send(voting)
    expect line[0].send(voting) fails e and e.message.starts_with("You've already voted")
    expect line[0].send(Server.seats.decline(campus.id)) fails e
      and e.message == "You've voted, so the seat stays yours."
  })
}

test "a whole panel votes at once, each member twice, and each vote counts once" {
  play(() => {
    campus = Campus()
    panel = campus.seated(students: 2, teachers: 1)
    replies = tasks.map_index(
      6,
      i => panel[i % 3].post_call(Server.votes.cast(campus.id, i % 3, "Mine is best.")),
    )
    expect replies.count(reply => reply.status() == 200) == 3
    expect campus.report().verdict?.outcome == :tied([0, 1, 2])
  })
}

test "someone who votes and steps down at once does only one of them" {
  play(() => {
    campus = Campus()
    ann = copy campus.seated(students: 2, teachers: 0)[0]
    acts = [Server.votes.cast(campus.id, 0, "It's cheaper."), Server.seats.decline(campus.id)]
    first = each(0, 1)
    replies = tasks.map_index(2, i => ann.post_call(acts[(first + i) % 2]))
    expect replies.count(reply => reply.status() == 200) == 1
    report = campus.report()
    expect report.votes_cast + report.makeup[0].passed == 1
  })
}

// ## Through the page

test "a panelist gives a reason and confirms, and their vote counts once" with test_tabs {
  play(() => {
    campus = Campus()
    tab = campus.tab_of(campus.seated(students: 2, teachers: 0)[0])
    tab.click("B. Work nights")
    tab.type("Your reason", " ")
    tab.click("Vote")
    expect tab.is_visible("Give a reason, in up to 2,000 characters.")
    tab.type("Your reason", "We study by day.")
    tab.click("Vote")
    tab.click("Cancel")
    expect campus.report().votes_cast == 0

    tab.click("Vote")
    tab.set_network(each(:ok, :lost_reply(1)), only: "/_calls/votes/cast", optional: true)
    tab.click("Cast my vote")
    wait(45s)
    expect tab.is_visible("You voted for “Work nights”") and tab.is_visible("We study by day.")
    expect tab.is_visible("1 of 4 seats voted so far") and not tab.is_visible("Step down")
  })
}

test "a visitor sees the decision, and each option's votes and reasons" with test_tabs {
  play(() => {
    campus = Campus(students: 3, teachers: 2, staff: 1)
    panel = campus.seated(students: 3, teachers: 2)
    for i, (option, reason) in [(1, "Exams."), (0, "Cost."), (1, "Dust."), (1, "Noise.")] {
      panel[i].send(Server.votes.cast(campus.id, option, reason))
    }

    wait(day * 3)
    tab = campus.tab_of(anonymous())
    expect tab.texts(css(".decision h2")) == ["Work nights"]
      and tab.texts(css(".is-chosen h3")) == ["Work nights"]
    expect tab.texts(css(".turnout")) == ["4 of 6 seats voted"]
    expect tab.texts(css(".votes strong")) == ["1 vote", "3 votes", "0 votes"]
    expect tab.texts(css("blockquote")) == ["Cost.", "Dust.", "Exams.", "Noise."]
    expect tab.attribute(css(".is-chosen .bar div"), "style") is some(style)
      and style.contains("75%")
    expect campus.tab_of(panel[4]).is_visible("You had a seat, but didn't vote in time.")
  })
}

test "a tie is shown as no decision" with test_tabs {
  play(() => {
    campus = Campus()
    for i, member in campus.seated(students: 2, teachers: 0) {
      member.send(Server.votes.cast(campus.id, i * 2, "Mine is best."))
    }

    tab = campus.tab_of(anonymous())
    expect tab.texts(css(".decision h2"))
      == ["Tied between “Close for a month” and “Wait for summer”"]
    expect tab.is_visible("No decision") and tab.count(css(".is-chosen")) == 0
  })
}

test "a panel with no votes says so" with test_tabs {
  play(() => {
    campus = Campus()
    wait(day)
    tab = campus.tab_of(anonymous())
    expect tab.texts(css(".decision h2")) == ["Nobody voted"]
      and tab.is_visible("0 of 4 seats voted")
  })
}
