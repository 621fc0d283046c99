import tasks
import server/scenarios { day, wait }
import ./account { joined }
import ./campus { Campus }
import ./main { play }
import ./seats

with scenarios

test "the result is published when the last seat has voted, and not before" {
  play(() => {
    campus = Campus(students: 2, teachers: 1, staff: 1)
    panel = campus.seated(students: 2, teachers: 1)
    panel[0].send(Server.votes.cast(campus.id, 1, "We study by day."))
    panel[1].send(Server.votes.cast(campus.id, 0, "It's cheaper."))
    expect campus.report().verdict is none and campus.report().votes_cast == 2
    panel[2].send(Server.votes.cast(campus.id, 1, "Exams are coming."))
    expect campus.report().verdict == Verdict {
      outcome: :chosen(1),
      reasons: [["It's cheaper."], ["Exams are coming.", "We study by day."], []],
    }
  })
}

test "the panel waits for an open invitation, and finishes when that's declined" {
  play(() => {
    campus = Campus()
    everyone = campus.volunteers(students: 2, teachers: 0, staff: 0)
    wait(day)
    everyone[0].send(Server.seats.accept(campus.id))
    everyone[0].send(Server.votes.cast(campus.id, 2, "It can wait."))
    expect campus.report().stage is :sitting
    everyone[1].send(Server.seats.decline(campus.id))
    expect campus.report().verdict?.outcome == :chosen(2)
  })
}

test "at the deadline the votes so far decide, and a late one is refused" {
  play(() => {
    campus = Campus()
    panel = campus.seated(students: 2, teachers: 0)
    panel[0].send(Server.votes.cast(campus.id, 0, "It's cheaper."))
    wait(day * 3 - 1m)
    expect campus.report().stage is :sitting
    wait(1m)
    expect panel[1].send(Server.votes.cast(campus.id, 1, "Sorry!")) fails e
      and e.message == "This panel has finished."
    expect panel[1].send(Server.seats.decline(campus.id)) fails e
      and e.message == "This panel has finished."
    expect campus.report().verdict?.outcome == :chosen(0)
  })
}

test "only someone who has accepted can vote, once, for a real option, and they then keep their seat" {
  play(() => {
    campus = Campus()
    everyone = campus.volunteers(students: 3, teachers: 0, staff: 0)
    wait(day)
    (line, voting) =
      (campus.in_line(everyone, :student), Server.votes.cast(campus.id, 0, "It's cheaper."))
    for outsider in [copy line[2], joined("zed"), copy campus.mo] {
      expect outsider.send(voting) fails e
        and e.message == "You haven't been offered a seat on this panel."
    }

    expect line[0].send(voting) fails e and e.message == "Accept your seat before you vote."
    line[0].send(Server.seats.accept(campus.id))
    for option in [-1, 3] {
      expect line[0].send(Server.votes.cast(campus.id, option, "Why not?")) fails e
        and e.message == "Choose one of the options."
    }

    line[0].send(voting)
    expect line[0].send(voting) fails e and e.message.starts_with("You've already voted")
    expect line[0].send(Server.seats.decline(campus.id)) fails e
      and e.message == "You've voted, so the seat stays yours."
  })
}

test "a whole panel votes at once, each member twice, and each vote counts once" {
  play(() => {
    campus = Campus()
    panel = campus.seated(students: 2, teachers: 1)
    replies = tasks.map_index(
      6,
      i => panel[i % 3].post_call(Server.votes.cast(campus.id, i % 3, "Mine is best.")),
    )
    expect replies.count(reply => reply.status() == 200) == 3
    expect campus.report().verdict?.outcome == :tied([0, 1, 2])
  })
}

test "someone who votes and steps down at once does only one of them" {
  play(() => {
    campus = Campus()
    ann = copy campus.seated(students: 2, teachers: 0)[0]
    acts = [Server.votes.cast(campus.id, 0, "It's cheaper."), Server.seats.decline(campus.id)]
    first = each(0, 1)
    replies = tasks.map_index(2, i => ann.post_call(acts[(first + i) % 2]))
    expect replies.count(reply => reply.status() == 200) == 1
    report = campus.report()
    expect report.votes_cast + report.makeup[0].passed == 1
  })
}
