import test_tabs { css }
import server/scenarios { anonymous, day, wait }
import ../share/lottery
import ./helpers/campus { Campus }
import ./main { play }
import ./seats
import ./manage
import ./questions

test "the page shows the seal beforehand, and then the seed and the order"
    with scenarios, test_tabs {
  play(() => {
    campus = Campus(students: 2, teachers: 0, staff: 0)
    everyone = campus.volunteers(students: 4, teachers: 0, staff: 0)
    early = campus.tab_of(anonymous())
    early.click("How the draw is kept fair")
    [seal] = early.texts(css("dd code")) else panic("only the seal is shown")
    early.close()

    wait(day)
    line = campus.in_line(everyone, :student)
    line[0].send(Server.seats.decline(campus.id))
    line[1].send(Server.seats.accept(campus.id))
    tab = campus.tab_of(line[3])
    tab.click("See the drawn order")
    [seal_now, seed] = tab.texts(css("dd code")) else panic("both are shown")
    expect seal_now == seal and lottery.seal_of(seed) == seal
    expect tab.has_text(css(".alert"), "Your browser has checked")

    order = [1, 2, 3, 4].sorted_by(ticket => lottery.lot_of(seed, ticket))
    expect tab.texts(css("tbody td:nth-child(1)")) == ["1", "2", "3", "4"]
    expect tab.texts(css("tbody td:nth-child(2)"))
      == ["{order[0]}", "{order[1]}", "{order[2]}", "Yours: {order[3]}"]
    expect tab.texts(css("tbody .status")) == ["Declined", "Seated", "Invited", "Not asked"]
  })
}

test "no reply or log has the seed before the draw, and each question has its own" with scenarios {
  play(() => {
    campus = Campus()
    second = campus.post_another()
    since = scenarios.checkpoint()
    replies = [
      campus.mo.post_call(Server.draws.record(campus.id)),
      campus.mo.post_call(Server.questions.get(campus.id)),
      campus.mo.post_call(Server.manage.to_edit(campus.id)),
    ]

    wait(day)
    seed = campus.record().drawn?.seed else panic("it's time")
    expect not replies.any(reply => reply.contains(seed)) and not since.was_logged(seed)
    expect second.record().drawn?.seed != seed
  })
}
