import test_tabs { css }
import server/scenarios { anonymous, checkpoint, day, kill, power_loss, start, wait }
import ./helpers/campus { Campus }
import ./helpers/inboxes { finished_subject, subjects }
import ./main { play }
import ./manage

with scenarios

test "the draw happens at its time, with every ticket, in the order that the sealed seed gives" {
  play(() => {
    campus = Campus()
    _ = campus.volunteers(students: 4, teachers: 2, staff: 0)
    sealed = campus.record()
    wait(day - 1m)
    expect campus.record().drawn is none
    wait(1m)
    drawn = campus.record().drawn else panic("it's time")
    numbers = drawn.places.map(place => place.ticket)
    expect numbers.sorted() == [1, 2, 3, 4, 5, 6]
    expect lottery.is_true_order(sealed.seal, drawn.seed, numbers)
    expect campus.seat_counts() == [(0, 2, 0), (0, 1, 0), (0, 0, 1)]
  })
}

test "a restart doesn't redraw, and a draw that was missed is made at the next start" {
  play(() => {
    campus = Campus()
    _ = campus.volunteers(students: 4, teachers: 2, staff: 1)
    kill()
    wait(day + 3h)
    start([])
    wait(5s)
    first = campus.record()
    expect first.drawn is some(drawn) and drawn.places.size == 7
    power_loss()
    start([])
    wait(1h)
    expect campus.record() == first
  })
}

test "if the server is down until voting has ended, nobody is invited" with test_tabs {
  play(() => {
    campus = Campus()
    (everyone, since) = (campus.volunteers(students: 2, teachers: 0, staff: 0), checkpoint())
    kill()
    wait(day * 5)
    start([])
    for name in ["student1", "student2", "mo"] {
      expect subjects(name, since) == [finished_subject]
    }

    tab = campus.tab_of(anonymous())
    expect tab.texts(css(".decision h2")) == ["Nobody voted"]
    tab.click("See the drawn order")
    expect tab.texts(css("tbody .status")) == ["Not asked", "Not asked"]
    expect campus.tab_of(everyone[0]).is_visible("Your turn didn't come")
  })
}

test "an invitation that isn't answered in time goes to the next in line" {
  play(() => {
    campus = Campus(students: 1, teachers: 0, staff: 0)
    _ = campus.volunteers(students: 2, teachers: 0, staff: 0)
    wait(day + 11h)
    expect campus.standings(:student) == [some(:invited), none]
    wait(2h)
    expect campus.standings(:student) == [some(:lapsed), some(:invited)]
    wait(12h)
    expect campus.standings(:student) == [some(:lapsed), some(:lapsed)]
    expect campus.report().stage is :finished(_)
  })
}

test "a question that nobody volunteers for finishes at its draw, with every seat empty" {
  play(() => {
    campus = Campus()
    wait(day)
    expect campus.report().stage is :finished(_)
    expect campus.seat_counts() == [(0, 0, 2), (0, 0, 1), (0, 0, 1)]
  })
}

test "a withdrawn question is never drawn" {
  play(() => {
    campus = Campus()
    _ = campus.volunteer("ann", :student)
    campus.mo.send(Server.manage.withdraw(campus.id, "No need."))
    wait(day * 2)
    expect campus.record().drawn is none
  })
}
