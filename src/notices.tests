import server/scenarios { PeerResponse, checkpoint, day, kill, start, wait }
import ./helpers/accounts { id_of, joined, name_of, signed_in }
import ./helpers/campus { Campus, added_building, monday }
import ./helpers/inboxes {
  call_subject, drawn_subject, finished_subject, moved_subject, postponed_subject, removed_subject,
  subjects, withdrawn_subject,
}
import ./helpers/rolls { load_roll }
import ./main { play }
import ./manage
import ./people
import ./profile
import ./seats
import ./votes

with scenarios

test "a new question is mailed to the people who use its building, with a link" {
  play(() => {
    campus = Campus()
    (_, _, since) = (campus.library_user("ann", :student), joined("bo"), checkpoint())
    id = campus.post_another().id
    expect subjects("ann", since) == [call_subject] and subjects("bo", since).is_empty()
    expect since.outgoing_calls("MAIL ann@example.com")[0]
      .contains("https://app.example/questions/{id}")
  })
}

test "a question that's moved to another building is mailed to the people who use that one" {
  play(() => {
    (campus, gym) = (Campus(), added_building("Gym"))
    joined("bo").send(Server.profile.set_building(gym, true))
    since = checkpoint()
    campus.revise(it => { it.building_id = gym })
    expect subjects("bo", since) == [call_subject]
  })
}

type Site = library | gym | pool
type Moves = List<Site> where it.size <= 4

// The relay is down meanwhile, so that mail about an earlier building is still waiting.
test "however a question is edited, just the users of its building are asked to volunteer" (
  moves: Moves,
) {
  set_time_limit(3m)
  play(() => {
    base = Campus()
    ids = [copy base.library, added_building("Gym"), added_building("Pool")]
    for site in Site.all {
      joined(site.name).send(Server.profile.set_building(ids[Int(site)], true))
    }

    scenarios.set_peer("smtp", :down, optional: true)
    campus = base.post_another()
    for site in moves {
      campus.revise(it => { it.building_id = ids[Int(site)] })
    }

    scenarios.set_peer("smtp", :ok)
    since = checkpoint()
    wait(1h)
    asked = Site.all.filter(site => not subjects(site.name, since).is_empty())
    expect asked == [moves.last() else Site.library]

    // An edit that leaves the building alone mails nobody again.
    later = checkpoint()
    campus.revise(_ => {})
    expect Site.all.all(site => subjects(site.name, later).is_empty())
  })
}

test "each person is told when their turn comes, and everyone when the panel has finished" {
  play(() => {
    campus = Campus(students: 1, teachers: 0, staff: 0)
    (everyone, since) = (campus.volunteers(students: 3, teachers: 0, staff: 0), checkpoint())
    wait(day)
    line = campus.in_line(everyone, :student)
    names = line.map(member => name_of(member))
    expect subjects(names[0], since) == [drawn_subject] and subjects(names[1], since).is_empty()

    line[0].send(Server.seats.decline(campus.id))
    expect subjects(names[1], since) == [drawn_subject]
    line[1].send(Server.seats.accept(campus.id))
    line[1].send(Server.votes.cast(campus.id, 0, "Cost."))
    expect subjects(names[1], since) == [drawn_subject, finished_subject]
    expect subjects(names[2], since) == [finished_subject]
      and subjects("mo", since) == [finished_subject]
  })
}

test "volunteers hear of a withdrawal, even if the server is killed just after it" {
  play(() => {
    campus = Campus()
    (_, since) = (campus.volunteer("ann", :student), checkpoint())
    campus.mo.send(Server.manage.withdraw(campus.id, "It was only a gutter."))
    kill()
    start([])
    expect subjects("ann", since).has(withdrawn_subject)
  })
}

test "an invitation is still sent if the relay at first refuses it" {
  play(() => {
    campus = Campus()
    _ = campus.volunteer("ann", :student)

    // That's how a relay may word a full mailbox, or a sending limit.
    scenarios.set_peer("smtp", :status(550))
    wait(day + 20m)
    scenarios.set_peer("smtp", :ok)
    since = checkpoint()
    wait(1h)
    expect subjects("ann", since) == [drawn_subject]
  })
}

// Has Ann's mail come due while the relay fails like this for so long. Returns what she's then
// sent.
fn sent_after_trouble(occasion: Occasion, trouble: PeerResponse, lasting: Duration) -> List<Text> {
  base = Campus()
  ann = base.library_user("ann", :student)
  if occasion is :posted { scenarios.set_peer("smtp", trouble) }
  campus = base.post_another("Lifts?", it => {
    it.draw_at = monday + if occasion is :drawn { 1h } else { day * 10 }
    it.reply_hours = 336
    it.decide_by = monday + day * 30
  })

  ann.send(campus.entering())
  wait(1m)
  scenarios.set_peer("smtp", trouble)
  admin = signed_in("admin")
  match occasion {
    :posted | :drawn => {}
    :ended => campus.mo.send(Server.manage.withdraw(campus.id, "No need."))
    :ticket_removed => admin.send(Server.people.set_disabled(id_of(admin, "ann"), true))
    :ticket_moved => admin.send(Server.people.set_group(id_of(admin, "ann"), :teacher))
    :removed_by_roll => load_roll("email,group,buildings\nbo@example.com,student,Library")
    :moved_by_roll => load_roll("email,group,buildings\nann@example.com,teacher,Library")
    :postponed => campus.revise(it => { it.decide_by += day })
  }

  wait(lasting)
  scenarios.set_peer("smtp", :ok)
  since = checkpoint()
  wait(1h)
  subjects("ann", since)
}

test "every kind of notice outlasts every kind of trouble at the relay" {
  play(() => {
    (occasion, subject) = each(
      (Occasion.posted, call_subject),
      (Occasion.drawn, drawn_subject),
      (Occasion.ended, withdrawn_subject),
      (Occasion.ticket_removed, removed_subject),
      (Occasion.ticket_moved, moved_subject),
      (Occasion.postponed, postponed_subject),
      (Occasion.removed_by_roll, removed_subject),
      (Occasion.moved_by_roll, moved_subject),
    )
    trouble: PeerResponse = each(:down, :status(451), :status(550), :status(552), :status(554))
    expect sent_after_trouble(occasion, trouble, lasting: day * 2) == [subject]
  })
}

test "an invitation is tried for as long as it's open, and other mail for three days" {
  play(() => {
    (occasion, lasting, count) = each(
      (Occasion.drawn, day * 13, 1),
      (Occasion.drawn, day * 15, 0),
      (Occasion.posted, day * 4, 0),
      (Occasion.ended, day * 4, 0),
      (Occasion.ticket_removed, day * 4, 0),
      (Occasion.ticket_moved, day * 4, 0),
      (Occasion.postponed, day * 4, 0),
      (Occasion.removed_by_roll, day * 4, 0),
      (Occasion.moved_by_roll, day * 4, 0),
    )
    sent = sent_after_trouble(occasion, each(:down, :status(550)), lasting)
    expect sent.count(subject => subject != finished_subject) == count
  })
}

test "a notice that an earlier release left waiting is for the same member or line" {
  (fields, to): (Text, Addressee) = each(
    (`"member_id":"ann"`, :member("ann")),
    (`"member_id":"ann","mailbox":null`, :member("ann")),
    (`"member_id":"","mailbox":"flo@example.com"`, :line("flo@example.com")),
  )

  saved = `{"occasion":"posted","question_id":"q",` + fields + "}"
  expect json.decode_saved<Notice>(saved) == Notice { occasion: :posted, question_id: "q", to }
}
