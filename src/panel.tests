import ../share/groups { SeatCount }

const soon = Moment.epoch() + 48h

// Each person's id is their place in the line, from "1".
fn line_of(groups: [Group]) -> List<Ticket> {
  List.filled_by(groups.size, i => Ticket { number: i + 1, member_id: "{i + 1}", group: groups[i] })
}

fn holders(panel: Panel) -> List<Text> {
  panel.offers.filter(offer => offer.holds_seat()).map(offer => copy offer.member_id).sorted()
}

test "a declined seat goes to the next of its group, and then stays empty" {
  line = line_of([:teacher, :student, :staff, :student, :teacher, :student, :student])
  seats = Seats { students: 2, teachers: 1, staff: 0 }
  var panel = Panel {}
  panel.fill(line, seats, soon)
  expect holders(panel) == ["1", "2", "4"]

  panel.set_standing("1", :declined)
  panel.fill(line, seats, soon)
  expect holders(panel) == ["2", "4", "5"]

  panel.set_standing("5", :declined)
  panel.fill(line, seats, soon)
  expect holders(panel) == ["2", "4"]
}

test "someone who is in the line twice still gets one seat" {
  line = [
    Ticket { number: 1, member_id: "ann", group: :student },
    Ticket { number: 2, member_id: "ann", group: :staff },
  ]
  var panel = Panel {}
  panel.fill(line, Seats { students: 2, teachers: 2, staff: 2 }, soon)
  expect holders(panel) == ["ann"]
}

test "an invitation lapses at its deadline, but an accepted seat doesn't" {
  var panel = Panel {}
  panel.fill(line_of([:student, :student]), Seats { students: 2, teachers: 0, staff: 0 }, soon)
  panel.set_standing("1", :seated)
  panel.lapse_overdue(soon - 1ms)
  expect holders(panel) == ["1", "2"]
  panel.lapse_overdue(soon)
  expect holders(panel) == ["1"]
}

// The model forgets the history: each group's seats belong to its first people who haven't passed.
test "whoever declines, and in any order, the panel matches a plain model" (
  groups: List<Group>,
  seats: Seats,
  picks: List<u8>,
) {
  line = line_of(groups)
  var panel = Panel {}, passed = Set<Text>()
  panel.fill(line, seats, soon)
  for pick in picks {
    current = holders(panel)
    if current.is_empty() { break }
    leaver = current[Int(pick) % current.size]
    passed.add(leaver)
    panel.set_standing(leaver, :declined)
    panel.fill(line, seats, soon)
  }

  var expected = List<Text>()
  for (group, count) in [
    (Group.student, seats.students),
    (Group.teacher, seats.teachers),
    (Group.staff, seats.staff),
  ] {
    willing = line.filter(ticket => ticket.group == group and not passed.has(ticket.member_id))
    for ticket in willing[..min(count, willing.size)] { expected.push(ticket.member_id) }
  }

  expect holders(panel) == expected.sorted()
}
