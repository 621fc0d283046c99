// Putting off a question's draw, or the end of its voting.
import calls { Edit }
import server/scenarios { checkpoint, day, wait }
import ../share/terms { Terms }
import ./helpers/campus { Campus, monday }
import ./helpers/inboxes { postponed_subject, subjects }
import ./main { play }
import ./manage
import ./volunteering

with scenarios

fn set_dates(campus: Campus, draw_at: Moment, decide_by: Moment) {
  saved = campus.report().terms
  _ = campus.mo.send(Server.manage.update(campus.id, Edit.of(saved, Terms {
    ..saved,
    draw_at,
    decide_by,
  })))
}

const april_first = monday + day * 31

// 2028 is a leap year, so this is the same time on 1 March.
const a_year_on = monday + day * 366

test "an edit 20 days after posting can't take voting past a year from the posting" {
  play(() => {
    campus = Campus()
    set_dates(campus, april_first, april_first + day * 7)
    if each(true, false) { _ = campus.volunteer("ann", :student) }
    wait(day * 20)
    set_dates(campus, april_first, a_year_on)
    for late in [a_year_on + 1m, a_year_on + day * 14] {
      expect set_dates(campus, april_first, late) fails e and e.field == "decide_by"
    }

    expect campus.report().terms.decide_by == a_year_on
  })
}

test "each volunteer gets one mail about a postponement, and nobody else does" {
  play(() => {
    campus = Campus()
    campus.volunteers(students: 3, teachers: 0, staff: 0)[2]
      .send(Server.volunteering.leave(campus.id))
    (_, since) = (campus.library_user("ann", :student), checkpoint())

    // The second save changes nothing.
    for _ in 0..2 {
      set_dates(campus, monday + day * 2, monday + day * 5)
      for name in ["student1", "student2"] { expect subjects(name, since) == [postponed_subject] }
      expect since.outgoing_calls("MAIL").size == 2
    }
  })
}

type Person = ann | bo
type Step = enter(Person) | leave(Person) | save(is_draw_later: Bool, is_end_later: Bool)
type Steps = List<Step> where it.size <= 8

test "whichever dates are put off, and however often, just those who hold a ticket are told" (
  steps: Steps,
) {
  set_time_limit(3m)
  play(() => {
    campus = Campus()
    people = Person.all.map(person => campus.library_user(person.name, :student))
    people[0].send(campus.entering())
    since = checkpoint()
    var is_in = [true, false], owed = [0, 0]
    for step in steps {
      match step {
        :enter(person) => {
          people[Int(person)].send(campus.entering())
          is_in[Int(person)] = true
        }
        :leave(person) => {
          people[Int(person)].send(Server.volunteering.leave(campus.id))
          is_in[Int(person)] = false
        }
        :save(is_draw_later, is_end_later) => {
          Terms { draw_at, decide_by, .. } = campus.report().terms
          set_dates(
            campus,
            if is_draw_later { draw_at + 1m } else { draw_at },
            if is_end_later { decide_by + 1m } else { decide_by },
          )
          for i in 0..2 {
            if is_in[i] and (is_draw_later or is_end_later) { owed[i] += 1 }
          }
        }
      }
    }

    for i, person in Person.all {
      expect subjects(person.name, since) == List.filled(owed[i], Text(postponed_subject))
    }
  })
}
