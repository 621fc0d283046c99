// Putting off a question's draw, or the end of its voting.
import server/scenarios { checkpoint, day, wait }
import ./helpers/campus { Campus, friday, monday, wednesday }
import ./helpers/inboxes { postponed_subject, subjects }
import ./main { play }
import ./volunteering

with scenarios

const april_first = monday + day * 31

// 2028 is a leap year, so this is the same time on 1 March.
const a_year_on = monday + day * 366

test "an edit 20 days after posting can't take voting past a year from the posting" {
  play(() => {
    campus = Campus()
    campus.revise(it => {
      it.draw_at = april_first
      it.decide_by = april_first + day * 7
    })

    if each(true, false) { _ = campus.volunteer("ann", :student) }
    wait(day * 20)
    campus.revise(it => { it.decide_by = a_year_on })
    for late in [a_year_on + 1m, a_year_on + day * 14] {
      expect campus.revise(it => { it.decide_by = late }) fails e and e.field == "decide_by"
    }

    expect campus.report().terms.decide_by == a_year_on
  })
}

test "each volunteer gets one mail about a postponement, and nobody else does" {
  play(() => {
    campus = Campus()
    campus.volunteers(students: 3, teachers: 0, staff: 0)[2]
      .send(Server.volunteering.leave(campus.id))
    (_, since) = (campus.library_user("ann", :student), checkpoint())

    // The second save changes nothing.
    for _ in 0..2 {
      campus.revise(it => {
        it.draw_at = wednesday
        it.decide_by = friday + day
      })

      for name in ["student1", "student2"] { expect subjects(name, since) == [postponed_subject] }
      expect since.outgoing_calls("MAIL").size == 2
    }
  })
}

type Person = ann | bo
type Step = enter(Person) | leave(Person) | save(is_draw_later: Bool, is_end_later: Bool)
type Steps = List<Step> where it.size <= 8

test "whichever dates are put off, and however often, just those who hold a ticket are told" (
  steps: Steps,
) {
  set_time_limit(3m)
  play(() => {
    campus = Campus()
    people = Person.all.map(person => campus.library_user(person.name, :student))
    people[0].send(campus.entering())
    since = checkpoint()
    var is_in = [true, false], owed = [0, 0]
    for step in steps {
      match step {
        :enter(person) => {
          people[Int(person)].send(campus.entering())
          is_in[Int(person)] = true
        }
        :leave(person) => {
          people[Int(person)].send(Server.volunteering.leave(campus.id))
          is_in[Int(person)] = false
        }
        :save(is_draw_later, is_end_later) => {
          campus.revise(it => {
            if is_draw_later { it.draw_at += 1m }
            if is_end_later { it.decide_by += 1m }
          })

          for i in 0..2 {
            if is_in[i] and (is_draw_later or is_end_later) { owed[i] += 1 }
          }
        }
      }
    }

    for i, person in Person.all {
      expect subjects(person.name, since) == List.filled(owed[i], Text(postponed_subject))
    }
  })
}
