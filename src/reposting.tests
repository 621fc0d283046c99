// Questions that have the same building and title.
import tasks
import test_tabs { css }
import server/scenarios { anonymous, day, wait }
import ../share/terms { Terms }
import ./helpers/accounts { invited }
import ./helpers/campus { Campus, added_building, library_terms, wednesday }
import ./main { play }
import ./manage
import ./questions
import ./votes

with scenarios

test "a manager can't get a second panel by posting a question twice" {
  play(() => {
    campus = Campus()
    expect campus.post_another(campus.report().terms.title) fails e and e.kind is :invalid
    expect anonymous().send(Server.questions.current()).size == 1
  })
}

const under_way = "A question with this title is already under way for that building."

test "no manager can post, rename or move a question to be like one that's under way" {
  play(() => {
    (other, pool) = (Campus(), added_building("Pool"))
    first = other.post_another("Roof repairs")
    for mo in [copy other.mo, invited("max", :manager).0] {
      expect Campus { ..other, mo }.post_another("roof  REPAIRS") fails e and e.message == under_way
    }

    expect other.revise(it => { it.title = "roof  REPAIRS" }) fails e and e.message == under_way
    at_pool = other.post_another("roof  REPAIRS", it => { it.building_id = pool })
    expect at_pool.revise(it => { it.building_id = other.library }) fails e
      and e.message == under_way

    // A question isn't in its own way.
    first.revise(it => { it.title = "ROOF repairs" })
  })
}

test "a title is taken while its panel sits, and free once it has finished or been withdrawn" {
  play(() => {
    campus = Campus()
    title = campus.report().terms.title
    if each(true, false) {
      campus.mo.send(Server.manage.withdraw(campus.id, "No need."))
    } else {
      [ann] = campus.seated(students: 1, teachers: 0) else panic("there's one")
      expect campus.post_another(title, it => { it.draw_at = wednesday }) fails e
        and e.message == under_way
      ann.send(Server.votes.cast(campus.id, 0, "Cost."))
    }

    _ = campus.post_another(title, it => { it.draw_at = wednesday })
    expect campus.post_another(title, it => { it.draw_at = wednesday }) fails e
      and e.message == under_way
  })
}

test "of managers who post the same question at once, one succeeds" {
  play(() => {
    campus = Campus()
    managers = [copy campus.mo, invited("max", :manager).0]
    posting = Server.manage.post(Terms { ..library_terms(campus.library), title: "Lifts?" })
    replies = tasks.map_index(4, i => managers[i % 2].post_call(posting))
    expect replies.count(reply => reply.contains(under_way)) == 3
    expect anonymous().send(Server.questions.current()).size == 2
  })
}

test "the form says that a title is taken, and keeps what was typed" with test_tabs {
  play(() => {
    campus = Campus()
    tab = campus.mo.open_tab("/questions/{campus.post_another().id}/edit")
    tab.type("Question", "How should the roof be replaced?")
    tab.click("Save")
    expect tab.is_visible(under_way) and tab.value("Question") == "How should the roof be replaced?"
  })
}

// Where a visitor's links to the same question lead.
fn linked_from(campus: Campus) -> List<Text> {
  tab = campus.tab_of(anonymous())
  addresses = List.filled_by(tab.count(css(".namesakes a")), i => {
    tab.attribute(css(".namesakes li:nth-child({i + 1}) a"), "href") else ""
  })

  tab.close()
  addresses
}

test "questions with the same building and title link to each other, and to no others"
    with test_tabs {
  play(() => {
    (other, pool) = (Campus(), added_building("Pool"))
    first = other.post_another("Roof repairs")
    at_pool = other.post_another("Roof repairs", it => { it.building_id = pool })
    expect linked_from(first).is_empty()
    wait(day * 2)
    second = other.post_another("roof  REPAIRS", it => { it.draw_at = wednesday + day })
    expect linked_from(first) == ["/questions/{second.id}"]
    expect linked_from(second) == ["/questions/{first.id}"]
    expect linked_from(at_pool).is_empty() and linked_from(other).is_empty()

    second.mo.send(Server.manage.withdraw(second.id, "Wrong dates."))
    wait(1h)
    third = other.post_another("Roof repairs", it => { it.draw_at = wednesday + day })
    tab = third.tab_of(anonymous())
    expect tab.texts(css(".namesakes li"))
      == ["Posted Mar 1, 2027, 9:00 AM · finished", "Posted Mar 3, 2027, 9:00 AM · withdrawn"]
    tab.click("Posted Mar 1, 2027, 9:00 AM")
    expect tab.address() == "/questions/{first.id}"
    expect tab.texts(css(".namesakes li")) == [
      "Posted Mar 3, 2027, 9:00 AM · withdrawn",
      "Posted Mar 3, 2027, 10:00 AM · taking volunteers",
    ]
  })
}
