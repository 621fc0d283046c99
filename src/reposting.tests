// Questions that have the same building and title.
import server/scenarios { anonymous }
import ./campus { Campus }
import ./main { play }
import ./manage
import ./questions

with scenarios

test "a manager can't get a second panel by posting a question twice" {
  play(() => {
    campus = Campus()
    expect campus.mo.send(Server.manage.post(campus.report().terms)) fails e and e.kind is :invalid
    expect anonymous().send(Server.questions.current()).size == 1
  })
}
