// A panel's makeup: a picture of its seats around a table, and the same in words.
import ../../src/questions { Makeup, Report }
import ./round_table { RoundTable }
import ./words { counted }

pub view PanelCard(report: Report) {
  live is_drawn = report.stage is :sitting | :finished(_)
  live admin_changes = admin_change_lines(report)

  <aside class="card stack" aria-label="The panel">
    <h2>"The panel"</h2>
    <RoundTable makeup={report.makeup} is_drawn={@is_drawn}/>
    if @is_drawn {
      <p class="key" aria-hidden="true">
        <span class="seated">"Seated"</span> if report.stage is :sitting {
          <span class="invited">"Invited"</span>
        } <span>"Empty"</span>
      </p>
    }
    <ul class="makeup">
      for row in report.makeup if row.seats > 0 {
        <li class="group-{row.group.name}">
          <strong>{row.group.plural}</strong>
          <span>
            {if @is_drawn { seats_text(row) } else { row.seats.with_noun("seat", "seats") }}
          </span>
          <small>{volunteers_text(row)}</small>
        </li>
      }
    </ul>
    if @is_drawn and report.makeup.any(row => row.empty > 0) {
      <p class="muted">"A seat stays empty if nobody from its group is left to take it in time."</p>
    }
    <div class="muted roll-facts">
      for line in roll_lines(report) { <p>{line}</p> }
    </div>
    if not @admin_changes.is_empty() {
      <div class="alert warning admin-changes">
        for line in @admin_changes { <p>{line}</p> }
      </div>
    }
    <a href="/questions/{report.id}/draw">
      if @is_drawn { "See the drawn order" } else { "How the draw is kept fair" }
    </a>
  </aside>
}

fn seats_text(row: Makeup) -> Text {
  var text = "{row.seated} of {row.seats} seated"
  if row.invited > 0 { text += ", {row.invited} invited" }
  if row.empty > 0 { text += ", {row.empty} empty" }
  text
}

fn volunteers_text(row: Makeup) -> Text {
  volunteers = row.volunteers.with_noun("volunteer", "volunteers")
  if row.passed == 0 { volunteers } else { "{volunteers}, {row.passed} passed up a seat" }
}

fn roll_lines(report: Report) -> List<Text> {
  is_open = report.stage is :volunteering
  listed = report.on_roll else return [
    "Volunteers {if is_open { "state" } else { "stated" }} their own group, with no roll to check it.",
  ]

  opening = if is_open {
    "Volunteers are checked against the campus's roll. It lists"
  } else {
    "Volunteers were checked against the campus's roll. It listed"
  }

  students = counted(listed.students, "student", "students")
  teachers = counted(listed.teachers, "teacher", "teachers")
  var lines: List<Text> = [
    "{opening} {students}, {teachers} and {listed.staff.with_commas()} of the staff for this building.",
  ]
  if report.roll_loads > 0 {
    times = report.roll_loads.with_noun("time", "times")
    lines.push("A roll was loaded {times} while this question took volunteers.")
  }

  lines
}

fn admin_change_lines(report: Report) -> List<Text> {
  how = if report.roll_loads > 0 { ", by loading a roll or changing an account" } else { "" }
  var lines = List<Text>()
  if report.tickets_removed > 0 {
    lines.push("Admins removed {report.tickets_removed.with_noun("ticket", "tickets")}{how}.")
  }

  if report.tickets_moved > 0 {
    times = report.tickets_moved.with_noun("time", "times")
    lines.push("Admins moved a ticket to another group {times}{how}.")
  }

  if report.shut_out is some(count) and count > 0 {
    people = count.with_noun("person was", "people were")
    lines.push("{people} disabled while holding an invitation or a seat.")
  }

  lines
}
