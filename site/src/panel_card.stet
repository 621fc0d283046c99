// A panel's makeup: a picture of its seats around a table, and the same in words.
import ../../src/questions { Makeup, Report }
import ./round_table { RoundTable }

pub view PanelCard(report: Report) {
  live is_drawn = report.stage is :sitting | :finished(_)
  live admin_changes = admin_change_lines(report)

  <aside class="card stack" aria-label="The panel">
    <h2>"The panel"</h2>
    <RoundTable makeup={report.makeup} is_drawn={@is_drawn}/>
    if @is_drawn {
      <p class="key" aria-hidden="true">
        <span class="seated">"Seated"</span> if report.stage is :sitting {
          <span class="invited">"Invited"</span>
        } <span>"Empty"</span>
      </p>
    }
    <ul class="makeup">
      for row in report.makeup if row.seats > 0 {
        <li class="group-{row.group.name}">
          <strong>{row.group.plural}</strong>
          <span>
            {if @is_drawn { seats_text(row) } else { row.seats.with_noun("seat", "seats") }}
          </span>
          <small>{volunteers_text(row)}</small>
        </li>
      }
    </ul>
    if @is_drawn and report.makeup.any(row => row.empty > 0) {
      <p class="muted">"A seat stays empty if nobody from its group is left to take it in time."</p>
    }
    if not @admin_changes.is_empty() {
      <div class="alert warning admin-changes">
        for line in @admin_changes { <p>{line}</p> }
      </div>
    }
    <a href="/questions/{report.id}/draw">
      if @is_drawn { "See the drawn order" } else { "How the draw is kept fair" }
    </a>
  </aside>
}

fn seats_text(row: Makeup) -> Text {
  var text = "{row.seated} of {row.seats} seated"
  if row.invited > 0 { text += ", {row.invited} invited" }
  if row.empty > 0 { text += ", {row.empty} empty" }
  text
}

fn volunteers_text(row: Makeup) -> Text {
  volunteers = row.volunteers.with_noun("volunteer", "volunteers")
  if row.passed == 0 { volunteers } else { "{volunteers}, {row.passed} passed up a seat" }
}

fn admin_change_lines(report: Report) -> List<Text> {
  var lines = List<Text>()
  if report.tickets_removed > 0 {
    lines.push("Admins removed {report.tickets_removed.with_noun("ticket", "tickets")}.")
  }

  if report.tickets_moved > 0 {
    times = report.tickets_moved.with_noun("time", "times")
    lines.push("Admins moved a ticket to another group {times}.")
  }

  if report.shut_out is some(count) and count > 0 {
    people = count.with_noun("person was", "people were")
    lines.push("{people} disabled while holding an invitation or a seat.")
  }

  lines
}
