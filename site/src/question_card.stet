// A question in a list.
import ../../src/parts { Part }
import ../../src/questions { Report }
import ./round_table { RoundTable }
import ./words { outcome_text, turnout_text, when }

pub view QuestionCard(report: Report, part: Part?) {
  <a class="card question-card" href="/questions/{report.id}">
    <div>
      <p class="eyebrow">{report.building}</p>
      <h3>{report.terms.title}</h3>
      if report.verdict is some(verdict) {
        <p class="outcome">{outcome_text(report.terms, verdict.outcome)}</p>
      }
      <p class="muted">{status_text(report)}</p>
      if part is some(own) and badge_text(own) is some(text) {
        <span class="badge primary">{text}</span>
      }
    </div>
    <RoundTable makeup={report.makeup} is_drawn={report.stage is :sitting | :finished(_)}/>
  </a>
}

fn status_text(report: Report) -> Text {
  volunteers = report.makeup.sum(row => row.volunteers).with_noun("volunteer", "volunteers")
  match report.stage {
    :volunteering => "{volunteers} · draw on {when(report.terms.draw_at)}"
    :sitting => "{turnout_text(report)} · ends {when(report.terms.decide_by)}"
    :finished(at) => "{turnout_text(report)} · {when(at)}"
    :withdrawn(at, _) => "Withdrawn on {when(at)}"
  }
}

table badge_text(part: Part) -> Str? {
  :may_volunteer => "You can volunteer"
  :volunteered   => "You're in the draw"
  :waiting(_)    => "You're in reserve"
  :invited(_)    => "You've been drawn"
  :seated        => "You're on the panel"
  :voted(_, _)   => "You've voted"
  else           => none
}
