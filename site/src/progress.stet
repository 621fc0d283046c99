// How far a question has come, with its dates.
import ../../src/questions { Report }
import ./words { turnout_text, when }

pub view Progress(report: Report) {
  (draw_at, decide_by) = (when(report.terms.draw_at), when(report.terms.decide_by))

  match report.stage {
    :volunteering => <Steps
      reached={0}
      notes={["Until {draw_at}", "Drawn by lot at that time", "By {decide_by}"]}
    />
    :sitting => <Steps
      reached={1}
      notes={["Closed {draw_at}", "{turnout_text(report)} so far", "By {decide_by}"]}
    />
    :finished(at) => <Steps
      reached={2}
      notes={["Closed {draw_at}", "Voting has ended", "Published {when(at)}"]}
    />
    :withdrawn(at, reason) => <div class="alert warning">
      <p class="prose"><strong>"Withdrawn on {when(at)}, before the draw."</strong> " {reason}"</p>
    </div>
  }
}

view Steps(reached: Int, notes: List<Text>) {
  <ol class="steps">
    for i, step in ["Volunteers", "Panel", "Decision"] key i {
      <li class.reached={i <= reached} aria-current={if i == reached { "step" }}>
        <strong>{step}</strong>
        <small>{notes[i]}</small>
      </li>
    }
  </ol>
}
