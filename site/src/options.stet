// A question's options, and once the panel has finished, its decision and the votes for each.
import icons { Icon }
import ../../src/questions { Report }
import ../../src/votes { Verdict }
import ./words { letter, outcome_text, turnout_text }

pub view Decision(report: Report, verdict: Verdict) {
  <div class="decision" class.is-made={verdict.outcome is :chosen(_)}>
    <p class="eyebrow">
      <Icon name={icons.scale}/>
      if verdict.outcome is :chosen(_) { "The panel decided" } else { "No decision" }
    </p>
    <h2>{outcome_text(report.terms, verdict.outcome)}</h2>
    <p class="turnout">{turnout_text(report)}</p>
  </div>
}

pub view OptionList(report: Report) {
  <h2>
    if report.verdict is none { "The options" } else { "The options, and the panel's reasons" }
  </h2>
  for i, option in report.terms.options key i {
    <article class="card option" class.is-chosen={report.verdict?.outcome == :chosen(i)}>
      <span class="letter">{letter(i)}</span>
      <div class="stack">
        <h3>{option.title}</h3>
        if not option.detail.is_blank() { <p class="prose muted">{option.detail}</p> }
        if report.votes_cast > 0 and report.verdict is some(verdict) {
          <Votes reasons={verdict.reasons[i]} out_of={report.votes_cast}/>
        }
      </div>
    </article>
  }
}

view Votes(reasons: List<Text>, out_of: Int) {
  <div class="votes">
    <div class="bar"><div style.width="{reasons.size * 100 / out_of}%"></div></div>
    <strong>{reasons.size.with_noun("vote", "votes")}</strong>
  </div>
  for i, reason in reasons key i { <blockquote class="prose">{reason}</blockquote> }
}
