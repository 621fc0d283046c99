// One question, as anyone can see it.
import icons { Icon }
import locale
import widgets/dialog
import ../../src/manage
import ../../src/question { Stage }
import ../../src/questions { Namesake, Report }
import ./layout { Shell }
import ./options { Decision, OptionList }
import ./own_part { OwnPartCard }
import ./panel_card { PanelCard }
import ./panel_room { PanelRoom }
import ./progress { Progress }
import ./words { when }
import ../../src/parts
import ../../src/room

view QuestionScreen(id: Text) at "/questions/{id}" in Shell {
  live report = await Server.questions.get(id)
  live namesakes = await Server.questions.namesakes(id)
  live own = await Server.parts.in_question(id)
  live discussion = await Server.room.get(id)

  <title>{@report.terms.title}</title>
  <header>
    <hgroup>
      <h1>{@report.terms.title}</h1>
      <p>
        "{@report.building} · posted by {@report.manager} on {locale.moment_date(@report.posted_at)}"
      </p>
    </hgroup>
    if @report.may_edit { <ManagerButtons id={id}/> }
  </header>
  <Progress report={@report}/>
  <div class="question">
    <div class="stack">
      if not @namesakes.is_empty() { <NamesakeLinks namesakes={@namesakes}/> }
      if @report.verdict is some(verdict) { <Decision report={@report} verdict={verdict}/> }
      <OwnPartCard report={@report} own={@own}/>
      if not @report.terms.background.is_blank() {
        <h2>"Background"</h2>
        <p class="prose">{@report.terms.background}</p>
      }
      <OptionList report={@report}/>
      if @discussion is some(shown) {
        <PanelRoom id={id} shown={shown} is_sitting={@report.stage is :sitting}/>
      }
    </div>
    <PanelCard report={@report}/>
  </div>
}

view NamesakeLinks(namesakes: List<Namesake>) {
  <nav class="card namesakes" aria-label="Questions with the same title">
    <p>"This question has been posted more than once for this building."</p>
    <ul>
      for other in namesakes {
        <li>
          <a href="/questions/{other.id}">"Posted {when(other.posted_at)}"</a>
          " · {stage_text(other.stage)}"
        </li>
      }
    </ul>
  </nav>
}

table stage_text(stage: Stage) -> Str {
  :volunteering    => "taking volunteers"
  :sitting         => "panel sitting"
  :finished(_)     => "finished"
  :withdrawn(_, _) => "withdrawn"
}

view ManagerButtons(id: Text) {
  var is_withdrawing = false

  <div class="row">
    <a class="button" href="/questions/{id}/edit"><Icon name={icons.pencil}/>"Edit"</a>
    <button on.click={@is_withdrawing = true}>"Withdraw"</button>
  </div>
  if @is_withdrawing {
    <dialog.Dialog aria-label="Withdraw this question?" on.close={@is_withdrawing = false}>
      <form on.submit={await Server.manage.withdraw(id, form)}>
        <h2>"Withdraw this question?"</h2>
        <p>"No panel will be drawn. The question stays public, with your reason."</p>
        <div><label>"Your reason" <textarea name="reason" required></textarea></label></div>
        <footer>
          <button type="button" on.click={@is_withdrawing = false}>"Keep it"</button>
          <button class="danger">"Withdraw it"</button>
        </footer>
      </form>
    </dialog.Dialog>
  }
}
