// One question, as anyone can see it.
import icons { Icon }
import locale
import widgets/dialog
import ../../src/manage
import ../../src/questions { Report }
import ./layout { Shell }
import ./options { Decision, OptionList }
import ./own_part { OwnPartCard }
import ./panel_card { PanelCard }
import ./panel_room { PanelRoom }
import ./progress { Progress }
import ../../src/parts
import ../../src/room

view QuestionScreen(id: Text) at "/questions/{id}" in Shell {
  live report = await Server.questions.get(id)
  live own = await Server.parts.in_question(id)
  live discussion = await Server.room.get(id)

  <title>{@report.terms.title}</title>
  <header>
    <hgroup>
      <h1>{@report.terms.title}</h1>
      <p>
        "{@report.building} · posted by {@report.manager} on {locale.moment_date(@report.posted_at)}"
      </p>
    </hgroup>
    if @report.may_edit { <ManagerButtons id={id}/> }
  </header>
  <Progress report={@report}/>
  <div class="question">
    <div class="stack">
      if @report.verdict is some(verdict) { <Decision report={@report} verdict={verdict}/> }
      <OwnPartCard report={@report} own={@own}/>
      if not @report.terms.background.is_blank() {
        <h2>"Background"</h2>
        <p class="prose">{@report.terms.background}</p>
      }
      <OptionList report={@report}/>
      if @discussion is some(shown) {
        <PanelRoom id={id} shown={shown} is_sitting={@report.stage is :sitting}/>
      }
    </div>
    <PanelCard report={@report}/>
  </div>
}

view ManagerButtons(id: Text) {
  var is_withdrawing = false

  <div class="row">
    <a class="button" href="/questions/{id}/edit"><Icon name={icons.pencil}/>"Edit"</a>
    <button on.click={@is_withdrawing = true}>"Withdraw"</button>
  </div>
  if @is_withdrawing {
    <dialog.Dialog aria-label="Withdraw this question?" on.close={@is_withdrawing = false}>
      <form on.submit={await Server.manage.withdraw(id, form)}>
        <h2>"Withdraw this question?"</h2>
        <p>"No panel will be drawn. The question stays public, with your reason."</p>
        <div><label>"Your reason" <textarea name="reason" required></textarea></label></div>
        <footer>
          <button type="button" on.click={@is_withdrawing = false}>"Keep it"</button>
          <button class="danger">"Withdraw it"</button>
        </footer>
      </form>
    </dialog.Dialog>
  }
}
