// Where a panelist votes.
import widgets/dialog
import ../../share/terms { Reason }
import ../../src/questions { Report }
import ../../src/votes
import ./words { letter }

pub view BallotForm(report: Report, children: view()) {
  fn cast(option: Int, reason: Reason) {
    title = report.terms.options[option].title
    detail = "Your vote is final. Your reason will be published with the result, without your name."
    if await dialog.confirm("Vote for “{title}”?", detail: detail, accept: "Cast my vote") {
      await Server.votes.cast(report.id, option, reason)
    }
  }

  // A vote is secret, so it isn't kept on what may be a shared computer.
  <form data-never-store="" on.submit={await cast(form)}>
    <fieldset>
      <legend>"Which option do you choose?"</legend>
      for i, option in report.terms.options key i {
        <label>
          <input type="radio" name="option" value="{i}" required/>"{letter(i)}. {option.title}"
        </label>
      }
    </fieldset>
    <div>
      <label>"Your reason" <textarea name="reason" rows="3" required></textarea></label>
    </div>
    <div class="row">
      <button class="primary">"Vote"</button>
      children()
    </div>
  </form>
}
