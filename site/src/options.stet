// A question's options.
import ../../src/questions { Report }
import ./words { letter }

pub view OptionList(report: Report) {
  <h2>"The options"</h2>
  for i, option in report.terms.options key i {
    <article class="card option">
      <span class="letter">{letter(i)}</span>
      <div class="stack">
        <h3>{option.title}</h3>
        if not option.detail.is_blank() { <p class="prose muted">{option.detail}</p> }
      </div>
    </article>
  }
}
