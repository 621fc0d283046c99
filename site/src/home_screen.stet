// The first screen: what's waiting for this person, and the questions that are under way.
import icons { Icon }
import ../../src/access { Obstacle }
import ../../src/account
import ../../src/parts { Part }
import ../../src/questions { Report }
import ./layout { Shell }
import ./question_card { QuestionCard }
import ./words { when }
import ../../src/profile

view HomeScreen() at "/" in Shell {
  live me = await Server.account.me()
  live current = await Server.questions.current()
  live recent = await Server.questions.recently_ended()
  live own = await Server.parts.in_current()
  live open = @current.filter(it => it.stage is :volunteering).sorted_by(it => it.terms.draw_at)
  live sitting = @current.filter(it => it.stage is :sitting).sorted_by(it => it.terms.decide_by)

  if @me is some(member) {
    <header>
      <h1>"Questions"</h1>
      if member.is_manager { <a class="button primary" href="/new">"Post a question"</a> }
    </header>
    if not member.is_manager { <BuildingsPrompt/> }
  } else {
    <Introduction/>
  }
  for report in @sitting {
    if @own.get(report.id) is some(part) { <Reminder report={report} part={part}/> }
  }
  <Shelf title="Taking volunteers" reports={@open} own={@own}>
    <p class="empty">"No question is taking volunteers right now."</p>
  </Shelf>
  if not @sitting.is_empty() {
    <Shelf title="Panels sitting" reports={@sitting} own={@own}/>
  }
  if not @recent.is_empty() {
    <Shelf title="Recently ended" reports={@recent} own={@own}/>
  }
}

view Introduction() {
  <div class="introduction">
    <h1>"When repairs force a choice, the people who use the building decide."</h1>
    <ol>
      <li>
        <Icon name={icons.hand}/>
        <strong>"Volunteer"</strong>
        "Facilities posts the options. Anyone who uses the building can put their name in."
      </li>
      <li>
        <Icon name={icons.dices}/>
        <strong>"One draw"</strong>
        "Students, teachers and staff are drawn by lot, once. Nobody picks the panel."
      </li>
      <li>
        <Icon name={icons.scale}/>
        <strong>"A decision, with reasons"</strong>
        "The panel votes and says why, and everyone can read the result."
      </li>
    </ol>
  </div>
}

// Someone who isn't on the roll, or hasn't ticked a building, would never hear of a question.
view BuildingsPrompt() {
  live mine = Server.profile.mine()

  place = @mine else return

  if place.is_from_roll {
    if place.group is none {
      <p class="card own-part">{Obstacle.is_off_roll.message}</p>
    }
  } else if place.building_ids.is_empty() {
    <div class="card row own-part">
      <div>
        <h2>"Which buildings do you use?"</h2>
        <p>"Tell us, and we'll email you when one of them needs a panel."</p>
      </div>
      <a class="button primary end" href="/account">"Choose my buildings"</a>
    </div>
  }
}

// Draws nothing unless the panel is waiting for this person.
view Reminder(report: Report, part: Part) {
  (news, action) = match part {
    :invited(reply_by) => ("You've been drawn. Answer by {when(reply_by)}.", "Accept or decline")
    :seated => ("Your vote is due by {when(report.terms.decide_by)}.", "Go and vote")
    else => return
  }

  <div class="card row own-part reminder">
    <div><h2>{report.terms.title}</h2><p>{news}</p></div>
    <a class="button primary end" href="/questions/{report.id}">{action}</a>
  </div>
}

// `children` is drawn if there are no reports.
view Shelf(title: Str, reports: List<Report>, own: Map<Text, Part>, children: view()) {
  <section aria-label={title}>
    <h2>{title}</h2>
    if reports.is_empty() { children() }
    <div class="cards">
      for report in reports {
        <QuestionCard report={report} part={own.get(report.id)}/>
      }
    </div>
  </section>
}
