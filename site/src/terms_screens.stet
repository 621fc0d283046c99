// Where a manager writes a question, or edits one.
import editing { Draft }
import router
import ../../share/groups { Seats }
import ../../share/terms { Terms }
import ../../src/account
import ../../src/buildings
import ../../src/manage
import ./layout { Shell }
import ./terms_fields { ChoiceFields, DateFields, lockable_entries, OptionFields, SeatFields }

view NewQuestionScreen() at "/new" in Shell {
  live listed = await Server.manage.buildings_to_choose()
  live me = await Server.account.me()
  var opened_at = Clock.now()
  var draft = Draft<Terms>.blank().preset((edit new) => suggest(edit new, @opened_at))

  <title>"Post a question"</title>
  <hgroup>
    <h1>"Post a question"</h1>
    <p>
      "Once anyone has volunteered, you can only move its dates later. After the draw, it's out of your hands."
    </p>
  </hgroup>
  if @me?.is_admin == true {
    <p class="alert terms">
      "Until a question that you post has ended, only another admin can change people's groups and roles, disable their accounts, or send and delete invitations."
    </p>
  }
  if @listed.is_empty() {
    <p class="empty">
      <span>"First " <a href="/buildings">"add the building"</a> " that it's about."</span>
    </p>
  } else {
    <form
      class="terms"
      edits={edit @draft}
      key={1}
      on.submit={
        id = await Server.manage.post(form)
        router.push("/questions/{id}")
      }
    >
      <ChoiceFields terms={edit @draft} listed={@listed}/>
      <OptionFields options={edit @draft.options}/>
      <SeatFields terms={edit @draft}/>
      <DateFields terms={edit @draft}/>
      <footer><button class="primary">"Post the question"</button></footer>
    </form>
  }
}

// Suggests a week to volunteer, and a week to decide.
fn suggest(edit draft: Draft<Terms>, now: Moment) {
  next_hour = now + Duration.from_ms(1h.ms() - now.ms().floor_mod(1h.ms()))
  for _ in 0..2 { _ = draft.options.add() }
  draft.seats.set(Seats { students: 3, teachers: 2, staff: 2 })
  draft.draw_at.set(next_hour + 24h * 7)
  draft.decide_by.set(next_hour + 24h * 14)
}

view EditQuestionScreen(id: Text) at "/questions/{id}/edit" in Shell {
  live saved = await Server.manage.to_edit(id)
  live listed = await Server.manage.buildings_to_choose()
  var draft = Draft.of(@saved.terms)
  var unsaved: List<Text> = []

  // If the first volunteer comes while this is open, only the dates can still be saved. Whatever
  // else was typed is shown, so that it can be copied.
  task drop_locked_edits {
    restart on @saved.is_locked

    if @saved.is_locked {
      typed = lockable_entries(@draft, @listed)
      Terms {
        building_id,
        title,
        background,
        options,
        seats,
        reply_hours,
        draw_at: _,
        decide_by: _,
      } = @saved.terms

      @draft.building_id.set(building_id)
      @draft.title.set(title)
      @draft.background.set(background)
      @draft.options.set(options)
      @draft.seats.set(seats)
      @draft.reply_hours.set(reply_hours)
      kept = lockable_entries(@draft, @listed)
      @unsaved = typed.filter(entry => not kept.has(entry))
    }
  }

  <title>"Edit the question"</title>
  <h1>"Edit the question"</h1>
  <form
    class="terms"
    edits={edit @draft}
    key={id}
    on.submit={
      await Server.manage.update(id, form)
      router.push("/questions/{id}")
    }
  >
    if @saved.is_locked {
      <p class="alert">
        "People have volunteered for “{@saved.terms.title}”, so you can only move its dates later. They're emailed each time that you do."
      </p>
      if not @unsaved.is_empty() {
        <div class="card unsaved" role="status">
          <p>
            "These changes can no longer be saved. To make them, withdraw the question and post it again."
          </p>
          <ul>
            for entry in @unsaved { <li class="prose">{entry}</li> }
          </ul>
        </div>
      }
    } else {
      <ChoiceFields terms={edit @draft} listed={@listed}/>
      <OptionFields options={edit @draft.options}/>
      <SeatFields terms={edit @draft}/>
    }
    <DateFields terms={edit @draft} is_locked={@saved.is_locked}/>
    <footer>
      <button type="button" on.click={router.push("/questions/{id}")}>"Cancel"</button>
      <button class="primary">"Save"</button>
    </footer>
  </form>
}
