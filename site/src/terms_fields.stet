// The parts of the form for a question.
import editing { Draft }
import icons { Icon }
import ../../share/terms { max_options, min_options, Option, Terms }
import ../../src/buildings { Building }
import ./layout { Field }
import ./words { letter }

pub view ChoiceFields(edit terms: Draft<Terms>, listed: List<Building>) {
  <div class="card stack">
    <h2>"The choice"</h2>
    <div>
      <label>
        "Building"
        <select value={edit @terms.building_id} required>
          <option value="">"Choose…"</option>
          for building in listed { <option value={building.id}>{building.name}</option> }
        </select>
      </label>
    </div>
    <Field
      label="Question"
      value={edit @terms.title}
      placeholder="How should the library's roof be replaced?"
      required
    />
    <div>
      <label>
        "Background"
        <textarea
          rows="4"
          value={edit @terms.background}
          placeholder="What has to be repaired, and why it can't wait"
        ></textarea>
      </label>
    </div>
  </div>
}

pub view OptionFields(edit options: Draft<List<Option>>) {
  <div class="card stack">
    <h2>"The options"</h2>
    for i, _ in @options key i {
      <div class="option-fields">
        <Field
          label="Option {letter(i)}"
          value={edit @options[i].title}
          placeholder="In a few words"
          required
        />
        if @options.size > min_options {
          <button
            type="button"
            class="ghost icon"
            aria-label="Remove option {letter(i)}"
            on.click={_ = @options.remove(i)}
          >
            <Icon name={icons.trash}/>
          </button>
        }
        <div class="detail">
          <textarea
            rows="2"
            aria-label="Details of option {letter(i)}"
            placeholder="What it would cost, and who would feel it"
            value={edit @options[i].detail}
          ></textarea>
        </div>
      </div>
    }
    if @options.size < max_options {
      <div>
        <button type="button" on.click={_ = @options.add()}>
          <Icon name={icons.plus}/>"Add an option"
        </button>
      </div>
    }
  </div>
}

pub view SeatFields(edit terms: Draft<Terms>) {
  <div class="card stack">
    <h2>"The seats"</h2>
    <div class="three-fields">
      <Field label="Students" type="number" value={edit @terms.seats.students} required/>
      <Field label="Teachers" type="number" value={edit @terms.seats.teachers} required/>
      <Field label="Staff" type="number" value={edit @terms.seats.staff} required/>
    </div>
    <p class="muted">
      "An odd total makes a tie less likely. A seat that its group can't fill stays empty."
    </p>
  </div>
}

pub view DateFields(edit terms: Draft<Terms>, is_locked: Bool = false) {
  <div class="card stack">
    <h2>"The dates"</h2>
    <div class="three-fields dates">
      <Field label="The draw" type="datetime-local" value={edit @terms.draw_at} required/>
      <Field
        label="Hours to answer"
        type="number"
        value={edit @terms.reply_hours}
        disabled={is_locked}
        required
      />
      <Field label="Voting ends" type="datetime-local" value={edit @terms.decide_by} required/>
    </div>
    <p class="muted">
      "The draw runs by itself. If someone who is drawn doesn't answer in time, their seat goes to the next in line."
    </p>
  </div>
}

// What's in the fields that the first volunteer locks, each after its label.
pub fn lockable_entries(terms: Draft<Terms>, listed: [Building]) -> List<Text> {
  building = listed.first_where(it => it.id == terms.building_id.text())
  var entries = List<Text>()
  add_entry(edit entries, "Building", building?.name else "")
  add_entry(edit entries, "Question", terms.title.text())
  add_entry(edit entries, "Background", terms.background.text())
  for i, option in terms.options {
    add_entry(edit entries, "Option {letter(i)}", option.title.text())
    add_entry(edit entries, "Details of option {letter(i)}", option.detail.text())
  }

  add_entry(edit entries, "Students", terms.seats.students.text())
  add_entry(edit entries, "Teachers", terms.seats.teachers.text())
  add_entry(edit entries, "Staff", terms.seats.staff.text())
  add_entry(edit entries, "Hours to answer", terms.reply_hours.text())
  entries
}

fn add_entry(edit entries: List<Text>, label: Str, text: Str) {
  if not text.is_blank() { entries.push("{label}: {text}") }
}
