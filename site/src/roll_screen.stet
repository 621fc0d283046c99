// Where admins load the campus's roll, and get it back. Anyone else gets the error page.
import calls { Seen }
import icons { Icon }
import uploads
import ../../src/roll { Changes, Preview }
import ../../src/roll_file { Refusal }
import ./layout { Shell }
import ./words { counted }

data Chosen { file: File, name: Text, preview: Preview }

view RollScreen() at "/roll" in Shell {
  live size = await Server.roll.size()
  var chosen: Chosen? = none
  var is_loaded = false

  action choose(file: File) {
    restart if running

    @chosen = none
    @is_loaded = false
    preview = await uploads.send(file, () => await Server.roll.preview(file)) else return
    @chosen = Chosen { file, name: Files.name(file), preview }
  }

  action confirm(file: File, changes: Changes) {
    skip if running

    // allow(unchecked-edit): A preview is kept in a var, so no refresh changes it.
    await Server.roll.load(file, Seen.of(changes)) catch error {
      // The roll or the buildings have changed since the preview.
      if error.kind is :invalid {
        @chosen = Chosen { file, name: Files.name(file), preview: await Server.roll.preview(file) }
      }

      fail error
    }

    @chosen = none
    @is_loaded = true
  }

  <title>"The roll"</title>
  <header>
    <hgroup>
      <h1>"The roll"</h1>
      if @size == 0 {
        <p>"No roll has been loaded, so people state their own group and buildings."</p>
      } else {
        <p>
          "It lists {counted(@size, "person", "people")}. Groups and buildings come from it alone."
        </p>
      }
    </hgroup>
    if @size > 0 {
      <button on.click={await download()}><Icon name={icons.download}/>"Download the roll"</button>
    }
  </header>
  <div class="stack short">
    <p>
      "Save it from a spreadsheet as CSV, with the columns email, group and buildings. A group is student, teacher or staff. Put semicolons between buildings, and list each on the Buildings screen first."
    </p>
    <div>
      <uploads.FileButton
        accept=".csv,text/csv"
        multiple={false}
        disabled={confirm.running}
        on.files={for file in value { choose(file) }}
      >
        "Choose a file"
      </uploads.FileButton>
    </div>
    <uploads.UploadList/>
    if @chosen is some(chosen) {
      <div class="card stack">
        <h2>{chosen.name}</h2>
        match chosen.preview {
          :refused(refusal) => <Problems refusal={refusal}/>
          :ready(changes) => <Confirmation
            changes={changes}
            is_first={@size == 0}
            is_loading={confirm.running}
            on.confirm={confirm(chosen.file, changes)}
            on.cancel={@chosen = none}
          />
        }
      </div>
    }
    <p role="status">
      if @is_loaded { "The roll has been loaded." }
    </p>
  </div>
}

fn download() {
  csv = await Server.roll.download()
  Files.download(Files.from_bytes("roll.csv", "text/csv", csv))
}

view Problems(refusal: Refusal) {
  <p class="alert danger" role="alert">
    "This roll can't be loaded. Mend it, and choose it again."
  </p>
  <ul class="roll-problems">
    for i, problem in refusal.problems key i { <li>"Line {problem.line}: {problem.text}"</li> }
  </ul>
  if refusal.more > 0 {
    <p class="muted">"And {refusal.more.with_commas()} more."</p>
  }
}

view Confirmation(changes: Changes, is_first: Bool, is_loading: Bool, on.confirm, on.cancel) {
  <form on.submit={on.confirm()}>
    <dl class="stats roll-changes">
      <div><dt>"Added"</dt><dd>{changes.added.with_commas()}</dd></div>
      <div><dt>"Dropped"</dt><dd>{changes.dropped.with_commas()}</dd></div>
      <div><dt>"Changed"</dt><dd>{changes.changed.with_commas()}</dd></div>
    </dl>
    <p>
      if is_first {
        "Once there's a roll, nobody can choose their own group or buildings again. "
      } else {
        "This replaces the whole roll. "
      }
      "In each draw that's still to come, a ticket that doesn't fit it is removed or moved. Its owner is emailed, and the question's page counts it. A later load doesn't bring a ticket back."
    </p>
    <footer>
      <button type="button" disabled={is_loading} on.click={on.cancel()}>"Cancel"</button>
      <button class="primary">"Load this roll"</button>
    </footer>
  </form>
}
