// Scenes run the real main on a simulated network, disk and clock.
import test_tabs { css, open_tab }
import unicode
import server/jobs
import server/marks
import server/scenarios { wait }
import ./helpers/accounts { join_by_form, sign_in_by_form }
import ./helpers/accounts { joined }  // so that stet eval has it
import ./roles { Role }
import ./roll_file { Entry }
import ./state { RollLine, State }

// Starts the server and runs a scene.
pub fn play(scene: fn()) { scenarios.run(main, settings: scene_settings(), scene) }

// The same, on data in which an earlier release has listed this building.
pub fn play_with_building(name: state.BuildingName, scene: fn()) {
  scenarios.run(() => {
    save_as_admin((db, _) => db.buildings.insert("earlier", name))
    main()
  }, settings: scene_settings(), scene)
}

// The same, for a scene that calls `upgrade`. The roll lists these students for every building.
pub fn play_with_earlier_roll(addresses: [Text], scene: fn()) {
  scenarios.run(() => {
    if Env.get("ADMIN_EMAIL") == earlier_admin { save_roll(addresses) }
    main()
  }, settings: scene_settings(), scene)
}

// The same, but `upgrade` replaces the waiting calls for volunteers with calls to these lines of
// the roll, as an earlier release would have queued them.
pub fn play_with_earlier_calls(line_keys: [Text], scene: fn()) {
  scenarios.run(() => {
    if Env.get("ADMIN_EMAIL") == earlier_admin { save_calls(line_keys) }
    main()
  }, settings: scene_settings(), scene)
}

const earlier_admin = "earlier@example.com"

// Restarts on data as an earlier release would have saved it.
pub fn upgrade() { scenarios.start(["ADMIN_EMAIL={earlier_admin}"]) }

// That release ignored only an address's case and its + part.
fn earlier_key(address: Str) -> Text {
  (local, domain) = address.cut('@')
  unicode.fold_simple("{local.cut('+').0}@{domain else ""}")
}

fn save_roll(addresses: [Text]) {
  save_as_admin((db, tx) => {
    everyone = tx.members.list().items
    db.roll_loads += 1
    for address in addresses {
      accounts = everyone.filter(member => earlier_key(member.name) == earlier_key(address))
      db.roll.put(earlier_key(address), RollLine {
        entry: Entry { address, group: :student, building_ids: db.buildings.all().keys() },
        member_id: accounts.first()?.id,
      })
    }
  })
}

data EarlierNotices {}
EarlierNotices is jobs.Queue { name = "notices" }

fn save_calls(line_keys: [Text]) {
  save_as_admin((db, tx) => {
    [id] = db.questions.all().keys() else panic("there's one question")
    EarlierNotices {}.remove_for(edit tx, "posted")
    for key in line_keys {
      saved = `{"occasion":"posted","question_id":"ID","member_id":"","mailbox":"KEY"}`
      EarlierNotices {}.add(edit tx, "posted", saved.replace("ID", id).replace("KEY", key))
    }
  })
}

// Only a manager's or an admin's change may list a building or load a roll, so this adds the admin
// along with it.
fn save_as_admin(save: pure fn(edit State, edit saved_state.Tx) allowing marks.Rows) {
  with saved_state.Store = database.open(state.store_options) {
    members.add_admin_from_env_with(
      "ADMIN_EMAIL",
      "ADMIN_PASSWORD",
      database,
      Role.admin.rank(),
      (draft, admin) => {
        draft.state.names.insert(admin.id, "Admin")
        save(edit draft.state, edit draft.tx)
      },
    )
  }
}

// Put any settings that the server needs here, as in "LIMIT=5".
fn scene_settings() -> List<Text> {
  [
    "ADMIN_EMAIL=admin@example.com",
    "ADMIN_PASSWORD=a-password",
    "SMTP={scenarios.mail_relay_address("smtp")}",
    "MAIL_FROM=app@example.com",
    "SITE_URL=https://app.example",
  ]
}

test "README.md's steps lead from an empty server to a decision" with scenarios, test_tabs {
  play(() => {
    office = open_tab("/")
    office.click("Sign in")
    sign_in_by_form(office, "admin@example.com")
    office.click("Buildings")
    office.type("New building", "Library")
    for target in ["Add", "Post"] { office.click(target) }
    for (field, typed) in [
      ("Building", "Library"),
      ("Question", "Roof?"),
      ("Option A", "Close"),
      ("Option B", "Work nights"),
      ("The draw", "2027-03-01T09:05"),
    ] {
      office.type(field, typed)
    }

    office.click("Post the question")

    ann = open_tab("/", browser: "private")
    ann.click("Sign in")
    join_by_form(ann, "ann")
    ann.click(css(".question-card"))
    for target in ["Student", "Save my group", "Yes, I use it", "Volunteer"] { ann.click(target) }

    expect ann.is_visible("Ticket 1")
    wait(5m)
    for target in ["Accept the seat", "B. Work nights"] { ann.click(target) }
    ann.type("Your reason", "We study by day.")
    for target in ["Vote", "Cast my vote"] { ann.click(target) }
    wait(5s)
    expect office.texts(css(".decision h2")) == ["Work nights"]
      and office.is_visible("We study by day.")
    office.click("See the drawn order")
    expect office.texts(css("tbody .status")) == ["Seated"]
  })
}
