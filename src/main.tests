// Scenes run the real main on a simulated network, disk and clock.
import unicode
import server/jobs
import server/marks
import server/scenarios
import ./helpers/accounts { joined }  // so that stet eval has it
import ./roles { Role }
import ./roll_file { Entry }
import ./state { RollLine, State }

// Starts the server and runs a scene.
pub fn play(scene: fn()) { scenarios.run(main, settings: scene_settings(), scene) }

// The same, on data in which an earlier release has listed this building.
pub fn play_with_building(name: state.BuildingName, scene: fn()) {
  scenarios.run(() => {
    save_as_admin((db, _) => db.buildings.insert("earlier", name))
    main()
  }, settings: scene_settings(), scene)
}

// The same, for a scene that calls `upgrade`. The roll lists these students for every building.
pub fn play_with_earlier_roll(addresses: [Text], scene: fn()) {
  scenarios.run(() => {
    if Env.get("ADMIN_EMAIL") == earlier_admin { save_roll(addresses) }
    main()
  }, settings: scene_settings(), scene)
}

// The same, but `upgrade` replaces the waiting calls for volunteers with calls to these lines of
// the roll, as an earlier release would have queued them.
pub fn play_with_earlier_calls(line_keys: [Text], scene: fn()) {
  scenarios.run(() => {
    if Env.get("ADMIN_EMAIL") == earlier_admin { save_calls(line_keys) }
    main()
  }, settings: scene_settings(), scene)
}

const earlier_admin = "earlier@example.com"

// Restarts on data as an earlier release would have saved it.
pub fn upgrade() { scenarios.start(["ADMIN_EMAIL={earlier_admin}"]) }

// That release ignored only an address's case and its + part.
fn earlier_key(address: Str) -> Text {
  (local, domain) = address.cut('@')
  unicode.fold_simple("{local.cut('+').0}@{domain else ""}")
}

fn save_roll(addresses: [Text]) {
  save_as_admin((db, tx) => {
    everyone = tx.members.list().items
    db.roll_loads += 1
    for address in addresses {
      accounts = everyone.filter(member => earlier_key(member.name) == earlier_key(address))
      db.roll.put(earlier_key(address), RollLine {
        entry: Entry { address, group: :student, building_ids: db.buildings.all().keys() },
        member_id: accounts.first()?.id,
      })
    }
  })
}

data EarlierNotices {}
EarlierNotices is jobs.Queue { name = "notices" }

fn save_calls(line_keys: [Text]) {
  save_as_admin((db, tx) => {
    [id] = db.questions.all().keys() else panic("there's one question")
    EarlierNotices {}.remove_for(edit tx, "posted")
    for key in line_keys {
      saved = `{"occasion":"posted","question_id":"ID","member_id":"","mailbox":"KEY"}`
      EarlierNotices {}.add(edit tx, "posted", saved.replace("ID", id).replace("KEY", key))
    }
  })
}

// Only a manager's or an admin's change may list a building or load a roll, so this adds the admin
// along with it.
fn save_as_admin(save: pure fn(edit State, edit saved_state.Tx) allowing marks.Rows) {
  with saved_state.Store = database.open(state.store_options) {
    members.add_admin_from_env_with(
      "ADMIN_EMAIL",
      "ADMIN_PASSWORD",
      database,
      Role.admin.rank(),
      (draft, admin) => {
        draft.state.names.insert(admin.id, "Admin")
        save(edit draft.state, edit draft.tx)
      },
    )
  }
}

// Put any settings that the server needs here, as in "LIMIT=5".
fn scene_settings() -> List<Text> {
  [
    "ADMIN_EMAIL=admin@example.com",
    "ADMIN_PASSWORD=a-password",
    "SMTP={scenarios.mail_relay_address("smtp")}",
    "MAIL_FROM=app@example.com",
    "SITE_URL=https://app.example",
  ]
}
