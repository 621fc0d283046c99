// Scenes run the real main on a simulated network, disk and clock.
import server/scenarios
import ./account { joined }  // so that stet eval has it
import ./roles { Role }

// Starts the server and runs a scene.
pub fn play(scene: fn()) { scenarios.run(main, settings: scene_settings(), scene) }

// The same, on data in which an earlier release has listed this building.
pub fn play_with_building(name: state.BuildingName, scene: fn()) {
  scenarios.run(() => {
    save_building(name)
    main()
  }, settings: scene_settings(), scene)
}

// Only a manager's or an admin's change may list a building, so this adds the admin along with it.
fn save_building(name: state.BuildingName) {
  with saved_state.Store = database.open(state.store_options) {
    members.add_admin_from_env_with(
      "ADMIN_EMAIL",
      "ADMIN_PASSWORD",
      database,
      Role.admin.rank(),
      (draft, admin) => {
        draft.state.names.insert(admin.id, "Admin")
        draft.state.buildings.insert("earlier", name)
      },
    )
  }
}

// Put any settings that the server needs here, as in "LIMIT=5".
fn scene_settings() -> List<Text> {
  [
    "ADMIN_EMAIL=admin@example.com",
    "ADMIN_PASSWORD=a-password",
    "SMTP={scenarios.mail_relay_address("smtp")}",
    "MAIL_FROM=app@example.com",
    "SITE_URL=https://app.example",
  ]
}
