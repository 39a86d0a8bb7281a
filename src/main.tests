// The ways for a test to run the real server, which are here because `main` is private. The tests
// themselves are in scenes/, by subject.
import server/scenarios

const officer_settings: List<Text> = ["OFFICER_NAME=olga", "OFFICER_PASSWORD=olga password"]

pub fn with_server(scene: fn()) { scenarios.run(main, settings: officer_settings, scene) }

// The scene starts the server itself.
pub fn with_stopped_server(scene: fn()) { scenarios.run(main, autostart: false, scene) }

pub fn with_extra_officers(scene: fn()) {
  scenarios.run(main_with_extra_officer, settings: officer_settings, scene)
}

fn main_with_extra_officer() -> u8 {
  add_extra_officer() catch _ { return 1 }
  main()
}

// Earlier releases added an officer without removing any, as this does with its own two settings.
fn add_extra_officer() {
  with saved_state.Store = database.open() {
    members.add_admin_from_env("EXTRA_NAME", "EXTRA_PASSWORD", database, role: officer_role)
  }
}
