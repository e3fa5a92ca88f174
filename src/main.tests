// Runs the real server on a simulated network, disk and clock, for the tests in scenarios/.
import server/scenarios { kill, move_clock, start }

// Starts the server on fresh data, with root as its admin.
pub fn with_server(scenario: fn()) {
  scenarios.run(main, settings: ["ADMIN_NAME=root", "ADMIN_PASSWORD=root password"], scenario)
}

// The scenario starts the server itself. It can first run the program "earlier", which is below.
pub fn with_stopped_server(variables: [Str], scenario: fn()) {
  scenarios.run(
    main,
    autostart: false,
    settings: variables,
    other_programs: add_admin_as_before,
    scenario,
  )
}

// Earlier builds added an admin without replacing any, so their data can have several.
fn add_admin_as_before(_program: Str) -> u8 {
  {
    with saved_state.Store = database.open() {
      members.add_admin_from_env("ADMIN_NAME", "ADMIN_PASSWORD", database, role: admin_rank)
      database.close()
    }
  } catch _ {
    return 1
  }

  0
}

pub fn crash_and_restart() {
  kill()
  start([])
}

// The store's time stands still until the clock has caught up with its latest change.
pub fn freeze_time() { move_clock(-50s) }
