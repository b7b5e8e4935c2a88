// Runs the real main on a simulated network, disk and clock. The tests that use this are in
// scenes/, with a file for each subject.
import server/scenarios { kill, start }
import ./scenes/helpers/sites { Site }
import ./scenes/helpers/smtp { fill }

pub const arguments =
  "--config config.json --passwords passwords --smtp 127.0.0.1:8090 --pop3 127.0.0.1:8110"

// Starts the server and runs a scene. A tested claim isn't tried on a store that has files, so each
// scene ends by checking the indexes.
pub fn run_scene(site: Site, scene: fn()) {
  scenarios.run(
    main,
    settings: arguments.words().list(),
    files: [("config.json", site.config()), ("passwords", site.passwords())],
    () => {
      if not site.begins_full.is_empty() { fill(site.begins_full) }
      scene()
      _ = stop_and_check_store()
    },
  )
}

// Runs a scene that starts the server itself, by `first_start` or `run_command`.
pub fn run_stopped_scene(config: Str, passwords: Str, scene: fn()) {
  files = [("config.json", config.bytes), ("passwords", passwords.bytes)]
  scenarios.run(main, autostart: false, files: files, scene)
}

pub fn first_start() { start(arguments.words().map(word => Text(word))) }

// Starts a server that has stopped, with other settings.
pub fn start_with(site: Site) {
  scenarios.write_file("config.json", site.config())
  scenarios.write_file("passwords", site.passwords())
  start([])
}

pub fn stop_and_check_store() -> state.Totals {
  if scenarios.program_is_running() { kill() }
  scenarios.main_host().run_function(() => {
    with saved_state.Store = saved_state_disk.open_in(database, "data") {
      store.read_state(database.state(), saved => state.check_indexes(saved))
    }
  })
}
