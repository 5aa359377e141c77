// Helpers for scenes, which run the real commands and the real daemon on a simulated machine.
import io
import server/scenarios { CommandResult, main_host, run_command }
import ./main

pub fn on_machine(scene: fn()) {
  scenarios.run(
    main.main,
    autostart: false,
    settings: ["HOME=/home/ann", "TZ=UTC"],
    other_programs: _ => main.main(),
    scene,
  )
}

// Runs a command that has to succeed without complaint, and returns what it printed.
pub fn timer(arguments: Str) -> Text {
  result = run_command(arguments)
  expect result.stderr == "" and result.exit_code == 0
  result.stdout
}

pub fn refusal(reason: Str) -> CommandResult {
  CommandResult { exit_code: 1, stderr: "timer: {reason}\n" }
}

pub fn daemon_is_running() -> Bool {
  main_host().run_function(() => {
    _ = io.lock("/home/ann/.local/state/timer/", 0s) catch e { return e.reason is :busy }
    false
  })
}
