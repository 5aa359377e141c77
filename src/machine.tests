// Helpers for scenes, which run the real commands and the real daemon on a simulated machine.
import exec { Script }
import io
import time
import unix
import server/scenarios {
  CommandResult, HostProcess, main_host, move_clock, process_with_pid, read_file, run_command,
  start_command, wait, wait_for, write_file,
}
import ./main
import ./odd_daemon { Habit }

with scenarios

pub const home_folder = "/home/ann/.local/state/timer"
pub const state_file = "/home/ann/.local/state/timer/state"
pub const socket_file = "/home/ann/.local/state/timer/socket"
const pid_file = "/daemon.pid"
const file_limit_file = "/daemon.file-limit"
const boot_id_file = "/proc/sys/kernel/random/boot_id"

// The machine's clock begins at 2027-03-01 09:00 UTC. For `wait_until`, use `from_eight` instead.
pub fn on_machine(scene: fn()) {
  scenarios.run(
    main.main,
    autostart: false,
    settings: ["HOME=/home/ann", "TZ=UTC"],
    files: [(boot_id_file, "0")],
    other_programs: name => if Habit.from_name(name) is some(habit) {
      odd_daemon.run(habit)
    } else {
      run_daemon()
    },
    () => {
      Exec.register("/bin/sh", Script {})
      scene()
    },
  )
}

// A simulated machine's uptime doesn't start again at a reboot, as a real one's does. So the boot
// id is the uptime at which the machine booted, and the daemon's clock has that taken off.
type DaemonProcess { booted_at_nanos: Int, file_limit: Int? }

DaemonProcess is Process {
  forward pid, user, group, identity, groups, is_alive, priority, host_name
  forward program_name, program_path, system, uname, cpu_count, cpus, resource_usage

  fn read_clock(self, which: unix.SystemClock) -> Int {
    Process.read_clock(which) - if which is :since_boot { @booted_at_nanos } else { 0 }
  }

  fn resource_limit(self, of: unix.Resource) -> Process.resource_limit {
    if of is :files and @file_limit is some(limit) { return :ok(limit, limit) }
    Process.resource_limit(of)
  }
}

fn run_daemon() -> u8 {
  file_limit = read_file(file_limit_file)?.to_int()
  booted_at_nanos = read_file(boot_id_file)?.to_int() else panic("the boot id is a number")
  write_file(pid_file, "{Process.pid()}")
  with Process = DaemonProcess { booted_at_nanos, file_limit } { main.main() }
}

// Runs a command that has to succeed without complaint, and returns what it printed.
pub fn timer(arguments: Str) -> Text {
  result = run_command(arguments)
  expect result.stderr == "" and result.exit_code == 0
  result.stdout
}

pub fn refusal(reason: Str) -> CommandResult {
  CommandResult { exit_code: 1, stderr: "timer: {reason}\n" }
}

pub fn trouble(reason: Str) -> CommandResult {
  CommandResult { exit_code: 3, stderr: "timer: {reason}\n" }
}

pub fn set_clock(to: Str) {
  move_clock((time.parse(to) else panic("it's a valid time")) - Clock.now())
}

// Puts a state file that another build saved in a new folder, and sets the clock.
pub fn install_state(saved: [u8], now: Str) {
  set_clock(now)
  io.make_private_folders(home_folder)
  write_file(state_file, saved)
}

// Runs a scene that begins at 2030-06-04 08:00 UTC.
pub fn from_eight(scene: fn()) {
  on_machine(() => {
    set_clock("2030-06-04T08:00:00Z")
    scene()
  })
}

// Waits until a time on `from_eight`'s day. Commands take a few milliseconds, so this goes a little
// past the minute.
pub fn wait_until(minute: Str) {
  gap = (time.parse("2030-06-04T{minute}:00.2Z") else panic("it's a valid time")) - Clock.now()
  expect 0s <= gap < 24h
  wait(gap, jumps: gap / 1s + 1)  // The daemon would take longer jumps for downtime.
}

pub fn daemon_is_running() -> Bool {
  main_host().run_function(() => {
    _ = io.lock("/home/ann/.local/state/timer/", 0s) catch e { return e.reason is :busy }
    false
  })
}

// Cuts the power for this long.
pub fn reboot(time_off: Duration) {
  main_host().power_loss()
  wait(time_off)
  write_file(boot_id_file, "{main_host().run_function(() => Process.read_clock(:since_boot))}")
  main_host().start()
}

// Later daemons are told that this is their `ulimit -n`, though the machine doesn't enforce it.
pub fn set_file_limit(limit: Int) { write_file(file_limit_file, "{limit}") }

pub fn latest_daemon() -> HostProcess {
  pid = read_file(pid_file)?.to_int() else panic("a daemon has started")
  process_with_pid(pid)
}

// Starts a command, and runs it and the daemon by turns. In five turns it connects, is greeted,
// asks, is answered and reads the answer. Both are left stopped.
pub fn start_by_turns(arguments: Str, turns: Size) -> HostProcess {
  daemon = latest_daemon()
  daemon.signal(:stop)
  command = start_command(arguments)
  for process in [command, daemon, command, daemon, command].first_items(turns) {
    process.signal(:cont)
    wait(100ms)
    process.signal(:stop)
  }

  command
}

// Starts a stand-in for the daemon, which mustn't be running, and returns its process id.
pub fn start_odd_daemon(habit: Habit) -> Int {
  daemon = start_command("HOME=/home/ann", program: habit.name)
  wait_for(1s, () => daemon.stdout() != "")
  daemon.stdout().trim().to_int() else panic("it prints its process id")
}

pub data ShellRun { line: Text, variables: Map<Text, Text> }

// The hooks that have been started so far.
pub fn shell_runs() -> List<ShellRun> {
  var runs = List<ShellRun>()
  for index, words in Exec.calls {
    ["/bin/sh", .., line] = words else continue
    variables = Map.of(Exec.start_settings[index].env, each => ("{each.name}", each.value))
    runs.push(ShellRun { line, variables })
  }

  runs
}

// These variables, for each hook that has run.
pub fn hooks_told(names: [Str]) -> List<Text> {
  shell_runs().map(run => names.map(name => run.variables["TIMER_{name}"]).join(" "))
}
