// Starts hooks. A hook is what `--run` gives a timer to run when it ends.
import exec
import io
import system
import time
import unix
import ./timer { Hook, Name, Ring }

// The daemon has the variables of whichever terminal happened to start it, so a hook is given these
// from its own terminal. It gets no others, since they'd be saved, and may hold secrets.
const kept_variables: [Str] = [
  "HOME", "USER", "LOGNAME", "PATH", "SHELL", "LANG", "LC_ALL", "TZ",
  "XDG_STATE_HOME", "XDG_CONFIG_HOME", "XDG_RUNTIME_DIR",
  "DISPLAY", "WAYLAND_DISPLAY", "XAUTHORITY", "DBUS_SESSION_BUS_ADDRESS", "SSH_AUTH_SOCK", "TMUX",
]

// If the folder has gone, the hook isn't run somewhere else, where it could do harm.
const launcher = `cd -- "$1" && umask "$2" && exec /bin/sh -c -- "$3"`

// A hook that runs `line` as if it were typed where this process was started.
pub fn from_here(line: Str) -> Hook {
  Hook {
    line,
    folder: io.real_path("."),
    variables: kept_variables.filter_map(name => (Text(name), "{try Env.get_any(name)}")),
    umask: own_umask(),
  }
}

// The system call that tells the umask also sets it.
fn own_umask() -> Int {
  mask = ProcessControl.umask(0o777)
  _ = ProcessControl.umask(mask)
  mask
}

// Whether this process was started by a hook, whose output may be going to nobody.
pub fn is_inside_one() -> Bool { Env.get("TIMER_NAME") is not none }

// The hooks that haven't been seen to exit. They hold nothing up, and outlive the daemon.
pub type Hooks { running: List<(Name, exec.ChildId)> = [], is_retrying: Bool = false }

pub fn Hooks.new() -> Hooks { Hooks {} }

// Returns false if it has to be tried again, as when the system has no room for another process.
pub fn Hooks.start(edit self, ring: Ring, is_missed: Bool) -> Bool {
  name = ring.timer.name
  hook = ring.timer.hook else panic("only a timer with a hook is owed one")
  options = exec.Start {
    output: :inherit,
    error: :inherit,
    group: :new_session,
    settings: [exec.unset("*")],
    env: (hook.variables + describe(ring, is_missed)).map(((key, value)) => exec.Variable {
      name: system.any_setting(key),
      value,
    }),
  }

  umask = hook.umask.to_radix(8, 3)
  command = exec.any_program("/bin/sh", ["-c", launcher, "timer", hook.folder, umask, hook.line])
  match exec.start_detached(command, options) {
    :started(child) => @running.push((name, child))
    :not_runnable => Log.line("timer: the command for {name} can't be run")
    :failed(cause) => {
      is_lasting = cause is :missing | :denied | :too_large | :invalid
      if is_lasting or not @is_retrying {
        Log.line("timer: the command for {name} can't be started: {cause}")
      }

      @is_retrying = not is_lasting
      return is_lasting
    }
  }

  @is_retrying = false
  true
}

fn describe(ring: Ring, is_missed: Bool) -> List<(Text, Text)> {
  position = ring.ending.position
  :countdown(countdown) = ring.timer.state else panic("a stopwatch never rings")
  [
    ("TIMER_NAME", ring.timer.name),
    ("TIMER_STEP", countdown.plan.label(position.step)),
    ("TIMER_ROUND", "{position.round + 1}"),
    ("TIMER_COUNT", "{ring.ending.count}"),
    ("TIMER_ENDED_AT", time.format(ring.ending.at)),
    ("TIMER_MISSED", if is_missed { "1" } else { "0" }),
    ("TIMER_HELD", if countdown.is_held { "1" } else { "0" }),
  ]
}

// Collects the hooks that have exited, so that none stays a zombie, and logs those that failed.
pub fn Hooks.reap(edit self) {
  for (name, child) in replace(edit @running, []) {
    status = if Exec.has_ended(child) { exec.wait_for_end(child) } else { :timed_out }
    match status {
      :timed_out => @running.push((name, child))
      :exited(0) | :gone => {}
      :exited(code) => Log.line("timer: the command for {name} failed with exit code {code}")
      :killed(signal) => Log.line("timer: the command for {name} was killed by signal {signal}")
    }
  }
}
