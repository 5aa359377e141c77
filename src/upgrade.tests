// Commands that meet a daemon, or saved timers, from another build.
import clock
import sockets { Credentials }
import unix
import server/scenarios { CommandResult, process_with_pid, run_command, start_command, wait }
import ./machine {
  install_state, latest_daemon, on_machine, shell_runs, start_odd_daemon, timer, trouble,
}

with scenarios

// The simulated machine gives every socket's peer the same process id, so this sets the one that
// the next command finds, both times that it looks. test/processes.py tries the real thing.
fn report_peer(process: Int) {
  peer = Credentials { process, user: Process.user(), group: Process.group() }
  for _ in 0..2 { Sockets.peer_credentials.answer_next(:known(peer)) }
}

test "a command that isn't understood says which daemon to kill, and leaves it running" {
  on_machine(() => {
    pid = start_odd_daemon(:misunderstands)
    report_peer(pid)
    result = run_command("start b 3m --run true")
    expect result.exit_code == 3 and result.stderr.contains("kill {pid}")
    expect process_with_pid(pid).exit_code() is none
  })
}

fn advice(step: Str) -> CommandResult {
  reason = "the daemon didn't understand, and may be another version"
  trouble("{reason}. {step}, and then try again. Your timers are kept.")
}

test "whatever wasn't understood, doing as the message says loses no timer and no paused time" {
  on_machine(() => {
    _ = timer("start tea 3m --run bell")
    _ = timer("stopwatch run")
    _ = timer("at lunch 12:00")
    began = Clock.monotonic()
    wait(10s)
    _ = timer("pause tea")
    latest_daemon().signal(:term)  // This is what `kill` sends.
    pid = start_odd_daemon(:misunderstands)
    report_peer(pid)

    request = each("start b 3m", "at b 9:30", "resume tea", "cancel tea", "wait tea", "list")
    expect run_command(request) == advice("Run `kill {pid}`")
    wait(1m - clock.since(began))
    expect process_with_pid(pid).exit_code() is none

    process_with_pid(pid).signal(:term)
    expect timer("list") == """
      lunch  running  2h59m left  appointment, ends at 12:00:00
      run    running  1m elapsed
      tea    paused   2m50s left

      """
  })
}

test "a waiter names the daemon that didn't understand, and not the one that it began with" {
  on_machine(() => {
    _ = timer("start tea 3m")
    waiter = start_command("wait tea")
    wait(1s)
    waiter.signal(:stop)
    latest_daemon().signal(:kill)
    pid = start_odd_daemon(:misunderstands)
    report_peer(pid)
    waiter.signal(:cont)
    expect waiter.wait_for_exit(1s) == 3 and waiter.stderr() == advice("Run `kill {pid}`").stderr
  })
}

// A daemon in another PID namespace is reported as 0, and `kill 0` would hit the user's own jobs.
test "a command gives the process id that the system reports, but never 0" {
  on_machine(() => {
    _ = start_odd_daemon(:misunderstands)
    (process, step) = each((4321, "Run `kill 4321`"), (0, "Kill the process `timer daemon`"))
    report_peer(process)
    expect run_command("list") == advice(step)
  })
}

// That daemon may be the newer build, and then this one couldn't load its timers.
test "a command that can't read the daemon's answer doesn't advise a kill" {
  on_machine(() => {
    _ = start_odd_daemon(:babbles)
    expect run_command("list")
      == trouble("the daemon's answer makes no sense, so it may be another version")
  })
}

// This was written at 2027-01-06T16:08:56Z, by the last build that saved no umask with a hook.
const old_state: [u8] = embed "golden/before-umask.state"

test "every kind of timer that an older build saved is kept" {
  on_machine(() => {
    install_state(old_state, now: "2027-01-06T17:08:56.5Z")
    expect timer("list") == """
      dentist  running  1244d21h21m4s left  appointment, ends at 2030-06-04 14:30:00
      egg      ended    at 16:08:54
      roast    running  1h left             ends at 18:08:56
      run      paused   3s elapsed
      study    paused   24m57s left         work, round 1 of 4

      """

    expect timer("wait roast") == "roast ended at 18:08:56\n"
    expect shell_runs().map(run => run.line) == ["bell"]
  })
}

test "a daemon from before holds reports a missed timer once, and takes all but the new orders" {
  on_machine(() => {
    pid = start_odd_daemon(:predates_holds)
    expect run_command("list").stderr.count("while the daemon was down") == 2
    for order in ["start a 1m 1m --rounds 2 --run bell", "pause a", "resume a", "snooze a"] {
      _ = timer(order)
    }

    report_peer(pid)
    order =
      each("next a", "start b 1m 1m --hold", "start b x=1m 1m --hold-after x", "start b 1m --hold")
    expect run_command(order) == advice("Run `kill {pid}`")
  })
}

// That build ran `start study work=25m rest=5m --rounds 2` at 2027-01-06T17:32:51Z, and saved this.
const state_before_holds: [u8] = embed "golden/before-holds.state"

test "a chain that was saved before holds runs on, and next moves it" {
  on_machine(() => {
    install_state(state_before_holds, now: "2027-01-06T17:58:51.5Z")
    expect run_command("list study").stdout
      == "study  running  4m left  rest, round 1 of 2, ends at 18:02:51\n"
    expect timer("next study") == "study  running  25m left  work, round 2 of 2, ends at 18:23:51\n"
    expect timer("wait study --all") == "study (rest, round 2 of 2) ended at 18:28:51\n"
  })
}

// The last build that had no rename ran `start t 1h` just before 2027-01-07T04:19:39Z, and saved
// this.
const state_before_rename: [u8] = embed "golden/before-rename.state"

test "an older daemon turns a rename down, and its timer can be renamed once it's killed" {
  on_machine(() => {
    install_state(state_before_rename, now: "2027-01-07T04:29:39.2Z")
    pid = start_odd_daemon(each(:misunderstands, :predates_holds))
    _ = run_command("list")  // This takes any reports, so that the rename connects only once.
    report_peer(pid)
    expect run_command("rename t bread") == advice("Run `kill {pid}`")

    process_with_pid(pid).signal(:term)
    expect timer("rename t bread") == "bread  running  50m left  ends at 05:19:38\n"
    latest_daemon().signal(:kill)
    wait(10m)
    expect timer("list") == "bread  running  40m left  ends at 05:19:38\n"
  })
}

// The last build that took a step for a name ran `start 5m 10m` just after 2027-01-07T06:56:43Z,
// and saved this.
const state_named_like_a_step: [u8] = embed "golden/named-like-a-step.state"

test "a timer that's named like a step still loads, and every command but start takes its name" {
  on_machine(() => {
    install_state(state_named_like_a_step, now: "2027-01-07T07:00:43.5Z")
    expect timer("list 5m") == "5m  running  6m left  ends at 07:06:43\n"
    expect timer("rename 5m tea") == "tea  running  6m left  ends at 07:06:43\n"
    for order in ["rename tea 5m", "pause 5m", "resume 5m", "snooze 5m", "wait 5m", "cancel 5m"] {
      _ = timer(order)
    }

    _ = timer(each("stopwatch 5m", "at 5m 9:30"))
  })
}
