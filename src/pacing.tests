// Chains that go at their user's pace.
import tasks
import time
import server/scenarios { main_host, run_command, start_command, wait }
import ./machine { on_machine, reboot, refusal, set_clock, shell_runs, timer }

with scenarios

const study = "start study work=25m rest=5m --run bell"

fn from_eight(scene: fn()) {
  on_machine(() => {
    set_clock("2030-06-04T08:00:00Z")
    scene()
  })
}

// Commands take a few milliseconds, so this goes a little past the minute.
fn wait_until(minute: Str) {
  wait((time.parse("2030-06-04T{minute}:00.2Z") else panic("it's a valid time")) - Clock.now())
}

// These variables, for each line that has run.
fn lines_told(names: [Str]) -> List<Text> {
  shell_runs().map(run => names.map(name => run.variables["TIMER_{name}"]).join(" "))
}

test "next drops the running step without a ring, and later steps follow from it" {
  from_eight(() => {
    _ = timer("{study} --rounds 2")
    waiter = start_command("wait study")
    wait_until("08:10")
    expect timer("next study") == "study  running  5m left  rest, round 1 of 2, ends at 08:15:00\n"
    wait(5m - 100ms)
    expect waiter.exit_code() is none and shell_runs().is_empty()

    expect waiter.wait_for_exit(1s) == 0
    expect waiter.stdout() == "study (rest, round 1 of 2) ended at 08:15:00\n"
    expect lines_told(["COUNT"]) == ["1"]
    expect timer("wait study --all") == "study (rest, round 2 of 2) ended at 08:45:00\n"
  })
}

test "a dropped step isn't counted among those that were missed" {
  from_eight(() => {
    _ = timer("{study} --forever")
    _ = timer("next study")
    expect timer("next study") == "study  running  25m left  work, round 2, ends at 08:25:00\n"
    reboot(31m)
    expect run_command("list").stderr
      == "timer: study (rest, round 2) ended at 08:30:00, while the daemon was down, as did 1 step before it\n"
    expect lines_told(["COUNT"]) == ["2"]
  })
}

test "next is refused for a paused chain" {
  from_eight(() => {
    _ = timer("{study} --rounds 2")
    wait_until("08:10")
    _ = timer("pause study")
    expect run_command("next study") == refusal("it's paused, so resume it first")
    expect timer("list") == "study  paused  15m left  work, round 1 of 2\n"
  })
}

test "next is refused for anything with no following step" {
  from_eight(() => {
    expect run_command("next a") == refusal("there's no such timer")
    order = each("stopwatch a", "at a 9:00", "start a 3m", "start a 1m 2m")
    _ = timer(order)
    if order == "start a 1m 2m" { _ = timer("next a") }
    if each(false, true) { _ = timer("pause a") }

    before = timer("list")
    expect run_command("next a") == refusal("it has no following step")
    expect timer("list") == before
  })
}

test "next is refused for a timer that has ended" {
  from_eight(() => {
    _ = timer("start a 1s 1s")
    wait(3s)
    expect run_command("next a") == refusal("it has already ended")
  })
}

test "terminals that say next at the same time each move the chain by one step" {
  from_eight(() => {
    _ = timer("{study} --forever")
    if each(false, true) { main_host().kill() }

    simulate(only: [], () => { _ = tasks.map_index(3, _ => timer("next study")) })
    expect timer("list").contains("rest, round 2,") and shell_runs().is_empty()
  })
}
