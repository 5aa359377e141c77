// Chains that go at their user's pace.
import tasks
import server/scenarios { main_host, move_clock, run_command, start_command, wait }
import ./machine {
  daemon_is_running, from_eight, hooks_told, reboot, refusal, shell_runs, timer, wait_until,
}

with scenarios

const study = "start study work=25m rest=5m --run bell"

test "next drops the running step without a ring, and later steps follow from it" {
  from_eight(() => {
    _ = timer("{study} --rounds 2")
    waiter = start_command("wait study")
    wait_until("08:10")
    expect timer("next study") == "study  running  5m left  rest, round 1 of 2, ends at 08:15:00\n"
    wait(5m - 100ms)
    expect waiter.exit_code() is none and shell_runs().is_empty()

    expect waiter.wait_for_exit(1s) == 0
    expect waiter.stdout() == "study (rest, round 1 of 2) ended at 08:15:00\n"
    expect hooks_told(["COUNT", "HELD"]) == ["1 0"]
    expect timer("wait study --all") == "study (rest, round 2 of 2) ended at 08:45:00\n"
  })
}

test "a dropped step isn't counted among those that were missed" {
  from_eight(() => {
    _ = timer("{study} --forever")
    _ = timer("next study")
    expect timer("next study") == "study  running  25m left  work, round 2, ends at 08:25:00\n"
    reboot(31m)
    expect run_command("list").stderr
      == "timer: study (rest, round 2) ended at 08:30:00, while the daemon was down, as did 1 step before it\n"
    expect hooks_told(["COUNT"]) == ["2"]
  })
}

test "next is refused for a paused chain" {
  from_eight(() => {
    _ = timer("{study} --rounds 2 {each("", "--hold")}")
    wait_until("08:10")
    _ = timer("pause study")
    expect run_command("next study") == refusal("it's paused, so resume it first")
    expect timer("list") == "study  paused  15m left  work, round 1 of 2\n"
  })
}

test "next is refused for anything with no following step" {
  from_eight(() => {
    expect run_command("next a") == refusal("there's no such timer")
    order = each("stopwatch a", "at a 9:00", "start a 3m", "start a 3m --hold", "start a 1m 2m")
    _ = timer(order)
    if order == "start a 1m 2m" { _ = timer("next a") }
    if each(false, true) { _ = timer("pause a") }

    before = timer("list")
    expect run_command("next a") == refusal("it has no following step")
    expect timer("list") == before
  })
}

test "next is refused for a timer that has ended" {
  from_eight(() => {
    _ = timer("start a 1s 1s")
    wait(3s)
    expect run_command("next a") == refusal("it has already ended")
  })
}

test "terminals that say next at the same time each move the chain by one step" {
  from_eight(() => {
    _ = timer("{study} --forever")
    if each(false, true) { main_host().kill() }

    simulate(only: [], () => { _ = tasks.map_index(3, _ => timer("next study")) })
    expect timer("list").contains("rest, round 2,") and shell_runs().is_empty()
  })
}

const held_before_rest = "study  held  5m left  rest, round 1 of 2\n"

test "a held chain waits for next, whatever pauses and resumes it" {
  from_eight(() => {
    _ = timer("{study} --rounds 2 --hold")
    expect timer("wait study") == "study (work, round 1 of 2) ended at 08:25:00\n"
    wait_until("09:00")
    for order in ["list", "pause study", "resume study", "pause study"] {
      expect timer(order) == held_before_rest
    }

    expect timer("next study") == "study  running  5m left  rest, round 1 of 2, ends at 09:05:00\n"
    expect hooks_told(["STEP", "HELD"]) == ["work 1"]
  })
}

test "a snooze on a held chain runs the step that has just ended again" {
  from_eight(() => {
    _ = timer("{study} --rounds 2 --hold")
    wait_until("08:27")
    expect timer("snooze study 3m")
      == "study  running  3m left  work, round 1 of 2, ends at 08:30:00\n"
    wait_until("08:31")
    expect timer("list") == held_before_rest

    _ = timer("snooze study")
    wait_until("08:32")
    expect timer("next study") == "study  running  5m left  rest, round 1 of 2, ends at 08:37:00\n"
    wait(5m - 1s)
    expect hooks_told(["STEP", "ROUND", "COUNT", "HELD"]) == ["work 1 1 1", "work 1 1 1"]
  })
}

test "a held chain hasn't ended, until its very last step has" {
  from_eight(() => {
    _ = timer("start a 1m 2m --hold")
    wait_until("08:05")
    expect daemon_is_running()
    waiters = [start_command("wait a"), start_command("wait a --all")]
    expect timer("clear") == "" and timer("list") == "a  held  2m left  step 2 of 2\n"
    expect run_command("start a 1m") == refusal("that name is in use, so cancel it first")

    wait_until("08:10")
    expect timer("next a") == "a  running  2m left  step 2 of 2, ends at 08:12:00\n"
    expect run_command("next a") == refusal("it has no following step")
    for waiter in waiters {
      expect waiter.wait_for_exit(3m) == 0
      expect waiter.stdout() == "a (step 2 of 2) ended at 08:12:00\n"
    }

    expect timer("list") == "a  ended  at 08:12:00\n"
    wait(5s)
    expect not daemon_is_running()
  })
}

test "a held chain is canceled as a paused one is" {
  from_eight(() => {
    _ = timer("start a 1m 2m --hold")
    waiter = start_command("wait a --all")
    wait_until("08:05")
    expect timer("cancel a") == "a is canceled, with 2m left\n"
    expect waiter.wait_for_exit(1s) == 1 and timer("list") == ""
  })
}

test "a plain countdown isn't held" {
  from_eight(() => {
    _ = timer("start tea 3m --hold --run bell")
    wait_until("08:03")
    expect timer("list") == "tea  ended  at 08:03:00\n" and hooks_told(["HELD"]) == ["0"]
  })
}

test "a chain holds after every step that has the label, and runs through the others" {
  from_eight(() => {
    _ = timer("start a x=1m y=2m x=3m z=4m --rounds 2 --hold-after x --run bell")
    for row in [
      "2m left  y, round 1",
      "4m left  z, round 1",
      "2m left  y, round 2",
      "4m left  z, round 2",
    ] {
      wait(6m)
      expect timer("list") == "a  held  {row} of 2\n"
      _ = timer("next a")
    }

    expect timer("wait a --all") == "a (z, round 2 of 2) ended at 08:28:00\n"
    expect hooks_told(["STEP", "HELD"]).join(", ") == "x 1, y 0, x 1, z 0, x 1, y 0, x 1, z 0"
  })
}

test "while the daemon is down, a chain goes only as far as its first hold" {
  from_eight(() => {
    _ = timer("{study} --forever --hold-after rest")
    wait_until("08:01")
    main_host().kill()
    wait_until("12:00")
    listed = run_command("list")
    expect listed.stderr
      == "timer: study (rest, round 1) ended at 08:30:00, while the daemon was down, as did 1 step before it\n"
    expect listed.stdout == "study  held  25m left  work, round 2\n"

    reboot(24h)
    move_clock(each(0s, -48h, 48h))
    expect timer("list") == listed.stdout
    expect hooks_told(["COUNT", "MISSED", "HELD"]) == ["2 1 1"]
  })
}

test "whatever fails, a chain stops at its hold, and a next that's confirmed moves it by one step" {
  from_eight(() => {
    _ = timer("start a 1m 2m 3m --hold")
    reboot(1h)
    result = simulate(() => run_command("next a"))
    reboot(1h)
    listed = run_command("list").stdout
    expect listed == "a  held  3m left  step 3 of 3\n"
      or (result.exit_code != 0 and listed == "a  held  2m left  step 2 of 3\n")
  })
}

test "if two terminals say next to a held chain, one begins the coming step and one drops it" {
  from_eight(() => {
    _ = timer("start a 1s 2m 3m --hold --run bell")
    wait(2s)
    simulate(only: [], () => { _ = tasks.map_index(2, _ => timer("next a")) })
    expect timer("list").contains("step 3 of 3, ends at") and shell_runs().size == 1
  })
}
