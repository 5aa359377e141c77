// Giving a timer another name.
import tasks
import server/scenarios { run_command, start_command, wait }
import ./machine { from_eight, latest_daemon, hooks_told, reboot, refusal, timer, wait_until }

with scenarios

test "a renamed countdown keeps its time and its hook, and its old name is unknown" {
  from_eight(() => {
    _ = timer("start t 10m --run bell")
    wait_until("08:04")
    expect timer("rename t pasta") == "pasta  running  6m left  ends at 08:10:00\n"
    for order in ["list t", "pause t", "wait t"] {
      expect run_command(order) == refusal("there's no such timer")
    }

    wait_until("08:10")
    expect hooks_told(["NAME"]) == ["pasta"] and timer("list") == "pasta  ended  at 08:10:00\n"
  })
}

test "a renamed chain keeps its place, and where it holds" {
  from_eight(() => {
    _ = timer("start stduy work=25m rest=5m --rounds 2 --hold")
    wait_until("08:30")
    expect timer("rename stduy study") == "study  held  5m left  rest, round 1 of 2\n"
    expect timer("next study") == "study  running  5m left  rest, round 1 of 2, ends at 08:35:00\n"
    wait_until("08:40")
    expect timer("list") == "study  held  25m left  work, round 2 of 2\n"
  })
}

test "a paused stopwatch and an appointment can be renamed" {
  from_eight(() => {
    _ = timer("stopwatch w")
    wait(2m)
    _ = timer("pause w")
    _ = timer("at d 9:30")
    wait_until("08:05")
    expect timer("rename w run") == "run  paused  2m elapsed\n"
    expect timer("rename d dentist")
      == "dentist  running  1h25m left  appointment, ends at 09:30:00\n"
  })
}

test "a rename that's refused, mistaken or to the same name changes nothing" {
  from_eight(() => {
    _ = timer("start a 10m")
    _ = timer("start b 20m")
    _ = timer("pause b")
    expect run_command("rename a b") == refusal("that name is in use, so cancel it first")
    for names in ["zz c", "zz zz", "zz b"] {
      expect run_command("rename {names}") == refusal("there's no such timer")
    }

    for names in ["a ' '", "a ''", "a 'b\nc'", "a", "a c d"] {
      expect run_command("rename {names}").exit_code == 2
    }

    expect timer("rename a a") == "a  running  10m left  ends at 08:10:00\n"
    expect timer("list") == "a  running  10m left  ends at 08:10:00\nb  paused   20m left\n"
  })
}

test "a rename never takes the name of a timer that hasn't ended" {
  from_eight(() => {
    _ = timer(each("start a 10m", "start a 1s"))
    _ = timer(each("start b 20m", "start b 1s 1s --hold", "at b 9:30", "stopwatch b"))
    wait(2s)
    listed = timer("list")
    expect run_command("rename a b") == refusal("that name is in use, so cancel it first")
    expect timer("list") == listed
  })
}

test "a rename replaces a timer that has ended" {
  from_eight(() => {
    _ = timer("start tea 3m")
    _ = timer("start t 10m")
    wait_until("08:04")
    row = "tea  running  6m left  ends at 08:10:00\n"
    expect timer("rename t tea") == row and timer("list") == row
  })
}

test "an ended timer can be renamed and then snoozed, and its old name is free" {
  from_eight(() => {
    _ = timer("start tea 3m")
    wait_until("08:05")
    expect timer("rename tea tea") == "tea  ended  at 08:03:00\n"
    expect timer("rename tea brew") == "brew  ended  at 08:03:00\n"
    expect timer("snooze brew 1m") == "brew  running  1m left  ends at 08:06:00\n"
    expect timer("start tea 2m") == "tea  running  2m left  ends at 08:07:00\n"
  })
}

test "a waiter stays with its timer through renames and kills, whatever takes the old name" {
  from_eight(() => {
    _ = timer("start t 10s")
    first = start_command(each("wait t", "wait t --all"))
    wait(1s)
    _ = timer("rename t psta")
    second = start_command("wait psta")
    wait(1s)
    _ = timer("rename psta pasta")
    for name in ["t", "psta"] { _ = timer("start {name} 2s") }
    if each(false, true) { latest_daemon().signal(:kill) }

    wait(7.5s)
    expect first.exit_code() is none and second.exit_code() is none
    for waiter in [first, second] {
      expect waiter.wait_for_exit(1s) == 0 and waiter.stdout() == "pasta ended at 08:00:10\n"
    }
  })
}

test "a cancel under the new name wakes a waiter, and one under the old name doesn't" {
  from_eight(() => {
    _ = timer("start t 1m")
    waiter = start_command("wait t")
    wait(1s)
    for order in ["rename t pasta", "stopwatch t", "cancel t"] { _ = timer(order) }
    wait(1s)
    expect waiter.exit_code() is none
    _ = timer("cancel pasta")
    expect waiter.wait_for_exit(100ms) == 1 and waiter.stderr() == "timer: it was canceled\n"
  })
}

test "a wait for a timer that was renamed after it ended shows the new name" {
  from_eight(() => {
    _ = timer("start tea 1s")
    wait(2s)
    _ = timer("rename tea brew")
    expect timer(each("wait brew", "wait brew --all")) == "brew ended at 08:00:01\n"
  })
}

test "a waiter that's out of touch gets a renamed timer's ring, whatever became of the timer" {
  from_eight(() => {
    _ = timer("start t 10s")
    waiter = start_command(each("wait t", "wait t --all"))
    wait(1s)
    waiter.signal(:stop)
    latest_daemon().signal(:kill)
    for order in ["rename t tea", "stopwatch t"] { _ = timer(order) }
    wait(20s)
    _ = timer(each("list", "clear", "cancel tea", "snooze tea", "rename t tea"))
    waiter.signal(:cont)
    expect waiter.wait_for_exit(100ms) == 0 and waiter.stdout() == "tea ended at 08:00:10\n"
  })
}

test "an ending from before a rename is reported once, under the name that it had" {
  from_eight(() => {
    _ = timer("start tea 3m --run bell")
    reboot(1h)
    expect run_command("TIMER_NAME=tea rename tea brew").exit_code == 0  // This leaves the report.
    expect run_command("list").stderr == "timer: tea ended at 08:03:00, while the daemon was down\n"
    expect timer("list") == "brew  ended  at 08:03:00\n" and hooks_told(["NAME"]) == ["tea"]
  })
}

test "whatever fails, a timer has just one of its names, and a rename that's confirmed is kept" {
  from_eight(() => {
    _ = timer("start a 1m")
    _ = timer("pause a")
    result = simulate(() => run_command("rename a b"))
    reboot(1s)
    listed = timer("list")
    expect listed == "b  paused  1m left\n"
      or (result.exit_code != 0 and listed == "a  paused  1m left\n")
  })
}

test "if two terminals rename their timers to one name, one is refused and neither timer is lost" {
  from_eight(() => {
    for order in ["start a 1m", "pause a", "start b 2m", "pause b"] { _ = timer(order) }
    codes = simulate(only: [], () => tasks.map_index(2, index => {
      run_command("rename {["a", "b"][index]} c").exit_code
    }))

    expect (codes, timer("list")) is ([0, 1], "b  paused  2m left\nc  paused  1m left\n")
      | ([1, 0], "a  paused  1m left\nc  paused  2m left\n")
  })
}
