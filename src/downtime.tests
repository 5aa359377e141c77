// What's left after the daemon is killed, the power is cut or the disk fails.
import file_details
import io
import unix
import server/scenarios {
  CommandResult, main_host, move_clock, read_file, run_command, set_disk_fault, wait, write_file,
}
import ./machine {
  daemon_is_running, latest_daemon, hooks_told, on_machine, reboot, shell_runs, state_file, timer,
}

with scenarios

test "timers go on while the daemon is down, whatever the clock is set to" {
  on_machine(() => {
    _ = timer("start tea 3m")
    _ = timer("start eggs 7m")
    _ = timer("pause eggs")
    main_host().kill()
    wait(1m)
    move_clock(each(-2h, 2h))
    expect timer("list tea").contains("running  2m left")
    expect timer("list eggs") == "eggs  paused  7m left\n"
  })
}

test "the time that the machine is off counts, and an earlier change of the clock doesn't" {
  on_machine(() => {
    _ = timer("start roast 1h")
    move_clock(each(0s, -2h, 2h))
    wait(1m)
    reboot(9m)
    expect timer("list").contains("running  50m left")

    main_host().kill()
    move_clock(3h)
    expect timer("list").contains("running  50m left")
  })
}

test "a clock that comes up slow after a reboot doesn't take back the time before it" {
  on_machine(() => {
    _ = timer("start roast 30m")
    wait(20m)
    reboot(1m)
    move_clock(-2h)
    expect timer("list").contains("running  10m")  // And the seconds since the last save.
  })
}

test "an ended timer can be snoozed after the daemon has exited" {
  on_machine(() => {
    _ = timer("start tea 1s")
    wait(10s)
    expect not daemon_is_running()
    expect timer("snooze tea").contains("running  5m left")
  })
}

test "whatever fails, a snooze that's confirmed is kept, and none is made twice" {
  on_machine(() => {
    _ = timer("start tea 1m")
    _ = timer("pause tea")
    if each(false, true) { main_host().kill() }

    result = simulate(() => run_command("snooze tea 1m"))
    reboot(1s)
    listed = timer("list")
    expect listed == "tea  paused  2m left\n"
      or (result.exit_code != 0 and listed == "tea  paused  1m left\n")
  })
}

test "on a full disk, an order changes nothing, and timers still end" {
  on_machine(() => {
    _ = timer("start tea 10s")
    set_disk_fault(:full)
    result = run_command("pause tea")
    expect result.exit_code == 3 and result.stderr.starts_with("timer: nothing was changed")

    wait(20s)
    expect daemon_is_running() and timer("list") == "tea  ended  at 09:00:10\n"
    set_disk_fault(:ok)
    wait(5s)
    expect not daemon_is_running()
  })
}

test "a daemon that has never had a timer saves nothing, so a full disk doesn't keep it" {
  on_machine(() => {
    _ = timer("list")
    set_disk_fault(:full, optional: true)
    wait(3.1s)
    expect not daemon_is_running() and read_file(state_file) is none
  })
}

// Snoozes a paused minute by another, on a disk that fails at each sync in turn and stays broken.
// The last of those comes when the file has already been replaced.
fn snooze_as_the_disk_fails() -> CommandResult {
  _ = timer("start tea 1m")
  _ = timer("pause tea")
  good_syncs = each(0..=3)
  set_disk_fault(:error_after(good_syncs), optional: true)
  result = run_command("snooze tea 1m")
  expect result.exit_code == if good_syncs == 3 { 0 } else { 3 }  // So no sync is left out.
  result
}

test "a save that fails is put right once the disk works again" {
  on_machine(() => {
    result = snooze_as_the_disk_fails()
    set_disk_fault(:ok)
    wait(1.1s)
    if each(false, true) { main_host().kill() } else { reboot(1s) }
    expect timer("list") == "tea  paused  {if result.exit_code == 0 { 2 } else { 1 }}m left\n"
  })
}

test "a command that fails says so if a crash could still bring its change back" {
  on_machine(() => {
    result = snooze_as_the_disk_fails()
    main_host().kill()
    set_disk_fault(:ok)
    may_be_kept = result.exit_code == 0 or result.stderr.contains("a crash may bring it back")
    expect timer("list") == "tea  paused  {if may_be_kept { 2 } else { 1 }}m left\n"
  })
}

test "a damaged file is reported, and isn't overwritten" {
  on_machine(() => {
    _ = timer("stopwatch run")
    main_host().kill()
    write_file(state_file, "nonsense")
    result = run_command("start tea 1m")
    expect result.exit_code == 3 and result.stderr.contains("is damaged")
    expect read_file(state_file) == "nonsense"
  })
}

test "a file that can't be read isn't taken for an empty one" {
  on_machine(() => {
    _ = timer("stopwatch run")
    main_host().kill()
    main_host().edit_disk(disk => disk.denied.push(state_file))
    result = run_command("start tea 1m")
    expect result.exit_code == 3 and result.stderr.contains("the daemon couldn't start")
    main_host().edit_disk(disk => disk.denied.clear())
    expect timer("list").starts_with("run  running")
  })
}

test "a file that's a link to another in the folder is loaded and saved through it" {
  on_machine(() => {
    _ = timer("stopwatch run")
    main_host().kill()
    linked: Path = "/home/ann/.local/state/timer/linked"
    io.rename(state_file, linked)
    file_details.make_symlink("linked", state_file)
    paused = timer("pause run")
    main_host().kill()
    io.rename(linked, state_file)
    expect timer("list") == paused
  })
}

test "timers that ended during the same downtime are each reported once, with their own times" {
  on_machine(() => {
    _ = timer("start eggs 7m --run bell")
    _ = timer("start tea 3m --run bell")
    reboot(1h)
    expect run_command("list").stderr == """
      timer: tea ended at 09:03:00, while the daemon was down
      timer: eggs ended at 09:07:00, while the daemon was down

      """

    _ = timer("list")
    expect hooks_told(["ENDED_AT"]).map(ended => Text(ended.first_bytes(19)))
      == ["2027-03-01T09:03:00", "2027-03-01T09:07:00"]
  })
}

test "a timer that ended during downtime is reported once, and its hook runs once" {
  on_machine(() => {
    _ = timer("start tea 3m --run bell")
    if each(false, true) {
      reboot(1h)
    } else {
      main_host().kill()
      wait(1h)
    }

    expect run_command("list") == CommandResult {
      stdout: "tea  ended  at 09:03:00\n",
      stderr: "timer: tea ended at 09:03:00, while the daemon was down\n",
    }

    reboot(1s)
    _ = timer("list")
    expect hooks_told(["MISSED"]) == ["1"]
  })
}

test "a chain keeps its place through downtime, and runs its hook once for all that it missed" {
  on_machine(() => {
    _ = timer("start study work=25m rest=5m --forever --run bell")
    reboot(2h + 26m)
    expect run_command("list") == CommandResult {
      stdout: "study  running  4m left  rest, round 5, ends at 11:30:00\n",
      stderr: "timer: study (work, round 5) ended at 11:25:00, while the daemon was down, as did 8 steps before it\n",
    }

    _ = timer("wait study")
    expect hooks_told(["COUNT", "MISSED"]) == ["9 1", "1 0"]
  })
}

test "time that the machine is asleep counts, and is downtime" {
  on_machine(() => {
    _ = timer("start tea 3m")
    main_host().pause(5m)
    wait(6m)
    expect run_command("list").stderr == "timer: tea ended at 09:03:00, while the daemon was down\n"
  })
}

test "five seconds without a look at the clock is downtime, and less isn't" {
  on_machine(() => {
    (gap, is_downtime) = each((4.8s, false), (5s, true))
    _ = timer("start tea 3s --run bell")
    latest_daemon().signal(:stop)
    wait(gap)
    latest_daemon().signal(:cont)
    expect run_command("list").stderr.contains("while the daemon was down") == is_downtime
    expect hooks_told(["MISSED"]) == [if is_downtime { "1" } else { "0" }]
  })
}

test "a report isn't used up by a command that a hook runs, or lost with its timer" {
  on_machine(() => {
    _ = timer("start tea 3m")
    reboot(1h)
    expect run_command("TIMER_NAME=tea cancel tea").stderr.contains("tea ended")
    reboot(1s)
    expect run_command("list").stderr.contains("tea ended")
    expect timer("list") == ""
  })
}

test "whatever fails, a missed timer is reported and its hook runs" {
  on_machine(() => {
    _ = timer("start tea 3s --run bell")
    reboot(10s)
    first = simulate(() => run_command("list"))
    reboot(1s)
    expect (first.stderr + run_command("list").stderr).contains("tea ended")
    expect not shell_runs().is_empty()
  })
}

test "whichever reports can't be printed, the next command prints just those" {
  on_machine(() => {
    names: List<Text> = ["tea", "eggs", "toast"]
    for name in names { _ = timer("start {name} 3s") }
    reboot(10s)

    var unprinted = List<Text>()
    for name in names {
      outcome: Stderr.write = each(:done, :failed(:full), :failed(:closed))
      Stderr.write.answer_next(outcome)
      if outcome is not :done { unprinted.push("timer: {name}") }
    }

    expect run_command("list").exit_code == 0
    expect run_command("list").stderr.lines().map(line => Text(line.cut_text(" ended").0))
      == unprinted
    _ = timer("list")
  })
}
