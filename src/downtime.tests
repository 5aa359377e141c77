// What's left after the daemon is killed, the power is cut or the disk fails.
import server/scenarios {
  main_host, move_clock, read_file, run_command, set_disk_fault, wait, write_file,
}
import ./machine { daemon_is_running, on_machine, reboot, state_file, timer }

with scenarios

test "timers go on while the daemon is down, whatever the clock is set to" {
  on_machine(() => {
    _ = timer("start tea 3m")
    _ = timer("start eggs 7m")
    _ = timer("pause eggs")
    main_host().kill()
    wait(1m)
    move_clock(each(-2h, 2h))
    expect timer("list tea").contains("running  2m left")
    expect timer("list eggs") == "eggs  paused  7m left\n"
  })
}

test "the time that the machine is off counts, and an earlier change of the clock doesn't" {
  on_machine(() => {
    _ = timer("start roast 1h")
    move_clock(each(0s, -2h, 2h))
    wait(1m)
    reboot(9m)
    expect timer("list").contains("running  50m left")

    main_host().kill()
    move_clock(3h)
    expect timer("list").contains("running  50m left")
  })
}

test "an ended timer can be snoozed after the daemon has exited" {
  on_machine(() => {
    _ = timer("start tea 1s")
    wait(10s)
    expect not daemon_is_running()
    expect timer("snooze tea").contains("running  5m left")
  })
}

test "whatever fails, a snooze that's confirmed is kept, and none is made twice" {
  on_machine(() => {
    _ = timer("start tea 1m")
    _ = timer("pause tea")
    if each(false, true) { main_host().kill() }

    result = simulate(() => run_command("snooze tea 1m"))
    reboot(1s)
    listed = timer("list")
    expect listed == "tea  paused  2m left\n"
      or (result.exit_code != 0 and listed == "tea  paused  1m left\n")
  })
}

test "on a full disk, an order changes nothing, and timers still end" {
  on_machine(() => {
    _ = timer("start tea 10s")
    set_disk_fault(:full)
    result = run_command("pause tea")
    expect result.exit_code == 3 and result.stderr.starts_with("timer: nothing was changed")

    wait(20s)
    expect daemon_is_running() and timer("list") == "tea  ended  at 09:00:10\n"
    set_disk_fault(:ok)
    wait(5s)
    expect not daemon_is_running()
  })
}

test "a damaged file is reported, and isn't overwritten" {
  on_machine(() => {
    _ = timer("stopwatch run")
    main_host().kill()
    write_file(state_file, "nonsense")
    result = run_command("start tea 1m")
    expect result.exit_code == 3 and result.stderr.contains("is damaged")
    expect read_file(state_file) == "nonsense"
  })
}
