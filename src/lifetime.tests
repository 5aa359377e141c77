// How the daemon starts and exits.
import clock
import io
import tasks
import server/scenarios { main_host, run_command, start_command, wait }
import ./machine {
  daemon_is_running, from_eight, latest_daemon, on_machine, shell_runs, socket_file, timer,
}

with scenarios

test "the daemon runs only while something remains to be timed" {
  on_machine(() => {
    expect not daemon_is_running()
    _ = timer("start tea 1m")
    wait(59s)
    expect daemon_is_running()
    wait(5s)
    expect not daemon_is_running()
  })
}

test "a socket that a killed daemon left behind is replaced" {
  on_machine(() => {
    _ = timer("stopwatch run")
    main_host().kill()
    expect timer("start tea 1m").contains("running")
  })
}

test "a second daemon exits at once and says nothing, and the first goes on" {
  from_eight(() => {
    _ = timer("start tea 3m")
    first = latest_daemon()
    second = start_command("daemon")
    expect second.wait_for_exit(100ms) == 0 and second.stdout() == "" and second.stderr() == ""
    expect timer("wait tea") == "tea ended at 08:03:00\n" and first.exit_code() is none
  })
}

test "commands that race to start the daemon all use the same one" {
  on_machine(() => {
    simulate(only: [], () => {
      _ = tasks.map(["a", "b", "c"], name => timer("stopwatch {name}"))
    })

    expect timer("list").lines().size == 3
  })
}

test "a command that arrives as the daemon exits is carried out" {
  set_time_limit(120s)
  on_machine(() => {
    _ = timer("list")
    wait(1.9s + 10ms * each(0..20))
    simulate(only: [], () => { _ = timer("stopwatch run") })
    expect timer("list").starts_with("run ")
  })
}

test "a relative state folder is refused" {
  on_machine(() => {
    result = run_command("XDG_STATE_HOME=state list")
    expect result.exit_code == 3 and result.stderr.contains("isn't an absolute path")
  })
}

test "a socket that's removed comes back, with the same daemon" {
  on_machine(() => {
    _ = timer("start tea 10s")
    waiter = start_command("wait tea")
    wait(1s)
    io.remove(socket_file)
    expect not io.exists(socket_file)
    expect timer("snooze tea 5s").contains("ends at 09:00:15")
    expect waiter.wait_for_exit(1m) == 0 and waiter.stdout() == "tea ended at 09:00:15\n"
  })
}

test "terminals that change one timer at the same time lose no change" {
  on_machine(() => {
    _ = timer("start tea 1m")
    _ = timer("pause tea")
    if each(false, true) { main_host().kill() }

    simulate(only: [], () => { _ = tasks.map_index(3, _ => timer("snooze tea 1m")) })
    expect timer("list") == "tea  paused  4m left\n"
  })
}

test "a daemon that's stopped is reported, and isn't replaced" {
  on_machine(() => {
    _ = timer("stopwatch run")
    daemon = latest_daemon()
    daemon.signal(:stop)
    began = Clock.monotonic()
    result = run_command("cancel run")
    expect 30s <= clock.since(began) < 31s
    expect result.exit_code == 3 and result.stderr.contains("isn't answering")
    daemon.signal(:cont)
    expect timer("list").starts_with("run  running")
  })
}

test "a command tries again if the socket is replaced just as it connects" {
  on_machine(() => {
    _ = timer("stopwatch run")
    Net.connect.answer_next(:denied)
    expect timer("list").starts_with("run  running")
  })
}

test "a timer rings though its socket is removed and can't be made again at first" {
  on_machine(() => {
    _ = timer("start tea 10s --run bell")
    io.remove(socket_file)
    for _ in 0..3 { Net.listen.answer_next(:failed(:denied)) }
    wait(10.1s)
    expect shell_runs().size == 1 and io.exists(socket_file)
  })
}
