// How the daemon starts and exits.
import tasks
import server/scenarios { main_host, run_command, wait }
import ./machine { daemon_is_running, on_machine, timer }

with scenarios

test "the daemon runs only while something remains to be timed" {
  on_machine(() => {
    expect not daemon_is_running()
    _ = timer("start tea 1m")
    wait(59s)
    expect daemon_is_running()
    wait(5s)
    expect not daemon_is_running()
  })
}

test "a socket that a killed daemon left behind is replaced" {
  on_machine(() => {
    _ = timer("stopwatch run")
    main_host().kill()
    expect timer("start tea 1m").contains("running")
  })
}

test "commands that race to start the daemon all use the same one" {
  on_machine(() => {
    simulate(only: [], () => {
      _ = tasks.map(["a", "b", "c"], name => timer("stopwatch {name}"))
    })

    expect timer("list").lines().size == 3
  })
}

test "a command that arrives as the daemon exits is carried out" {
  on_machine(() => {
    _ = timer("list")
    wait(1.9s + 10ms * each(0..20))
    simulate(only: [], () => { _ = timer("stopwatch run") })
    expect timer("list").starts_with("run ")
  })
}

test "a relative state folder is refused" {
  on_machine(() => {
    result = run_command("XDG_STATE_HOME=state list")
    expect result.exit_code == 3 and result.stderr.contains("isn't an absolute path")
  })
}
