// The hooks that timers run. The shell is a fake here, and test/hooks.sh uses the real one.
import exec { Script }
import server/scenarios { wait }
import ./machine { daemon_is_running, hooks_told, on_machine, shell_runs, timer }

with scenarios

test "a timer runs its hook once, when it ends" {
  on_machine(() => {
    _ = timer("start tea 10s --run 'echo ready'")
    wait(9.9s)
    expect shell_runs().is_empty()
    wait(200ms)
    expect shell_runs().size == 1
    wait(1m)
    _ = timer("list")
    [run] = shell_runs() else panic("it ran again")
    expect run.line == "echo ready" and hooks_told(["NAME"]) == ["tea"]
  })
}

test "a chain's hook is told each step and round" {
  on_machine(() => {
    _ = timer("start study work=2s rest=1s --rounds 2 --run bell")
    wait(10s)
    expect hooks_told(["STEP", "ROUND"]) == ["work 1", "rest 1", "work 2", "rest 2"]
  })
}

test "a paused or canceled timer runs nothing" {
  on_machine(() => {
    _ = timer("at tea 09:00:10 --run bell")
    _ = timer(each("pause tea", "cancel tea"))
    wait(1m)
    expect shell_runs().is_empty()
  })
}

test "a hook that hangs holds up neither its chain nor the daemon's exit" {
  on_machine(() => {
    Exec.register("/bin/sh", Script { steps: [:sleep(1h)] }, ["hang"])
    _ = timer("start drill 2s --rounds 3 --run hang")
    wait(10s)
    expect shell_runs().size == 3 and not daemon_is_running()
  })
}

test "a hook that the system can't start yet is tried again" {
  on_machine(() => {
    _ = timer("start tea 1s --run bell")
    for _ in 0..5 { Exec.spawn.answer_next(:failed(:busy)) }
    wait(20s)
    expect shell_runs().size == 1 and not daemon_is_running()
  })
}

test "a hook that had to wait for room isn't run again by the next daemon" {
  on_machine(() => {
    _ = timer("start tea 1s --run bell")
    Exec.spawn.answer_next(:failed(:busy))
    wait(10s)
    _ = timer("list")
    expect shell_runs().size == 1
  })
}

test "a hook that can never start doesn't keep the daemon" {
  on_machine(() => {
    _ = timer("start tea 1s --run bell")
    Exec.spawn.answer_next(:failed(each(:missing, :denied, :too_large, :invalid)))
    wait(10s)
    expect shell_runs().is_empty() and not daemon_is_running()
  })
}
