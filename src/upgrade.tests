// Commands that meet a daemon, or saved timers, from another build.
import server/scenarios { process_with_pid, run_command }
import ./machine { on_machine, start_odd_daemon }

with scenarios

test "a command that isn't understood says which daemon to kill, and leaves it running" {
  on_machine(() => {
    pid = start_odd_daemon(:misunderstands)
    result = run_command("start b 3m --run true")
    expect result.exit_code == 3 and result.stderr.contains("kill {pid}")
    expect process_with_pid(pid).exit_code() is none
  })
}
