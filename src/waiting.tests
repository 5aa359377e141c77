// Commands that wait for a timer to end.
import clock
import server/scenarios {
  CommandResult, HostProcess, main_host, move_clock, run_command, start_command, wait,
}
import ./machine {
  daemon_is_running, latest_daemon, on_machine, refusal, set_file_limit, shell_runs, start_by_turns,
  start_odd_daemon, timer,
}

with scenarios

test "every waiter wakes when the timer ends, and none before" {
  on_machine(() => {
    _ = timer("start tea 10s")
    waiters = [start_command("wait tea"), start_command("wait tea"), start_command("wait tea")]
    wait(9.9s)
    expect waiters.all(waiter => waiter.exit_code() is none)
    wait(150ms)
    expect waiters.all(waiter => waiter.exit_code() == 0)
    expect waiters.all(waiter => waiter.stdout() == "tea ended at 09:00:10\n")

    wait(1m)
    expect timer("wait tea") == "tea ended at 09:00:10\n"
  })
}

test "a pause or a snooze holds a waiter" {
  on_machine(() => {
    _ = timer("start tea 10s")
    waiter = start_command("wait tea")
    _ = timer("pause tea")
    wait(1m)
    _ = timer("snooze tea 5s")
    _ = timer("resume tea")
    expect waiter.wait_for_exit(1m) == 0 and waiter.stdout() == "tea ended at 09:01:15\n"
  })
}

test "a waiter wakes at a chain's next step, or with --all at its last" {
  on_machine(() => {
    _ = timer("start study work=25s rest=5s --rounds 2")
    expect timer("wait study") == "study (work, round 1 of 2) ended at 09:00:25\n"
    expect timer("wait study") == "study (rest, round 1 of 2) ended at 09:00:30\n"
    expect timer("wait study --all") == "study (rest, round 2 of 2) ended at 09:01:00\n"
  })
}

test "setting the clock past an appointment wakes its waiter within a second" {
  on_machine(() => {
    _ = timer("at lunch 12:00")
    waiter = start_command("wait lunch")
    wait(each(5s, 5.5s, 6.1s, 7.3s))  // Wherever the daemon is in its sleep.
    move_clock(4h)
    expect waiter.wait_for_exit(1.1s) == 0 and waiter.stdout() == "lunch ended at 12:00:00\n"
  })
}

test "a cancel wakes a waiter with a failure" {
  on_machine(() => {
    _ = timer("start tea 10s")
    waiter = start_command("wait tea")
    wait(1s)
    _ = timer("cancel tea")
    expect waiter.wait_for_exit(100ms) == 1 and waiter.stderr() == "timer: it was canceled\n"
  })
}

test "a wait that could never end is refused" {
  on_machine(() => {
    _ = timer("stopwatch run")
    _ = timer("start drill 1m --forever")
    expect run_command(each("wait run", "wait drill --all")) == refusal("it never ends")
    expect run_command("wait tea") == refusal("there's no such timer")
  })
}

test "a waiter wakes on time though the daemon is killed" {
  on_machine(() => {
    _ = timer("start tea 10s")
    waiter = start_command("wait tea")
    wait(5s)
    latest_daemon().signal(each(:kill, :term))
    expect waiter.wait_for_exit(5.1s) == 0 and waiter.stdout() == "tea ended at 09:00:10\n"
  })
}

test "a waiter that's interrupted leaves the timer running" {
  on_machine(() => {
    _ = timer("start tea 10s")
    waiter = start_command("wait tea")
    wait(1s)
    waiter.signal(:int)
    wait(1s)
    expect timer("list").contains("running  8s left")
    wait(12s)
    expect not daemon_is_running()
  })
}

test "a waiter that missed its ring with the daemon gets it, whatever became of the timer" {
  on_machine(() => {
    _ = timer("start tea 10s")
    waiter = start_command(each("wait tea", "wait tea --all"))
    wait(1s)
    waiter.signal(:stop)
    latest_daemon().signal(:kill)
    wait(20s)
    order = each("list", "clear", "cancel tea", "start tea 1s", "snooze tea")
    expect run_command(order).stderr.contains("tea ended at 09:00:10")
    waiter.signal(:cont)
    expect waiter.wait_for_exit(100ms) == 0 and waiter.stdout() == "tea ended at 09:00:10\n"
  })
}

// Starts a command, and kills its daemon after this many turns of their exchange.
fn start_as_the_daemon_dies(arguments: Str, turns: Size) -> HostProcess {
  command = start_by_turns(arguments, turns)
  latest_daemon().signal(:kill)
  command.signal(:cont)
  command
}

test "a waiter outlasts a daemon that dies at any point as they talk" {
  on_machine(() => {
    _ = timer("start tea 10s")
    waiter = start_as_the_daemon_dies("wait tea", each(1..=5))
    expect waiter.wait_for_exit(10s) == 0 and waiter.stdout() == "tea ended at 09:00:10\n"
  })
}

test "an order, unlike a wait, isn't sent again" {
  on_machine(() => {
    _ = timer("start tea 1m")
    _ = timer("pause tea")
    expect start_as_the_daemon_dies("snooze tea 1m", each(2, 3)).wait_for_exit(1s) == 3
    expect timer("list") == "tea  paused  1m left\n"
  })
}

test "a waiter gives up after 30 seconds of being greeted and never answered" {
  on_machine(() => {
    _ = start_odd_daemon(:hangs_up)
    began = Clock.monotonic()
    waiter = start_command("wait a")
    expect waiter.wait_for_exit(1m) == 3 and waiter.stderr() == "timer: the daemon didn't answer\n"
    expect 30s <= clock.since(began) < 31s
  })
}

test "however many waiters come back at once, other commands work and timers ring" {
  on_machine(() => {
    _ = timer("start tea 20s --run bell")
    waiters = List.filled_by(each(3, 6, 7, 9, 25), _ => start_command("wait tea"))
    wait(1s)
    for waiter in waiters { waiter.signal(:stop) }
    if each(false, true) { _ = timer("start missed 1s") }  // Then each has a report to acknowledge.
    latest_daemon().signal(:kill)
    wait(2s)

    // The next daemon finds them all at its socket, and an order behind them.
    set_file_limit(12)
    daemon = start_command("HOME=/home/ann daemon", program: "timer")
    wait(100ms)
    daemon.signal(:stop)
    for waiter in waiters { waiter.signal(:cont) }
    order = start_command("stopwatch run")
    wait(100ms)
    daemon.signal(:cont)
    expect order.wait_for_exit(1s) == 0

    wait(17s)
    kept = waiters.count(waiter => waiter.exit_code() == 0)
    expect kept == min(waiters.size, 6) and shell_runs().size == 1
    expect waiters.count(waiter => waiter.exit_code() == 3) == waiters.size - kept
  })
}
