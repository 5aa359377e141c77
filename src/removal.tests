// Removing the folder, or the files in it, under a daemon that's running.
import io
import sim
import time
import server/scenarios { HostProcess, main_host, start_command, wait }
import ./machine {
  from_eight, home_folder, latest_daemon, hooks_told, socket_file, start_by_turns, state_file,
  timer, wait_until,
}

with scenarios

const moved_folder: Path = "/home/ann/.local/state/moved"

// A daemon starts, loads a chain, listens again, rings and saves twice, and exits.
fn live_a_whole_life() {
  daemon = start_command("HOME=/home/ann daemon", program: "timer")
  wait(500ms)
  io.remove(socket_file)
  expect daemon.wait_for_exit(1m) is not none
}

const most_file_operations = 150

test "wherever a daemon has got to when its folder is removed, it leaves the next one alone" {
  from_eight(() => {
    _ = timer("start old 1s 1s --run bell")
    main_host().kill()

    is_overtaken = each(false, true)
    operation = each(1..=most_file_operations)
    (_, removed) = sim.pause_at_file_operation(
      operation,
      1m,
      () => live_a_whole_life(),
      _ => {
        io.remove_tree(home_folder)
        removed_at = Clock.now()
        io.make_private_folders(home_folder)
        if is_overtaken { _ = timer("start new 1h") }
        wait(3s)
        removed_at
      },
    )

    removed_at = removed else return
    expect operation < most_file_operations  // So none is left out.
    if not is_overtaken { _ = timer("start new 1h") }
    expect io.exists(socket_file) and timer("pause new").starts_with("new  paused")

    row = timer("list new")
    expect timer("list") == row
    main_host().kill()
    expect timer("list") == row

    // Only hooks that were already due have run.
    expect hooks_told(["ENDED_AT"]).all(ended => time.parse(ended) is some(at) and at <= removed_at)
  })
}

fn empty_the_folder() {
  folder = io.Folder.open_to_edit(home_folder)
  for name in folder.list_names() { folder.remove(name) }
}

test "a paused timer outlasts a kill that comes 3 seconds after its files are removed" {
  from_eight(() => {
    _ = timer("start tea 1h")
    wait_until("08:10")
    _ = timer("pause tea")
    if each(false, true) { empty_the_folder() } else { io.remove(state_file) }
    wait(3s)
    latest_daemon().signal(:term)
    expect timer("list") == "tea  paused  50m left\n"
  })
}

// What `timer list` says, without the lengths that running timers have counted.
fn lasting_words() -> List<Text> {
  timer("list").lines().map(row => {
    var words = row.words().map(word => Text(word))
    if words[1] == "running" { _ = words.remove(2) }
    words.join(" ")
  })
}

test "whatever the timers are and whichever files go, they're safe from a kill in 2 seconds" {
  from_eight(() => {
    orders: List<Text> = each(
      ["start a 1h"],
      ["start a 1h", "pause a"],
      ["start a 1ms 1h --hold"],
      ["start a 1ms"],  // Its daemon is about to exit.
      ["at a 9:00"],
      ["stopwatch a"],
      ["stopwatch a", "pause a"],
    )
    for order in orders { _ = timer(order) }
    wait(10ms)
    listed = lasting_words()

    // A daemon that has only loaded the timers has never saved them itself.
    if each(false, true) {
      latest_daemon().signal(:kill)
      _ = timer("list")
    }

    wait(each(0s, 0.9s, 1.9s))
    if each(false, true) { empty_the_folder() } else { io.remove(state_file) }
    wait(2s)
    main_host().kill()
    expect lasting_words() == listed
  })
}

// The waiter's folder has just been removed.
fn expect_to_give_up(waiter: HostProcess) {
  expect waiter.wait_for_exit(5s) == 3 and waiter.stdout() == ""
  expect waiter.stderr() == "timer: the timer is gone, since {home_folder} was removed\n"
}

test "a waiter whose folder is removed gives up, and a later one gets the new timer's ring" {
  from_eight(() => {
    (name, steps) = each(("tea", "1h"), ("t", "1h"), ("tea", "a=1s b=1h"))
    _ = timer("start {name} {steps}")
    _ = timer("rename {name} tea")
    wait(2s)
    first = start_command("wait tea")
    wait(100ms)
    io.remove_tree(home_folder)
    _ = timer("start {name} 2s")
    second = start_command("wait {name}")
    expect_to_give_up(first)
    expect second.wait_for_exit(3s) == 0 and second.stdout() == "{name} ended at 08:00:04\n"
  })
}

test "a waiter whose folder is removed gives up if no timer is started, and makes no folder" {
  from_eight(() => {
    _ = timer("start tea 1h")
    waiter = start_command("wait tea")
    wait(100ms)
    io.remove_tree(home_folder)
    expect_to_give_up(waiter)
    expect not io.exists(home_folder)
  })
}

test "whatever a waiter and its daemon are doing, it gives up within 5 seconds of the removal" {
  from_eight(() => {
    _ = timer("start tea 1h")
    daemon = latest_daemon()
    waiter = start_by_turns(each("wait tea", "wait tea --all"), turns: each(1..=5))
    if each(false, true) {
      io.remove_tree(home_folder)
    } else {
      io.rename(home_folder, moved_folder)
    }

    daemon.signal(each(:cont, :stop, :kill))
    if each(false, true) { _ = timer("start tea 1ms") }
    waiter.signal(:cont)
    expect_to_give_up(waiter)
  })
}

test "however its timer is lost, a waiter never takes a later one of that name for it" {
  from_eight(() => {
    _ = timer("start egg 1h")
    backup = io.read(state_file)
    had_earlier_timer = each(false, true)
    if not had_earlier_timer {
      latest_daemon().signal(:kill)
      io.remove(state_file)
    }

    _ = timer("start tea 1h")
    waiter = start_command(each("wait tea", "wait tea --all"))
    wait(100ms)
    waiter.signal(:stop)
    latest_daemon().signal(:kill)

    // The folder is the same one, and is put back as it was before that timer.
    if had_earlier_timer { io.save(state_file, backup) } else { io.remove(state_file) }
    _ = timer("start tea 1s")
    wait(each(0s, 2s))
    if each(false, true) { _ = timer("cancel tea") }
    waiter.signal(:cont)
    expect waiter.wait_for_exit(5s) == 1 and waiter.stderr() == "timer: it was canceled\n"
  })
}
