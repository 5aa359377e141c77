#!/usr/bin/env python3
"""Tests the built program, $PROGRAM, with real races, signals and sockets, in an empty folder.

Each scene has a new folder, with no timers and no daemon. To run only some, give their names.
"""
import contextlib
import os
import pathlib
import resource
import shutil
import signal
import socket
import struct
import subprocess
import sys
import tempfile
import time

PROGRAM = os.path.abspath(os.environ["PROGRAM"])
FOLDER = "state/timer"
SOCKET = f"{FOLDER}/socket"


def begin(*words, **options):
    return subprocess.Popen(
        [PROGRAM, *words], stdout=subprocess.PIPE, stderr=subprocess.PIPE, text=True, **options
    )


def begin_with_64_files(*words):
    """Any daemon that this command starts has the same limit."""
    return begin(*words, preexec_fn=lambda: resource.setrlimit(resource.RLIMIT_NOFILE, (64, 64)))


def eventually(is_true, complaint):
    deadline = time.monotonic() + 20
    while not is_true():
        assert time.monotonic() < deadline, complaint
        time.sleep(0.02)


def running(processes):
    return [process for process in processes if process.poll() is None]


def finish(process):
    output, errors = process.communicate(timeout=60)
    assert process.returncode == 0, (process.args, process.returncode, errors)
    return output, errors


def timer(*words):
    return finish(begin(*words))[0]


def connect():
    connection = socket.socket(socket.AF_UNIX)
    connection.settimeout(30)
    connection.connect(SOCKET)
    return connection


def daemon_pid():
    with connect() as connection:
        credentials = connection.getsockopt(socket.SOL_SOCKET, socket.SO_PEERCRED, 12)
    return struct.unpack("3i", credentials)[0]


def socket_count(pid):
    return sum(file.is_socket() for file in pathlib.Path(f"/proc/{pid}/fd").iterdir())


def has_exited(pid):
    try:
        with open(f"/proc/{pid}/stat") as stat:
            return stat.read().rpartition(") ")[2].startswith("Z")
    except (FileNotFoundError, ProcessLookupError):
        return True


def wait_for_exit(pid):
    eventually(lambda: has_exited(pid), "the daemon didn't exit")


def kill_daemon(how=signal.SIGKILL):
    pid = daemon_pid()
    os.kill(pid, how)
    wait_for_exit(pid)


def keep_a_daemon():
    """Starts a timer that never ends, so that the daemon stays however slowly the scene runs."""
    timer("stopwatch", "keeper")


def racing_commands_share_one_daemon():
    # The first race finds no socket, and the others find a stale one.
    for race in range(1, 4):
        for process in [begin("stopwatch", f"{race}-{n}") for n in range(40)]:
            finish(process)
        assert len(timer("list").splitlines()) == 40 * race
        kill_daemon()


def waiters_outlast_the_daemon():
    keep_a_daemon()
    began = time.monotonic()
    timer("start", "tea", "2s")
    waiters = [begin("wait", "tea") for _ in range(20)]
    time.sleep(1)
    kill_daemon()
    for waiter in waiters:
        assert finish(waiter)[0].startswith("tea ended at")
        assert time.monotonic() - began >= 2


def downtime_is_reported():
    keep_a_daemon()
    timer("start", "toast", "2s")
    kill_daemon()
    time.sleep(2)

    # A command that can't print the report leaves it for the next.
    with open("/dev/full", "w") as full:
        subprocess.run([PROGRAM, "list"], stdout=subprocess.DEVNULL, stderr=full, check=True)
    assert "while the daemon was down" in finish(begin("list"))[1]
    assert finish(begin("list"))[1] == ""


def bad_callers_hold_nobody_up():
    timer("start", "eggs", "1h")
    pid = daemon_pid()
    with connect() as silent, connect() as garbled:
        silent.sendall(b"\0\0\1")
        garbled.sendall(b"\0\0\0\3abc")
        assert b"didn't understand" in garbled.makefile("rb").read()
        assert "running" in timer("list", "eggs")
    assert daemon_pid() == pid


def a_daemon_that_does_not_understand_is_named():
    timer("start", "eggs", "1h")
    paused = timer("pause", "eggs")
    with connect() as garbled:
        garbled.sendall(b"\0\0\0\3abc")
        greeting_and_answer = garbled.makefile("rb").read()
    kill_daemon(signal.SIGTERM)

    # This script stands in for an older daemon, by saying what the real one just said.
    os.remove(SOCKET)
    with socket.create_server(SOCKET, family=socket.AF_UNIX) as listener:
        listener.settimeout(30)
        command = begin("start", "b", "3m", "--run", "true")
        with listener.accept()[0] as connection:
            connection.sendall(greeting_and_answer)
            errors = command.communicate(timeout=60)[1]
    assert command.returncode == 3 and f"`kill {os.getpid()}`" in errors, errors
    assert timer("list", "eggs") == paused


def large_loads_are_served():
    # This is about as long as a command line can be.
    timer("start", "long", *["1ms"] * 100_000, "--forever")
    assert "of 100000" in timer("wait", "long")
    timer("cancel", "long")

    timer("start", "crowd", "1s")
    for waiter in [begin("wait", "crowd") for _ in range(300)]:
        assert finish(waiter)[0].startswith("crowd ended at")


def the_longest_chain_holds_through_a_kill():
    steps = [*["1us"] * 100_000, "stop=1us", "last=1h"]
    timer("start", "long", *steps, "--forever", "--hold-after", "stop")
    eventually(lambda: "held" in timer("list", "long"), "the chain wasn't held")
    kill_daemon()
    assert timer("list", "long") == "long  held  1h left  last, round 1\n"
    assert timer("next", "long").startswith("long  running  1h left  last, round 1,")
    timer("next", "long")
    eventually(lambda: "held" in timer("list", "long"), "the chain wasn't held again")
    assert timer("cancel", "long") == "long is canceled, with 1h left\n"


def the_longest_chain_keeps_the_longest_name_through_a_kill():
    name = "n" * 131_071  # Linux allows no longer argument.
    timer("start", "long", *["1h"] * 100_000)
    renamed = timer("pause", "long").replace("long", name)
    assert timer("rename", "long", name) == renamed
    kill_daemon()
    assert timer("list", name) == renamed
    timer("cancel", name)


def a_daemon_that_runs_out_of_files_stays():
    finish(begin_with_64_files("start", "queue", "1h"))
    pid = daemon_pid()
    silent = [connect() for _ in range(80)]
    time.sleep(1.5)
    for connection in silent:
        connection.close()
    assert "running" in timer("list", "queue") and daemon_pid() == pid

    # Waiters can't take so many of its files that nobody could cancel their timer.
    waiters = [begin("wait", "queue") for _ in range(80)]
    eventually(lambda: len(running(waiters)) <= 32, "too many waiters were kept")
    timer("cancel", "queue")
    errors = [waiter.communicate(timeout=60)[1] for waiter in waiters]
    assert errors.count("timer: it was canceled\n") == 32, errors
    assert sum("too many commands are waiting" in error for error in errors) == 48, errors


@contextlib.contextmanager
def crowd_of_waiters(name, count):
    """Their daemon has room for them all, but one that they start can open only 64 files."""
    pid = daemon_pid()
    waiters = [begin_with_64_files("wait", name) for _ in range(count)]
    try:
        eventually(lambda: socket_count(pid) > count, "a waiter didn't connect")
        yield waiters
    finally:
        for waiter in waiters:
            waiter.kill()


def the_32_that_stay(waiters):
    eventually(lambda: len(running(waiters)) <= 32, "too many waiters were kept")
    kept = running(waiters)
    assert len(kept) == 32
    for waiter in set(waiters) - set(kept):
        errors = waiter.communicate()[1]
        assert waiter.returncode == 3 and "too many commands are waiting" in errors, errors
    return kept


def waiters_that_come_back_get_only_half_the_files():
    keep_a_daemon()
    timer("start", "a", "3s", "--run", "echo rang >> rings")
    timer("pause", "a")
    with crowd_of_waiters("a", 100) as waiters:
        kill_daemon()
        kept = the_32_that_stay(waiters)
        assert "paused" in timer("list", "a")
        timer("resume", "a")
        for waiter in kept:
            assert finish(waiter)[0].startswith("a ended at")

    eventually(lambda: os.path.exists("rings"), "the hook didn't run")
    time.sleep(1.5)  # That's long enough for the daemon to start it again.
    with open("rings") as rings:
        assert rings.read() == "rang\n"


def signal_and_settle(processes, how):
    for process in processes:
        process.send_signal(how)
    time.sleep(0.5)


def orders_get_through_a_crowd_that_comes_back(has_missed_timer=False):
    timer("start", "rush", "1h")
    with crowd_of_waiters("rush", 100) as waiters:
        signal_and_settle(waiters, signal.SIGSTOP)
        if has_missed_timer:
            timer("start", "missed", "1s")
        kill_daemon()
        time.sleep(1)
        os.remove(SOCKET)
        daemon = begin_with_64_files("daemon")
        eventually(lambda: os.path.exists(SOCKET), "the daemon didn't start")

        # They run by turns, so the first order arrives when the whole crowd has connected, and none
        # of it has been turned away yet. The last order is behind them all.
        signal_and_settle([daemon], signal.SIGSTOP)
        first = begin("snooze", "rush")
        time.sleep(0.5)
        signal_and_settle(waiters, signal.SIGCONT)
        signal_and_settle([first, *waiters], signal.SIGSTOP)
        last = begin("snooze", "rush")
        for turn in [daemon], [first], waiters:
            signal_and_settle(turn, signal.SIGCONT)

        eventually(lambda: not running([first, last]), "an order was held up")
        finish(first)
        finish(last)
        the_32_that_stay(waiters)
        timer("cancel", "rush")


def orders_get_through_a_crowd_that_has_a_missed_timer_to_report():
    orders_get_through_a_crowd_that_comes_back(has_missed_timer=True)


def a_removed_socket_comes_back():
    timer("start", "eggs", "1h")
    pid = daemon_pid()
    os.remove(SOCKET)
    assert "running" in timer("list", "eggs") and daemon_pid() == pid


def a_daemon_whose_folder_is_removed_gives_way():
    keep_a_daemon()
    pid = daemon_pid()
    os.rename(FOLDER, "removed")
    timer("stopwatch", "fresh")
    wait_for_exit(pid)
    assert timer("list").split()[:2] == ["fresh", "running"]


def remove_folder():
    """This may take several tries, since a daemon can add a file to the emptied folder."""
    while os.path.exists(FOLDER):
        shutil.rmtree(FOLDER, ignore_errors=True)


def names_listed():
    return [row.split()[0] for row in timer("list").splitlines()]


def a_daemon_that_is_starting_hooks_leaves_the_next_folder_alone():
    for n in range(200):
        timer("start", f"old{n}", "4s", "--run", "touch rang")

    # The daemon is stopped until they're all due.
    pid = daemon_pid()
    os.kill(pid, signal.SIGSTOP)
    time.sleep(4)
    pathlib.Path("rang").unlink(missing_ok=True)
    os.kill(pid, signal.SIGCONT)
    eventually(lambda: os.path.exists("rang"), "no hook ran")

    remove_folder()
    timer("start", "new", "1h")
    row = timer("pause", "new")
    wait_for_exit(pid)
    assert timer("list") == row
    kill_daemon(signal.SIGTERM)
    assert timer("list") == row


def a_daemon_that_is_always_saving_leaves_the_next_folder_alone():
    for n in range(20):
        timer("start", f"old{n}", "10ms", "--forever", "--run", "true")

    pid = daemon_pid()
    remove_folder()
    timer("start", "new", "1h")
    assert names_listed() == ["new"]
    wait_for_exit(pid)
    kill_daemon(signal.SIGTERM)
    assert names_listed() == ["new"]


def an_emptied_folder_is_filled_again():
    timer("start", "new", "1h")
    row = timer("pause", "new")
    for name in os.listdir(FOLDER):
        os.remove(f"{FOLDER}/{name}")
    eventually(lambda: {"socket", "state"} <= set(os.listdir(FOLDER)), "a file didn't come back")
    kill_daemon(signal.SIGTERM)
    assert timer("list") == row


def a_crowd_of_waiters_gives_up_with_its_folder():
    timer("start", "tea", "1h")
    pid = daemon_pid()
    waiters = [begin("wait", "tea") for _ in range(100)]
    eventually(lambda: socket_count(pid) > 100, "a waiter didn't connect")
    remove_folder()
    timer("start", "tea", "1s")
    assert timer("wait", "tea").startswith("tea ended at")
    for waiter in waiters:
        output, errors = waiter.communicate(timeout=60)
        assert (waiter.returncode, output) == (3, "") and "the timer is gone" in errors, errors


SCENES = [
    racing_commands_share_one_daemon,
    waiters_outlast_the_daemon,
    downtime_is_reported,
    bad_callers_hold_nobody_up,
    a_daemon_that_does_not_understand_is_named,
    large_loads_are_served,
    the_longest_chain_holds_through_a_kill,
    the_longest_chain_keeps_the_longest_name_through_a_kill,
    a_daemon_that_runs_out_of_files_stays,
    waiters_that_come_back_get_only_half_the_files,
    orders_get_through_a_crowd_that_comes_back,
    orders_get_through_a_crowd_that_has_a_missed_timer_to_report,
    a_removed_socket_comes_back,
    a_daemon_whose_folder_is_removed_gives_way,
    a_daemon_that_is_starting_hooks_leaves_the_next_folder_alone,
    a_daemon_that_is_always_saving_leaves_the_next_folder_alone,
    an_emptied_folder_is_filled_again,
    a_crowd_of_waiters_gives_up_with_its_folder,
]


def play(scene, top):
    os.chdir(tempfile.mkdtemp(dir=top))
    os.environ["XDG_STATE_HOME"] = os.path.abspath("state")
    try:
        scene()
    finally:
        remove_folder()  # Any daemon that's left exits once its folder has gone.


def main():
    top = os.getcwd()
    scenes = {scene.__name__: scene for scene in SCENES}
    for name in sys.argv[1:] or scenes:
        play(scenes[name], top)


main()
