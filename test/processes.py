#!/usr/bin/env python3
"""Tests the built program, $PROGRAM, with real races, signals and sockets, in an empty folder."""
import os
import shutil
import signal
import socket
import struct
import subprocess
import time

PROGRAM = os.environ["PROGRAM"]
os.environ["XDG_STATE_HOME"] = os.path.abspath("state")
FOLDER = os.path.abspath("state/timer")


def begin(*words):
    return subprocess.Popen(
        [PROGRAM, *words], stdout=subprocess.PIPE, stderr=subprocess.PIPE, text=True
    )


def finish(process):
    output, errors = process.communicate(timeout=60)
    assert process.returncode == 0, (process.args, process.returncode, errors)
    return output, errors


def timer(*words):
    return finish(begin(*words))[0]


def connect():
    connection = socket.socket(socket.AF_UNIX)
    connection.settimeout(30)
    connection.connect("state/timer/socket")
    return connection


def daemon_pid():
    with connect() as connection:
        credentials = connection.getsockopt(socket.SOL_SOCKET, socket.SO_PEERCRED, 12)
    return struct.unpack("3i", credentials)[0]


def wait_for_exit(pid):
    deadline = time.monotonic() + 30
    while time.monotonic() < deadline:
        try:
            with open(f"/proc/{pid}/stat") as stat:
                if stat.read().rpartition(") ")[2].startswith("Z"):
                    return
        except (FileNotFoundError, ProcessLookupError):
            return
        time.sleep(0.02)
    raise AssertionError("the daemon didn't exit")


def kill_daemon(how=signal.SIGKILL):
    pid = daemon_pid()
    os.kill(pid, how)
    wait_for_exit(pid)


def racing_commands_share_one_daemon():
    # The first race finds no socket, and the others find a stale one.
    for race in range(1, 4):
        for process in [begin("stopwatch", f"{race}-{n}") for n in range(40)]:
            finish(process)
        assert len(timer("list").splitlines()) == 40 * race
        kill_daemon()


def waiters_outlast_the_daemon():
    began = time.monotonic()
    timer("start", "tea", "2s")
    waiters = [begin("wait", "tea") for _ in range(20)]
    time.sleep(1)
    kill_daemon()
    for waiter in waiters:
        assert finish(waiter)[0].startswith("tea ended at")
        assert time.monotonic() - began >= 2


def downtime_is_reported():
    timer("start", "eggs", "1h")
    timer("start", "toast", "2s")
    kill_daemon()
    time.sleep(2)

    # A command that can't print the report leaves it for the next.
    with open("/dev/full", "w") as full:
        subprocess.run([PROGRAM, "list"], stdout=subprocess.DEVNULL, stderr=full, check=True)
    assert "while the daemon was down" in finish(begin("list"))[1]
    assert finish(begin("list"))[1] == ""


def bad_callers_hold_nobody_up():
    pid = daemon_pid()
    with connect() as silent, connect() as garbled:
        silent.sendall(b"\0\0\1")
        garbled.sendall(b"\0\0\0\3abc")
        assert b"didn't understand" in garbled.makefile("rb").read()
        assert "running" in timer("list", "eggs")
    assert daemon_pid() == pid


def a_daemon_that_does_not_understand_is_named():
    paused = timer("pause", "eggs")
    with connect() as garbled:
        garbled.sendall(b"\0\0\0\3abc")
        greeting_and_answer = garbled.makefile("rb").read()
    kill_daemon(signal.SIGTERM)

    # This script stands in for an older daemon, by saying what the real one just said.
    os.remove("state/timer/socket")
    with socket.create_server("state/timer/socket", family=socket.AF_UNIX) as listener:
        listener.settimeout(30)
        command = begin("start", "b", "3m", "--run", "true")
        with listener.accept()[0] as connection:
            connection.sendall(greeting_and_answer)
            errors = command.communicate(timeout=60)[1]
    assert command.returncode == 3 and f"`kill {os.getpid()}`" in errors, errors
    assert timer("list", "eggs") == paused
    timer("resume", "eggs")


def large_loads_are_served():
    # This is about as long as a command line can be.
    timer("start", "long", *["1ms"] * 100_000, "--forever")
    assert "of 100000" in timer("wait", "long")
    timer("cancel", "long")

    timer("start", "crowd", "1s")
    for waiter in [begin("wait", "crowd") for _ in range(300)]:
        assert finish(waiter)[0].startswith("crowd ended at")


def a_daemon_that_runs_out_of_files_stays():
    kill_daemon()
    subprocess.run(["sh", "-c", 'ulimit -n 64 && "$0" start queue 1h', PROGRAM], check=True)
    pid = daemon_pid()
    silent = [connect() for _ in range(80)]
    time.sleep(1.5)
    for connection in silent:
        connection.close()
    assert "running" in timer("list", "queue") and daemon_pid() == pid

    # Waiters can't take so many of its files that nobody could cancel their timer.
    waiters = [begin("wait", "queue") for _ in range(80)]
    deadline = time.monotonic() + 20
    while sum(waiter.poll() is None for waiter in waiters) > 32:
        assert time.monotonic() < deadline, "too many waiters were kept"
        time.sleep(0.02)
    timer("cancel", "queue")
    errors = [waiter.communicate(timeout=60)[1] for waiter in waiters]
    assert errors.count("timer: it was canceled\n") == 32, errors
    assert sum("too many commands are waiting" in error for error in errors) == 48, errors


def a_removed_socket_comes_back():
    pid = daemon_pid()
    os.remove(f"{FOLDER}/socket")
    assert "running" in timer("list", "eggs") and daemon_pid() == pid


def a_daemon_whose_folder_is_removed_gives_way():
    pid = daemon_pid()
    os.rename(FOLDER, "removed")
    timer("stopwatch", "fresh")
    wait_for_exit(pid)
    assert timer("list").split()[:2] == ["fresh", "running"]


try:
    racing_commands_share_one_daemon()
    waiters_outlast_the_daemon()
    downtime_is_reported()
    bad_callers_hold_nobody_up()
    a_daemon_that_does_not_understand_is_named()
    large_loads_are_served()
    a_daemon_that_runs_out_of_files_stays()
    a_removed_socket_comes_back()
    a_daemon_whose_folder_is_removed_gives_way()
finally:
    # Any daemon that's left exits once its folder has gone.
    shutil.rmtree("state", ignore_errors=True)
