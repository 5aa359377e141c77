// Other users are kept out. The simulated machine has only one, so these make it report another.
import file_details
import io
import net
import sockets { Credentials }
import unix
import server/scenarios { run_command }
import ./machine {
  daemon_is_running, home_folder, latest_daemon, on_machine, socket_file, state_file, timer,
  trouble,
}

with scenarios

// The next look at the other end of a socket finds another user, or can't tell who it is.
fn meet_a_stranger() {
  stranger = Credentials { process: 7, user: Process.user() + 1, group: Process.group() }
  Sockets.peer_credentials.answer_next(each(:known(stranger), :unknown))
}

test "the daemon hangs up on another user without a word" {
  on_machine(() => {
    _ = timer("stopwatch run")
    meet_a_stranger()
    :ok(connection) = Net.connect(net.socket_at(socket_file), 0) else panic("a daemon is running")
    expect connection.next() is none
    expect timer("list").starts_with("run  running")
  })
}

test "a command sends nothing to another user's daemon" {
  on_machine(() => {
    _ = timer("stopwatch run")
    latest_daemon().signal(:stop)  // So it's the command that looks first.
    meet_a_stranger()
    expect run_command("cancel run") == trouble("another user is listening at {socket_file}")
    latest_daemon().signal(:cont)
    expect timer("list").starts_with("run  running")
  })
}

test "a folder that's another user's, or open to them in any way, is refused" {
  on_machine(() => {
    io.make_private_folders(home_folder)
    if each(false, true) {
      file_details.chown(home_folder, Process.user() + 1, none)
    } else {
      file_details.chmod(home_folder, 0o700 | (1 << each(0..6)))
    }

    expect run_command(each("list", "daemon"))
      == trouble("\"{home_folder}\" has to be yours, and closed to other users")
    expect not daemon_is_running()
  })
}

fn mode_of(path: Path) -> Int? { file_details.metadata(path, true)?.mode }

test "the state file is made private, and keeps any mode that its owner gives it" {
  on_machine(() => {
    _ = timer("start tea 3m")
    expect mode_of(home_folder) == 0o700 and mode_of(state_file) == 0o600
    _ = timer("pause tea")
    expect mode_of(state_file) == 0o600

    file_details.chmod(state_file, 0o640)
    _ = timer("resume tea")
    expect mode_of(state_file) == 0o640
  })
}
