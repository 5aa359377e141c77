// The command line. Each command is one request to the daemon, which is this program too.
import cli
import error
import io
import system
import zone
import ./board { Order }
import ./client
import ./daemon
import ./display { Display }
import ./home { Home }
import ./plan { Length, Plan }
import ./timer { Name }

// Named timers that all your terminals share.
type Command is cli.Cli =
  | start(name: Name, length: Length)  // start a countdown, such as 3m or 1h30m
  | stopwatch(name: Name)              // start a stopwatch
  | list(name: Name?)                  // show every timer, or just one
  | cancel(name: Name)                 // stop a timer and forget it
  | daemon                             // run the daemon, which the other commands do for you

const refused_code: u8 = 1
const trouble_code: u8 = 3

fn main() -> u8 {
  command = cli.read<Command>("timer") catch e { return cli.report(e) }
  run(command, Home.open()) catch e { io.report(trouble_code, "timer: {e}") }
}

fn run(command: Command, home: Home) -> u8 {
  match command {
    :start(name, length) => send(home, :start(name, :countdown(Plan.once(length))))
    :stopwatch(name) => send(home, :start(name, :stopwatch))
    :list(name) => send(home, :list(name))
    :cancel(name) => send(home, :cancel(name))
    :daemon => {
      daemon.run(home)
      0
    }
  }
}

fn send(home: Home, order: Order) -> u8 {
  local_zone = zone.local(system.time_zone())
  match client.call(home, :order(order)) {
    :done(timers, now) => {
      display = Display { now, zone: local_zone }
      io.write_stdout(match (order, timers) {
        (:cancel(_), [canceled]) => display.canceled(canceled)
        else => display.table(timers)
      })

      0
    }
    :refused(refusal) => io.report(refused_code, "timer: {system.unquoted_line(refusal.reason)}")
    :failed(reason) => fail error.other(system.unquoted_line(reason))
    :greeting => fail error.other("the daemon answered out of turn")
  }
}
