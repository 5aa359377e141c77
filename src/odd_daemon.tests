// Stands in for a daemon that greets each command, and then doesn't do as it's asked.
import bytes
import io
import net
import tasks
import unix
import ./home { Home }
import ./instants { after }
import ./protocol { Message }

pub type Habit = misunderstands | hangs_up | babbles

// Prints its process id once it's listening, and serves until it's killed.
pub fn run(habit: Habit) -> u8 {
  home = Home.open() catch _ { return 1 }
  _lock = io.lock("{home.folder}/", 0s) catch _ { return 1 }
  listener = net.listen_at(home.socket()) catch _ { return 1 }
  Console.print("{Process.pid()}")
  while Net.accept(listener) is :ok(connection) {
    serve(connection, habit) catch _ {}
  }

  0
}

fn serve(connection: net.Conn, habit: Habit) {
  send(connection, :greeting([], after(0s)))
  _ = connection.next()
  match habit {
    // These are the words of the builds that are already out, whatever today's daemon says.
    :misunderstands =>
      send(connection, :failed("the daemon didn't understand, and may be another version"))
    :babbles => connection.add(protocol.frame("nonsense"))
    :hangs_up => { _ = tasks.sleep(300ms) }
  }
}

fn send(connection: net.Conn, message: Message) {
  connection.add(protocol.frame(bytes.encode(message)))
}
