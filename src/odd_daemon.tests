// Stands in for a daemon that greets each command, and then doesn't do as it's asked.
import bytes { Bytes, Tree }
import io
import net
import tasks
import unix
import ./home { Home }
import ./instants { after }
import ./protocol { Message }

pub type Habit = misunderstands | hangs_up | babbles | predates_holds

// The last build that had no holds sent these, about two missed timers.
const old_greeting: [u8] = embed "golden/before-holds.greeting"
const old_acknowledgment: [u8] = embed "golden/before-holds.acknowledgment"

// The orders about chains that it could read.
type OldRequest is Bytes = | order(OldOrder)
type OldOrder = start(Text, OldKind, OldHook?) | change(Text, OldChange) | list(Text?)
type OldKind = | countdown(OldPlan)
type OldChange = pause | resume | snooze(Duration)
type OldRounds = times(Int) | endless
data OldPlan { stages: List<OldStage>, rounds: OldRounds }
data OldStage { label: Text, end: Duration }
data OldHook { line: Text, folder: Text, variables: List<(Text, Text)>, umask: Int }

// Prints its process id once it's listening, and serves until it's killed.
pub fn run(habit: Habit) -> u8 {
  home = Home.open() catch _ { return 1 }
  _lock = io.lock("{home.folder}/", 0s) catch _ { return 1 }
  listener = net.listen_at(home.socket()) catch _ { return 1 }
  Console.print("{Process.pid()}")
  var has_missed_timers = habit is :predates_holds
  while Net.accept(listener) is :ok(connection) {
    serve(connection, habit, edit has_missed_timers) catch _ {}
  }

  0
}

fn serve(connection: net.Conn, habit: Habit, edit has_missed_timers: Bool) {
  if has_missed_timers {
    connection.add(old_greeting)
  } else {
    send(connection, :greeting([], after(0s)))
  }

  request = connection.next() else return
  match habit {
    // A list of records has two encodings, and every build reads both.
    :predates_holds if Tree.read(request[4..]) == Tree.read(old_acknowledgment[4..]) => {
      has_missed_timers = false
      send(connection, :done([], after(0s)))
    }
    :predates_holds if bytes.try_decode<OldRequest>(request[4..]) is not none =>
      send(connection, :done([], after(0s)))
    // These are the words of the builds that are already out, whatever today's daemon says.
    :misunderstands | :predates_holds =>
      send(connection, :failed("the daemon didn't understand, and may be another version"))
    :babbles => connection.add(protocol.frame("nonsense"))
    :hangs_up => { _ = tasks.sleep(300ms) }
  }
}

fn send(connection: net.Conn, message: Message) {
  connection.add(protocol.frame(bytes.encode(message)))
}
