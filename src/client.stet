// A command's side of the socket. It starts the daemon if there isn't one.
//
// Whenever a command connects, `report` is given each ring that was missed. It returns whether
// anyone has seen it, or else the next command gets it too.
import bytes
import clock
import error
import exec
import io
import net
import system
import tasks
import ./board { Order }
import ./dial { Now }
import ./home { Home }
import ./protocol { Message, Request }
import ./timer { Name, Ring, Ticket }

// How long to wait for a daemon that's slow or has been stopped.
const patience = 30s

const retry_delay = 20ms

// A daemon that's busy or stopped may not notice that its folder has gone, so a waiter looks too.
const folder_check_interval = 1s

type Link { connection: net.Conn, received: List<u8> = [] }

// A link to a daemon, and what that said in its greeting.
type Greeted { link: Link, missed: List<Ring>, now: Now, encoded: List<u8> }

// A daemon that doesn't answer may have carried the order out all the same, so it's sent only once.
pub fn send_order(home: Home, order: Order, report: fn(Ring, Now) -> Bool) -> Message {
  claim Link.ask.calls.size <= 1

  var link = connect_and_report(home, report)
  tasks.limit_waits(patience, () => link.ask(:order(order)))
    else fail error.other("the daemon didn't answer, so this may or may not have been done")
}

// A waiter gets a ticket for its timer, and holds it until that rings or is canceled. Waiting
// changes nothing, so if its daemon dies it starts another and asks again, and still wakes on time.
pub fn wait_for(
  home: Home,
  name: Name,
  is_for_whole_chain: Bool,
  report: fn(Ring, Now) -> Bool,
) -> Message {
  while_folder_lasts(home, () => {
    var link = connect_and_report(home, report)
    answer = ask_for_ticket(home, edit link, :wait(name, is_for_whole_chain), report)
    :waiting(ticket) = answer else return answer
    hold_ticket(home, edit link, ticket, report)
  })
}

// A daemon gives a ticket or a refusal at once, so this gives up if neither comes.
fn ask_for_ticket(
  home: Home,
  edit link: Link,
  request: Request,
  report: fn(Ring, Now) -> Bool,
) -> Message {
  began = Clock.monotonic()
  loop {
    if tasks.limit_waits(patience, () => link.ask(request)) is some(answer) { return answer }
    if clock.since(began) >= patience { fail error.other("the daemon didn't answer") }
    link = connect_and_report(home, report)
  }
}

// A daemon says nothing more until the wait is over, which may be years and many daemons later. So
// this has no time limit, though each attempt to connect has its own.
fn hold_ticket(
  home: Home,
  edit link: Link,
  ticket: Ticket,
  report: fn(Ring, Now) -> Bool,
) -> Message {
  if link.next() is some(outcome) { return outcome }
  loop {
    link = connect_and_report(home, report)
    if link.ask(:keep_waiting(ticket)) is some(outcome) { return outcome }
  }
}

// If the folder is lost, this cuts `waiting` short, and gives that as the reason for its failure.
fn while_folder_lasts<E>(home: Home, waiting: fn() -> Message fails E) -> Message {
  tasks.cancel_when(waiting, () => watch_folder(home)) catch failure {
    if home.is_lost() {
      fail error.other("the timer is gone, since {home.folder} was removed")
    }

    fail failure
  }
}

// Returns when the folder is lost, or this task is canceled.
fn watch_folder(home: Home) {
  while tasks.sleep(folder_check_interval) is :woke and not home.is_lost() {}
}

fn connect_and_report(home: Home, report: fn(Ring, Now) -> Bool) -> Link {
  Greeted { link, missed, now, encoded } = connect(home)
  var seen = List<Size>()
  for index, ring in missed {
    if report(ring, now) { seen.push(index) }
  }

  if seen.is_empty() { return link }

  // This link is closed before the next is made. Commands that each held one while they queued for
  // another could fill the daemon, and none would get in.
  acknowledge(link, protocol.acknowledgment(encoded, seen))
  connect(home).link
}

// If this is lost, the rings are only reported once more.
fn acknowledge(take link: Link, acknowledgment: [u8]) {
  _ = tasks.limit_waits(patience, () => link.ask_encoded(acknowledgment))
}

// Racing commands may each start a daemon. All but one of those find the lock taken and exit, and
// every command connects to the one that's left.
fn connect(home: Home) -> Greeted {
  began = Clock.monotonic()
  var starting: exec.ChildId? = none
  while clock.since(began) < patience and not tasks.is_canceled() {
    // In another folder, the same names are other timers.
    reached = try_to_connect(home)
    home.fail_if_lost()
    if take reached is some(greeted) { return greeted }

    daemon = starting else start_daemon(home)
    starting = match tasks.limit_waits(retry_delay, () => exec.wait_for_end(daemon)) {
      :timed_out => daemon
      :exited(0) | :killed(_) | :gone => {
        // The daemon that held the lock may be on its way out, so another is worth starting.
        _ = tasks.sleep(retry_delay)
        none
      }
      :exited(_) => fail error.other("the daemon couldn't start: {last_log_line(home)}")
    }
  }

  fail error.other("the daemon isn't answering at {home.socket()}")
}

// Returns none if the socket is absent or stale, or its daemon exits before it greets this command.
fn try_to_connect(home: Home) -> Greeted? {
  claim if succeeds and result is not none { last protocol.is_same_user returned true }

  tasks.limit_waits(patience, () => {
    connection = match Net.connect(net.socket_at(home.socket()), 0) {
      :ok(made) => made
      :refused(_) | :timed_out | :canceled | :malformed => return none
      // The runtime denies a path that changes while it's being checked, as this one does when a
      // new daemon replaces a stale socket.
      :denied => return none
      :too_many => fail error.other("there are too many open files to connect to the daemon")
    }

    if not protocol.is_same_user(connection) {
      fail error.other("another user is listening at {home.socket()}")
    }

    var link = Link { connection }
    encoded = try link.next_encoded()
    :greeting(missed, now) = decode(encoded) else return none
    Greeted { link, missed, now, encoded }
  })
}

// The daemon keeps nothing of this terminal's: not its signals, its streams or its working folder.
fn start_daemon(home: Home) -> exec.ChildId {
  options = exec.Start {
    output: :file(home.log(), :append),
    error: :same_as_output,
    group: :new_session,
    folder: home.folder,
    argv0: "timer",  // So that ps shows "timer daemon".
    overrides: exec.any_start(),
  }

  match exec.start_detached("/proc/self/exe daemon", options) {
    :started(child) => child
    :not_runnable => fail error.other("the daemon can't be run")
    :failed(cause) => fail error.other("the daemon can't be started: {cause}")
  }
}

fn last_log_line(home: Home) -> LogLine {
  var line = ""
  io.reader(home.log()).each_line(next => line = next.utf8_lossy())
  system.unquoted_line(line.trim_prefix("timer: "))
}

// These return none if the daemon has gone, or a time limit has run out.
fn Link.ask(edit self, request: Request) -> Message? { @ask_encoded(bytes.encode(request)) }

fn Link.ask_encoded(edit self, request: [u8]) -> Message? {
  @connection.add(protocol.frame(request)) catch _ { return none }
  answer = try @next()
  if answer == :failed(protocol.not_understood) { :failed(@upgrade_advice()) } else { answer }
}

fn Link.next(edit self) -> Message? { decode(try @next_encoded()) }

fn Link.next_encoded(edit self) -> List<u8>? {
  loop {
    if protocol.take_frame(edit @received) is some(body) { return body }

    chunk = @connection.next() catch _ { return none }
    @received.append(try chunk)
  }
}

fn decode(message: [u8]) -> Message {
  bytes.try_decode<Message>(message)
    else fail error.other("the daemon's answer makes no sense, so it may be another version")
}

// A daemon saves each change before it confirms it, so killing one loses nothing.
fn Link.upgrade_advice(self) -> Text {
  step = match protocol.peer_pid(@connection) {
    some(pid) => "Run `kill {pid}`"
    none => "Kill the process `timer daemon`"
  }

  "{protocol.not_understood}. {step}, and then try again. Your timers are kept."
}
