// The daemon's side of the socket: the commands that are connected, and which of them are waiters.
import bytes
import conns { Conns }
import error
import net
import system
import tasks
import unix
import ./protocol { Message }
import ./timer { Ticket }

pub type CallerId = distinct Int

pub type Callers {
  connections: Conns<CallerId>,
  // What has arrived of each request that isn't complete yet.
  unread: Map<CallerId, List<u8>> = Map(),
  pub readonly waiters: Map<CallerId, Ticket> = Map(),
  max_waiters: Int,
  callers_seen: Int = 0,
}

// Each caller holds an open file. A third are kept for saves and hooks, so further callers queue at
// the socket. Waiters get only half, so that the queue keeps moving.
pub fn Callers.new() -> Callers {
  :ok(file_limit, _) =
    Process.resource_limit(:files) else fail error.other("the limit on open files can't be read")

  connections = Conns<CallerId>.new(conns.Limits {
    max_unsent_bytes: system.no_limit,
    max_connections: file_limit * 2 / 3,
    idle_timeout: forever,
    write_timeout: forever,
  })

  Callers { connections, max_waiters: file_limit / 2 }
}

pub fn Callers.is_empty(self) -> Bool { @connections.is_empty() }

pub fn Callers.has_room_for_waiter(self) -> Bool { @waiters.size < @max_waiters }

pub fn Callers.wait_for_events(edit self, listener: net.ConnId, at_most: Duration) {
  tasks.limit_waits(at_most, () => @connections.wait_and_accept([listener]))
}

pub fn Callers.next_event(edit self) -> conns.Event<CallerId>? { @connections.next() }

pub fn Callers.add(edit self, take connection: net.Conn) -> CallerId {
  @callers_seen += 1
  caller = CallerId(@callers_seen)
  if not @connections.add(caller, connection) { panic("each caller has a new id") }

  @unread[caller] = []
  caller
}

// Returns the caller's encoded request once all of it has arrived. A connection carries one
// request, and anything after that is ignored.
pub fn Callers.gather(edit self, caller: CallerId, chunk: [u8]) -> List<u8>? {
  edit received = @unread.get(caller) else return none
  received.extend(chunk)
  request = try protocol.take_frame(edit received)
  @unread.swap_remove(caller)
  request
}

pub fn Callers.hold(edit self, caller: CallerId, ticket: Ticket) { @waiters[caller] = ticket }

// A caller that has gone needs no message.
pub fn Callers.send(edit self, caller: CallerId, message: Message) {
  _ = @connections.send(caller, protocol.frame(bytes.encode(message)))
}

// Sends the caller its last message.
pub fn Callers.answer(edit self, caller: CallerId, message: Message) {
  @waiters.swap_remove(caller)
  @send(caller, message)
  @close(caller)
}

pub fn Callers.close(edit self, caller: CallerId) { @connections.close(caller) }

// The caller's connection has closed.
pub fn Callers.forget(edit self, caller: CallerId) {
  @unread.swap_remove(caller)
  @waiters.swap_remove(caller)
}
