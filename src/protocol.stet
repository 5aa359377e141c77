// What a command and the daemon say to each other. Each message is its length in four bytes, and
// then its encoding.
//
// The daemon speaks first, and from then on it doesn't exit until it has answered. So a command
// that gets no greeting has sent nothing, and can safely try again.
import bytes { Bytes }
import net
import sockets
import unix
import ./board { Order }
import ./dial { Now }
import ./timer { Name, Refusal, Ring, Ticket, Timer }

pub type Request is Bytes =
  | order(Order)
  | wait(Name, is_for_whole_chain: Bool)
  | keep_waiting(Ticket)

pub type Message is Bytes =
  | greeting(missed: List<Ring>, Now)
  | done(List<Timer>, Now)
  | waiting(Ticket)
  | rang(Ring, Now)
  | refused(Refusal)
  | failed(reason: Text)

// Why a request that can't be decoded fails. Commands know an older daemon by these very words, so
// they can't change.
pub const not_understood = "the daemon didn't understand, and may be another version"

// A greeting and its acknowledgment, with each ring just as the daemon wrote it. Encoding a Ring
// would add this build's fields, and an older daemon would then go on reporting it.
type VerbatimMessage is Bytes = | greeting(missed: List<VerbatimRing>, Now)
type VerbatimRequest is Bytes = | order(VerbatimOrder)
type VerbatimOrder = | acknowledge(missed: List<VerbatimRing>)
data VerbatimRing { fields: bytes.Unknown }

// Encodes the request that acknowledges some of an encoded greeting's rings, given their indexes.
pub fn acknowledgment(greeting: [u8], seen: [Size]) -> List<u8> {
  some(:greeting(missed, _)) =
    bytes.try_decode<VerbatimMessage>(greeting) else panic("it's a greeting")
  bytes.encode(VerbatimRequest.order(:acknowledge(seen.map(index => missed[index]))))
}

pub fn frame(body: [u8]) -> List<u8> { concat([u32(body.size).be_bytes(), body]) }

// Removes the first message from `received`, if all of it has arrived.
pub fn take_frame(edit received: List<u8>) -> List<u8>? {
  end = 4 + Int(try received.be32(0))
  body = copy (try received.slice(4, end))
  received.remove_range(0, end)
  body
}

pub fn is_same_user(connection: net.Conn) -> Bool {
  claim result
    == (last Sockets.peer_credentials returned :known(peer)
      and last Process.user returned peer.user)

  Sockets.peer_credentials(connection) is :known(peer) and peer.user == Process.user()
}

// Returns none if the system doesn't tell, as for a process in another PID namespace.
pub fn peer_pid(connection: net.Conn) -> Int? {
  // Given 0 or less, `kill` would signal a whole group of processes.
  claim if result is some(pid) {
    pid > 0 and last Sockets.peer_credentials returned :known(peer) and peer.process == pid
  }

  :known(peer) = Sockets.peer_credentials(connection) else return none
  if peer.process > 0 { peer.process } else { none }
}

test "messages come out whole, however they arrive" (bodies: List<List<u8>>) {
  var received = List<u8>(), taken = List<List<u8>>()
  for byte in bodies.flat_map(body => frame(body)) {
    received.push(byte)
    if take_frame(edit received) is some(body) { taken.push(body) }
  }

  expect taken == bodies and received.is_empty()
}
