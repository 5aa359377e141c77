// The position of being a user's one daemon: the lock on their folder, and the socket in it.
import error
import file_details
import io
import net
import ./home { Home }

// Only this module makes one, so whoever has a Post holds the lock.
pub type Post { home: Home, lock: io.Lock, listener: net.Conn, is_unreachable: Bool = false }

// Returns none if another daemon has the post.
pub fn Post.take_up(home: Home) -> Post? {
  // Listening replaces a stale socket, so two daemons that raced to do it could both succeed.
  claim before net.listen_at(_) { io.lock returned _ }

  // The system releases the lock however this process ends, so it's never left stale.
  lock = io.lock("{home.folder}/", 0s) catch io.Error { reason: :busy, .. } { return none }
  Post { home, lock, listener: net.listen_at(home.socket()) }
}

pub fn Post.listener_id(self) -> net.ConnId { @listener.id() }

// Listens again if someone has removed the socket. Fails if they've removed the whole folder, since
// the lock then keeps no other daemon out. Any other trouble may pass, so it's left to the next
// call.
pub fn Post.maintain(edit self) {
  is_lost = @is_folder_lost() catch _ { return }
  if is_lost { fail error.other("{@home.folder} was removed") }

  @restore_socket() catch e {
    if not @is_unreachable { Log.line("timer: the socket couldn't be made again: {e}") }
    @is_unreachable = true
  }
}

fn Post.is_folder_lost(self) -> Bool {
  locked = file_details.metadata_of(@lock.file)
  not (file_details.metadata(@home.folder, true) is some(found) and found.is_same_file(locked))
}

fn Post.restore_socket(edit self) {
  if not io.exists(@home.socket()) { @listener = net.listen_at(@home.socket()) }
  @is_unreachable = false
}

// The socket goes before the lock does, or this might remove the next daemon's.
pub fn Post.leave(take self) { io.remove(@home.socket(), durable: false) }
