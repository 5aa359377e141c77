// The position of being a user's one daemon: the lock on their folder, and the socket in it.
import io
import net
import ./home { Home, socket_name }

// Only this module makes one, so whoever has a Post holds the lock.
pub type Post { home: read Home, lock: io.Lock, listener: net.Conn, is_unreachable: Bool = false }

// Returns none if another daemon has the post.
pub fn Post.take_up(home: Home) -> Post? {
  // Listening replaces a stale socket, so two daemons that raced to do it could both succeed.
  claim before net.listen_at(_) { io.Folder.lock returned _ }

  // The system releases the lock however this process ends, so it's never left stale.
  lock = home.opened.lock(0s) catch io.Error { reason: :busy, .. } { return none }
  Post { home, lock, listener: net.listen_at(home.socket()) }
}

pub fn Post.listener_id(self) -> net.ConnId { @listener.id() }

// Listens again if someone has removed the socket. Trouble may pass, so it's left to the next call.
pub fn Post.maintain(edit self) {
  @restore_socket() catch e {
    if not @is_unreachable { Log.line("timer: the socket couldn't be made again: {e}") }
    @is_unreachable = true
  }
}

// A socket can only be made by its path. If the folder is replaced just after this check, the
// daemon exits before it greets anyone there, and the next one finds the socket stale.
fn Post.restore_socket(edit self) {
  if not @home.opened.exists(socket_name) and not @home.is_lost() {
    @listener = net.listen_at(@home.socket())
  }

  @is_unreachable = false
}

// The socket goes before the lock does, or this might remove the next daemon's.
pub fn Post.leave(take self) { @home.opened.remove(socket_name, durable: false) }
