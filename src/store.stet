// Keeps the timers in a file, so that they outlast the daemon.
import bytes { Bytes }
import error
import io
import ./board { Board }
import ./clocks { Boot }
import ./dial { Now }
import ./home { Home }

pub data Saved { board: Board, boot: Boot, at: Now }

Saved is Bytes { is_saved = true }

// Returns none if nothing has been saved yet. A damaged file is left for its owner to deal with.
pub fn load(home: Home) -> Saved? {
  contents = io.read(home.state()) catch io.Error { reason: :missing, .. } { return none }
  bytes.try_decode<Saved>(contents)
    else fail error.other("{home.state()} is damaged, so remove it to start again with no timers")
}

pub fn save(home: Home, saved: Saved) {
  claim if succeeds { io.save_private returned _ }
  claim before io.save_private(_, contents) { contents == bytes.encode(saved) }

  io.save_private(home.state(), bytes.encode(saved))
}

// Whether a save that was made at this time, and failed, may have replaced the file all the same.
pub fn may_have_saved(home: Home, at: Now) -> Bool {
  saved = load(home) catch _ { return true }
  saved?.at == at
}

// What was saved is what's loaded.
claim every saved: Saved { bytes.try_decode<Saved>(bytes.encode(saved)) == saved }
