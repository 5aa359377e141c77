// Keeps the timers in a file, so that they outlast the daemon.
import bytes { Bytes }
import error
import file_details
import io
import ./board { Board }
import ./clocks { Boot }
import ./dial { Now }
import ./home { Home, state_name }

pub data Saved { board: Board, boot: Boot, at: Now }

Saved is Bytes { is_saved = true }

// Returns none if nothing has been saved yet. A damaged file is left for its owner to deal with.
pub fn load(home: Home) -> Saved? {
  contents = home.opened.read(file_name(home)) catch io.Error { reason: :missing, .. } {
    return none
  }

  bytes.try_decode<Saved>(contents)
    else fail error.other("{home.state()} is damaged, so remove it to start again with no timers")
}

pub fn save(home: Home, saved: Saved) {
  claim if succeeds { io.Folder.save returned _ }
  claim before io.Folder.save(_, _, contents, _, _) { contents == bytes.encode(saved) }

  // The file may hold secrets, so a new one is closed to other users. An old one keeps its mode.
  claim before io.Folder.save(_, _, _, mode, _) { mode is some(bits) and (bits & 0o077) == 0 }

  home.opened.save(file_name(home), bytes.encode(saved), mode: 0o600)
}

// Trouble in looking may pass, so it doesn't count.
pub fn is_missing(home: Home) -> Bool {
  not (home.opened.exists(file_name(home)) catch _ { true })
}

// The file may be a link to another in the folder, and an open folder doesn't follow links.
fn file_name(home: Home) -> Text {
  file_details.resolve_inside_text(home.folder, state_name, :follow)
}

// Whether a save that was made at this time, and failed, may have replaced the file all the same.
pub fn may_have_saved(home: Home, at: Now) -> Bool {
  saved = load(home) catch _ { return true }
  saved?.at == at
}

// What was saved is what's loaded.
claim every saved: Saved { bytes.try_decode<Saved>(bytes.encode(saved)) == saved }
