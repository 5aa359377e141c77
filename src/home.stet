// The private folder where a user's commands and their daemon meet.
import error
import file_details
import io
import settings
import unix

// If the folder is removed, its path may come to lead to another, but `opened` never does.
pub type Home { pub readonly folder: Path, pub readonly opened: io.Folder }

pub const socket_name = "socket"
pub const state_name = "state"

// The socket is here too, and not in XDG_RUNTIME_DIR, which only some of a user's sessions have.
pub fn Home.open() -> Home {
  claim if succeeds {
    last file_details.metadata_of(_) returned details
      and last Process.user returned details.user
      and (details.mode & 0o077) == 0
  }

  folder = settings.path("XDG_STATE_HOME/timer")
    else settings.path("HOME/.local/state/timer")
    else fail settings.invalid("HOME", "it isn't set")

  // A relative path would give each working folder a daemon of its own.
  if not folder.display().starts_with("/") { fail error.other("{folder} isn't an absolute path") }

  io.make_private_folders(folder)
  opened = io.Folder.open_to_edit(folder)
  details = file_details.metadata_of(opened)
  if details.user != Process.user() or (details.mode & 0o077) != 0 {
    fail error.other("{folder} has to be yours, and closed to other users")
  }

  Home { folder, opened }
}

// Whether the folder has been removed, moved or replaced. Trouble in looking may pass, so it
// doesn't count.
pub fn Home.is_lost(self) -> Bool {
  own = file_details.metadata_of(@opened) catch _ { return false }
  found = file_details.metadata(@folder, true) catch _ { return false }
  not (found is some(folder) and folder.is_same_file(own))
}

pub fn Home.fail_if_lost(self) {
  if @is_lost() { fail error.other("{@folder} was removed") }
}

pub fn Home.socket(self) -> Path { "{@folder}/{socket_name}" }

pub fn Home.state(self) -> Path { "{@folder}/{state_name}" }

pub fn Home.log(self) -> Path { "{@folder}/log" }
