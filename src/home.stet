// The private folder where a user's commands and their daemon meet.
import error
import file_details
import io
import settings
import unix

pub type Home { pub readonly folder: Path }

// The socket is here too, and not in XDG_RUNTIME_DIR, which only some of a user's sessions have.
pub fn Home.open() -> Home {
  claim if succeeds {
    last file_details.metadata(_, _) returned some(details)
      and last Process.user returned details.user
      and (details.mode & 0o077) == 0
  }

  folder = settings.path("XDG_STATE_HOME/timer")
    else settings.path("HOME/.local/state/timer")
    else fail settings.invalid("HOME", "it isn't set")

  // A relative path would give each working folder a daemon of its own.
  if not folder.display().starts_with("/") { fail error.other("{folder} isn't an absolute path") }

  io.make_private_folders(folder)
  details = file_details.metadata(folder, true) else fail io.error(folder, :missing)
  if details.user != Process.user() or (details.mode & 0o077) != 0 {
    fail error.other("{folder} has to be yours, and closed to other users")
  }

  Home { folder }
}

pub fn Home.socket(self) -> Path { "{@folder}/socket" }

pub fn Home.state(self) -> Path { "{@folder}/state" }

pub fn Home.log(self) -> Path { "{@folder}/log" }
