// Decides when the timers have to be saved, by keeping track of whether their file is up to date.
import io
import ./board { Board }
import ./clocks { Boot, Sample }
import ./dial { Now }
import ./home { Home }
import ./store { Saved }

// If the wall clock comes up slow after a reboot, timers lose the time since the last save. So
// there's one every minute while any is counting, which may have to wait for a sleep to end.
const save_interval = 1m - clocks.longest_sleep

type Status =
  | no_file(since: Now)  // A new folder needs none until there's something to save.
  | saved(at: Now)
  | out_of_date  // The file may differ from the board.
  | failing      // It's out of date, and the log has said why.

pub type Saver { home: read Home, status: Status }

// Also returns the board that was saved, or else an empty one, and the machine's present boot.
pub fn Saver.load(home: Home, sample: Sample) -> (Saver, Board, Boot) {
  from home

  Saved { board, boot, at } = store.load(home) else {
    first = Boot.first(sample)
    return (Saver { home, status: :no_file(first.now()) }, Board.new(), first)
  }

  status: Status = if boot.id == sample.boot_id { :saved(at) } else { :out_of_date }
  (Saver { home, status }, board, boot.carried_to(at, sample))
}

pub fn Saver.is_up_to_date(self) -> Bool { @status is :no_file(_) | :saved(_) }

pub fn Saver.mark_out_of_date(edit self) {
  if @is_up_to_date() { @status = :out_of_date }
}

// The file's record of both clocks measures a reboot, so it can go stale though no timer changes.
// And someone may have removed it.
pub fn Saver.is_save_due(self, board: Board, now: Now) -> Bool {
  match @status {
    :no_file(since) => clocks.was_set_between(since, now)
    :saved(at) => clocks.was_set_between(at, now)
      or (now.steady - at.steady >= save_interval and board.is_counting())
      or store.is_missing(@home)
    :out_of_date | :failing => true
  }
}

pub fn Saver.save(edit self, saved: Saved) {
  claim @is_up_to_date() == succeeds

  @mark_out_of_date()  // A save that fails may still have replaced the file.
  store.save(@home, saved)
  @status = :saved(saved.at)
}

// Logs only the first failure since a save succeeded.
pub fn Saver.log_failure(edit self, failure: io.Error) {
  if @status is not :failing { Log.line("timer: the timers couldn't be saved: {failure}") }
  @status = :failing
}
