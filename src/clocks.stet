// Makes the steady clock from the machine's time since boot, and carries it across reboots.
import io
import unix
import ./dial { Now, is_in_range }

// A sleep doesn't notice the clock being set or the machine being suspended, so none of the
// daemon's is longer than this.
pub const longest_sleep = 1s

// `began` is what the steady clock read when the machine booted.
pub data Boot { id: Text, began: Moment }

// One look at the machine.
pub data Sample { boot_id: Text, uptime: Duration, wall: Moment }

pub fn sample() -> Sample {
  boot_id = io.read_text("/proc/sys/kernel/random/boot_id")
  Sample { boot_id, uptime: uptime(), wall: Clock.now() }
}

// Unlike the monotonic clock, this goes on while the machine is asleep.
fn uptime() -> Duration { 1us * (Process.read_clock(:since_boot) / 1000) }

pub fn Boot.first(sample: Sample) -> Boot { Boot { id: sample.boot_id, began: Moment.epoch() } }

pub fn Boot.now(self) -> Now {
  claim last Clock.now returned result.wall
  claim last Process.read_clock(:since_boot) returned nanos
    and result.steady == @began + 1us * (nanos / 1000)

  Now { steady: @began + uptime(), wall: Clock.now() }
}

// The machine's present boot, given an earlier one and the last time that was recorded in it.
pub fn Boot.carried_to(self, last_seen: Now, sample: Sample) -> Boot {
  claim result.id == sample.boot_id

  // If only the daemon was down, the wall clock has no say.
  claim if sample.boot_id == @id { result == self }

  // A reboot never winds a timer back past that time, even if the wall clock comes up wrong.
  claim if sample.boot_id != @id { result.began >= last_seen.steady }

  // Timers gain just what the wall clock says has passed since then, or the uptime if that's more.
  claim if sample.boot_id != @id
      and last_seen.is_in_range()
      and is_in_range(sample.wall - last_seen.wall)
      and is_in_range(sample.uptime) {
    result.began + sample.uptime - last_seen.steady
      == max(sample.wall - last_seen.wall, sample.uptime)
  }

  if sample.boot_id == @id { return self }

  time_off = sample.wall - last_seen.wall - sample.uptime
  Boot { id: sample.boot_id, began: last_seen.steady + max(time_off, 0s) }
}

// Whether the wall clock was set between two readings. The two clocks can't be read at quite the
// same instant, so a small difference doesn't count.
pub fn was_set_between(earlier: Now, later: Now) -> Bool {
  ((later.wall - earlier.wall) - (later.steady - earlier.steady)).abs() > 100ms
}
