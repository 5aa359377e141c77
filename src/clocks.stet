// Reads the machine's clocks.
import unix
import ./dial { Now }

// Unlike the monotonic clock, the time since boot goes on while the machine is asleep.
pub fn now() -> Now {
  uptime = 1us * (Process.read_clock(:since_boot) / 1000)
  Now { steady: Moment.epoch() + uptime, wall: Clock.now() }
}
