// A dial measures time on one of two clocks, and can be paused. Every timer is built on one.
import bytes { Bytes }

// The wall clock can be set. The steady clock can't: it only counts the time that really passes.
pub type ClockKind = steady | wall

// What both clocks read at one instant.
pub data Now { steady: Moment, wall: Moment }

pub fn Now.on(self, clock: ClockKind) -> Moment {
  match clock {
    :steady => @steady
    :wall => @wall
  }
}

// Arithmetic on times stops at about 18,000 years. Keeping every length under this limit keeps it
// exact.
pub const max_length = 24h * 365 * 1000

pub spec fn is_in_range(length: Duration) -> Bool { -max_length * 4 <= length <= max_length * 4 }

pub spec fn Now.is_in_range(self) -> Bool {
  is_in_range(@steady - Moment.epoch()) and is_in_range(@wall - Moment.epoch())
}

// A running dial stores the moment at which it read zero, so it needs no updates as time passes.
type Hand = running(zero: Moment) | paused(reading: Duration)

pub type Dial { pub readonly clock: ClockKind, hand: Hand }

pub Dial is Bytes

pub fn Dial.start(clock: ClockKind, reading: Duration, now: Now) -> Dial {
  claim result.clock == clock and not result.is_paused()
  claim if now.is_in_range() and is_in_range(reading) { result.reading(now) == reading }

  Dial { clock, hand: :running(now.on(clock) - reading) }
}

pub fn Dial.is_paused(self) -> Bool { @hand is :paused(_) }

pub fn Dial.reading(self, now: Now) -> Duration {
  match @hand {
    :running(zero) => now.on(@clock) - zero
    :paused(reading) => reading
  }
}

pub fn Dial.pause(edit self, now: Now) {
  claim @is_paused() and @clock == old @clock
  claim every later: Now { @reading(later) == (old self).reading(now) }

  @hand = :paused(@reading(now))
}

pub fn Dial.resume(edit self, now: Now) {
  claim not @is_paused() and @clock == old @clock
  claim if now.is_in_range() and is_in_range((old self).reading(now)) {
    @reading(now) == (old self).reading(now)
  }

  if @hand is :paused(reading) { self = Dial.start(@clock, reading, now) }
}

pub fn Dial.set_back(edit self, by: Duration) {
  claim @is_paused() == (old self).is_paused() and @clock == old @clock

  @hand = match @hand {
    :running(zero) => :running(zero + by)
    :paused(reading) => :paused(reading - by)
  }
}

// A running dial gains just what its own clock gains, whatever the other clock does.
pub proof fn follows_its_own_clock(dial: Dial, before: Now, after: Now) {
  require not dial.is_paused()

  spec gained = dial.reading(after) - dial.reading(before)
  claim if dial.clock is :steady { gained == after.steady - before.steady }
  claim if dial.clock is :wall { gained == after.wall - before.wall }
}
