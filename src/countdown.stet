// A timer that ends: a countdown, a chain of them, or an appointment. An appointment is a countdown
// whose dial is on the wall clock.
import bytes { Bytes }
import ./dial { Dial, Now, is_in_range, max_length }
import ./plan { Hold, Length, Plan, Position }

// The dial reads the time since `base_round` began, less any pauses and snoozes. There's one dial
// for the whole chain, so whatever holds up one step holds up the rest.
pub type Countdown {
  pub readonly plan: Plan,
  pub readonly dial: Dial,
  pub readonly hold: Hold? = none,
  // The step in progress, or the one that has just ended if the chain is finished or held.
  pub readonly position: Position = Position {},
  pub readonly is_finished: Bool = false,
  pub readonly is_held: Bool = false,
  // `next` moves this up, or the time that it skips could add up to more than a dial can read.
  base_round: Size = 0,
} where position.step < plan.step_count()
  claim if @plan.rounds is :times(count) { @position.round < count }
  claim if @is_held {
    not @is_finished and not @dial.is_paused() and @plan.last() != @position
  }

pub Countdown is Bytes

// One or more steps have ended. The position and the time are those of the latest.
pub data Ending { count: Int, position: Position, at: Moment }

pub fn Countdown.start(take plan: Plan, now: Now, take hold: Hold? = none) -> Countdown {
  claim result.dial.clock is :steady and result.is_running()
  claim if now.is_in_range() { result.left(now) == result.plan.end_of(Position {}) }

  Countdown { plan, hold, dial: Dial.start(:steady, 0s, now) }
}

// Returns none if `due` has passed, or is too far off.
pub fn Countdown.appointment(due: Moment, now: Now) -> Countdown? {
  claim (result is not none) == (0s < due - now.wall <= max_length)
  claim if result is some(appointment) and now.is_in_range() {
    appointment.is_running() and every later: Now { appointment.left(later) == due - later.wall }
  }

  Countdown { plan: Plan.once(try Length.of(due - now.wall)), dial: Dial.start(:wall, 0s, now) }
}

pub fn Countdown.is_running(self) -> Bool {
  not @is_finished and not @is_held and not @dial.is_paused()
}

// The step that's waiting to begin, if the chain is held.
pub fn Countdown.coming(self) -> Position? {
  if @is_held { @plan.following(@position) } else { none }
}

// What the dial reads when this step ends.
fn Countdown.end_of(self, position: Position) -> Duration { @plan.end_of(position, @base_round) }

// The time until the current step ends.
pub fn Countdown.left(self, now: Now) -> Duration { @end_of(@position) - @dial.reading(now) }

// Whether the numbers are small enough for arithmetic on times to be exact.
pub spec fn Countdown.is_in_range(self, now: Now) -> Bool {
  now.is_in_range() and is_in_range(@dial.reading(now)) and is_in_range(@end_of(@position))
}

// Moves past every step whose time is up, as far as the first hold.
pub fn Countdown.advance(edit self, now: Now) -> Ending? {
  claim (result is not none) == ((old self).is_running() and (old self).left(now) <= 0s)
  claim if result is none { self == old self }
  claim if result is some(ending) { @is_caught_up_from(old self, ending, now) }

  if not @is_running() or @left(now) > 0s { return none }

  elapsed = @dial.reading(now)
  first = @position
  next = @plan.position_at(elapsed, @base_round)
  latest = if @plan.first_hold(first, @hold) is some(held) and held.is_before(next) {
    @is_held = true
    @position = held
    held
  } else if @plan.last() is some(last) and next.round > last.round {
    @is_finished = true
    @position = last
    last
  } else {
    @position = next
    @plan.previous(next)
  }

  Ending {
    count: @plan.steps_between(first, latest) + 1,
    position: latest,
    at: now.wall - (elapsed - @end_of(latest)),
  }
}

pub spec fn Countdown.is_caught_up_from(self, before: Countdown, ending: Ending, now: Now) -> Bool {
  // Looking late doesn't move any later step.
  @dial == before.dial
    and @base_round == before.base_round
    and @plan == before.plan
    and @hold == before.hold
    and ending.position.step < @plan.step_count()
    and @has_passed_no_hold(before)
    and if before.is_in_range(now) {
      overdue = @dial.reading(now) - @end_of(ending.position)

      // No step is passed before its time, and nothing overdue is left behind.
      overdue >= 0s
        and ending.at == now.wall - overdue
        and @is_held == @plan.holds_after(ending.position, @hold)
        and ending.count >= 1
        and ending.count == @plan.number_of(ending.position) - @plan.number_of(before.position) + 1
        and if @is_finished {
          @plan.last() == ending.position and @position == ending.position
        } else if @is_held {
          @position == ending.position
        } else {
          @left(now) > 0s and @plan.start_of(@position, @base_round) == @end_of(ending.position)
        }
    }
}

// No step has begun that comes after a hold which `before` hadn't passed.
pub spec fn Countdown.has_passed_no_hold(self, before: Countdown) -> Bool {
  every step: Position {
    if before.plan.holds_after(step, before.hold) and not step.is_before(before.position) {
      not step.is_before(@position)
    }
  }
}

pub fn Countdown.pause(edit self, now: Now) {
  require not @is_held
  claim not @is_running() and @is_at_same_step(old self)
  claim every later: Now { @left(later) == (old self).left(now) }

  @dial.pause(now)
}

pub fn Countdown.resume(edit self, now: Now) {
  require not @is_held
  claim @is_running() == not @is_finished and @is_at_same_step(old self)
  claim if (old self).is_in_range(now) { @left(now) == (old self).left(now) }

  @dial.resume(now)
}

pub spec fn Countdown.is_at_same_step(self, other: Countdown) -> Bool {
  @plan == other.plan
    and @hold == other.hold
    and @position == other.position
    and @is_finished == other.is_finished
    and @is_held == other.is_held
    and @base_round == other.base_round
    and @dial.clock == other.dial.clock
}

// Puts off the end of the current step. If the chain is finished or held, the step that has just
// ended ends again after `length`. Returns false if that would leave more than the longest time
// that a timer can have.
pub fn Countdown.snooze(edit self, length: Length, now: Now) -> Bool {
  claim result == (old @is_finished or old @is_held or (old self).left(now) + length <= max_length)
  claim if not result { self == old self }
  claim if result { @is_snoozed_from(old self, length, now) }

  if @is_finished or @is_held {
    // "Five more minutes" is a countdown, even after an appointment.
    @run_step(@position, length, now)
    return true
  }

  if @left(now) + length > max_length { return false }
  @dial.set_back(length)
  true
}

pub spec fn Countdown.is_snoozed_from(self, before: Countdown, length: Length, now: Now) -> Bool {
  if before.is_finished or before.is_held {
    @is_running()
      and @dial.clock is :steady
      and @plan == before.plan
      and @hold == before.hold
      and @position == before.position
      and if now.is_in_range() { @left(now) == length }
  } else {
    @is_running() == before.is_running()
      and @is_at_same_step(before)
      and if before.is_in_range(now) { @left(now) == before.left(now) + length }
  }
}

pub fn Countdown.has_next(self) -> Bool { @plan.last() != @position }

// Begins the following step, and drops any that's running.
pub fn Countdown.next(edit self, now: Now) {
  require @has_next() and (@is_running() or @is_held)
  claim @is_moved_on_from(old self, now)

  coming = @plan.following(@position) else panic("it has a next step")
  @run_step(coming, @plan.length_of(coming.step), now)
}

pub spec fn Countdown.is_moved_on_from(self, before: Countdown, now: Now) -> Bool {
  @is_running()
    and @dial.clock is :steady
    and @plan == before.plan
    and @hold == before.hold
    and @plan.number_of(@position) == @plan.number_of(before.position) + 1
    and if now.is_in_range() {
      @is_in_range(now) and @left(now) == @plan.length_of(@position.step)
    }
}

// Has this step end after `length`, and the later ones follow from it.
fn Countdown.run_step(edit self, position: Position, length: Duration, now: Now) {
  proved require @plan.has(position)

  @is_finished = false
  @is_held = false
  @position = position
  @base_round = position.round
  @dial = Dial.start(:steady, @end_of(position) - length, now)
}

// Whatever the wall clock reads, a countdown has the same time left.
pub proof fn ignores_the_wall_clock(countdown: Countdown, now: Now, wall: Moment) {
  require countdown.dial.clock is :steady

  claim countdown.left(Now { ..now, wall }) == countdown.left(now)
}
