// One named timer of any kind, and what can be done to it.
part ticket

import bytes { Bytes }
import ./countdown { Countdown, Ending }
import ./dial { Dial, Now, is_in_range, max_length }
import ./plan { Hold, Length, Plan, Position }

pub type Name = Text where is_name(it), "can't be blank, or have control characters"

pub fn is_name(text: Str) -> Bool {
  not text.is_blank() and not text.chars.any(c => c.is_unsafe_to_print())
}

// What to start. A chain that holds is a case of its own, so that a daemon from before holds can't
// read the order, and can still read one for any other chain.
pub type Kind = countdown(Plan) | holding(Plan, Hold) | appointment(Moment) | stopwatch

// What the shell runs at each ending, with the folder, variables and umask of its terminal.
pub data Hook {
  line: Text,
  folder: Text,
  variables: List<(Text, Text)>,
  umask: Int = 0o077,  // A hook that was saved without one keeps its files private.
}

pub type Change = pause | resume | snooze(Length) | next

pub table Refusal | reason: Str {
  no_such_timer   | "there's no such timer"
  name_in_use     | "that name is in use, so cancel it first"
  has_ended       | "it has already ended"
  never_ends      | "it never ends"
  no_next_step    | "it has no following step"
  paused          | "it's paused, so resume it first"
  canceled        | "it was canceled"
  in_the_past     | "that time has passed"
  too_far_off     | "that's more than 1,000 years away"
}

pub type State = countdown(Countdown) | stopwatch(Dial)

pub type Timer {
  pub readonly name: Name,
  pub readonly state: State,
  pub readonly hook: Hook?,
  // These two make its `id`. It has no `first_name` until it's renamed.
  pub readonly first_name: Name? = none,
  pub readonly serial: Size,
  // How many steps have ended in all, and the latest of them.
  pub readonly ending_count: Size = 0,
  pub readonly last_ending: Ending? = none,
}

pub Timer is Bytes

pub fn Timer.start(name: Name, serial: Size, kind: Kind, hook: Hook?, now: Now) -> Timer {
  claim if kind is not :appointment(_) { succeeds and result.dial().clock is :steady }
  claim succeeds == kind.can_start(now)
  claim if succeeds {
    result.is_started_as(name, kind, hook, now) and result.serial == serial
  }

  state: State = match kind {
    :countdown(plan) => :countdown(Countdown.start(plan, now))
    :holding(plan, hold) => :countdown(Countdown.start(plan, now, hold))
    :appointment(due) if due <= now.wall => fail Refusal.in_the_past
    :appointment(due) => :countdown(Countdown.appointment(due, now) else fail Refusal.too_far_off)
    :stopwatch => :stopwatch(Dial.start(:steady, 0s, now))
  }

  Timer { name, state, hook, serial }
}

pub spec fn Kind.can_start(self, now: Now) -> Bool {
  if self is :appointment(due) { 0s < due - now.wall <= max_length }
}

// Whether this is the timer that was asked for, and is running from its very beginning.
pub spec fn Timer.is_started_as(self, name: Name, kind: Kind, hook: Hook?, now: Now) -> Bool {
  @name == name
    and @hook == hook
    and @ending_count == 0
    and not @is_finished()
    and not @is_paused()
    and not @is_held()
    and (if now.is_in_range() { @dial().reading(now) == 0s })
    and match kind {
      :countdown(plan) | :holding(plan, _) => @state is :countdown(countdown)
        and countdown.dial.clock is :steady
        and countdown.plan == plan
        and (if kind is :holding(_, hold) {
          countdown.hold == hold
        } else {
          countdown.hold is none
        })
        and countdown.position == Position {}
      :appointment(due) => @state is :countdown(countdown)
        and countdown.plan.last() == countdown.position
        and if now.is_in_range() {
          every later: Now { countdown.left(later) == due - later.wall }
        }
      :stopwatch => @state is :stopwatch(dial) and dial.clock is :steady
    }
}

pub fn Timer.is_finished(self) -> Bool { @state is :countdown(countdown) and countdown.is_finished }

pub fn Timer.is_held(self) -> Bool { @state is :countdown(countdown) and countdown.is_held }

fn Timer.dial(self) -> Dial {
  match @state {
    :countdown(countdown) => countdown.dial
    :stopwatch(dial) => dial
  }
}

pub fn Timer.is_paused(self) -> Bool { @dial().is_paused() }

// Whether it's running on the steady clock.
pub fn Timer.is_counting(self) -> Bool {
  @dial().clock is :steady and not @is_paused() and not @is_finished() and not @is_held()
}

// The time until it next ends, if it will.
pub fn Timer.due_in(self, now: Now) -> Duration? {
  claim (result is some(left) and left <= 0s) == @is_due(now)

  if @state is :countdown(countdown) and countdown.is_running() {
    countdown.left(now)
  } else {
    none
  }
}

pub spec fn Timer.is_due(self, now: Now) -> Bool {
  @state is :countdown(countdown)
    and not countdown.is_finished
    and not countdown.is_held
    and not countdown.dial.is_paused()
    and countdown.left(now) <= 0s
}

pub fn Timer.change(edit self, change: Change, now: Now) {
  claim succeeds == (old self).allows(change, now)
  claim if succeeds { @is_changed_from(old self, change, now) }
  claim if fails { self == old self }
  claim if (old self).dial().clock is :steady { @dial().clock is :steady }

  // Nothing but a resume undoes a pause. The claims above imply this, but it uses neither `allows`
  // nor `is_changed_from`, and so is a check on them.
  claim if (old self).is_paused() and not (old self).is_finished() and change is not :resume {
    @is_paused()
  }

  // Only `next` takes a chain to another step, and nothing changes where it holds.
  claim if (old self).state is :countdown(was) {
    @state is :countdown(countdown)
      and countdown.hold == was.hold
      and (change is :next or countdown.position == was.position)
  }

  if @is_finished() and change is not :snooze(_) { fail Refusal.has_ended }
  if @is_held() and change is :pause | :resume { return }
  match edit @state {
    :countdown(countdown) => match change {
      :pause => countdown.pause(now)
      :resume => countdown.resume(now)
      :snooze(length) => if not countdown.snooze(length, now) { fail Refusal.too_far_off }
      :next if not countdown.has_next() => fail Refusal.no_next_step
      :next if countdown.dial.is_paused() => fail Refusal.paused
      :next => countdown.next(now)
    }
    :stopwatch(dial) => match change {
      :pause => dial.pause(now)
      :resume => dial.resume(now)
      :snooze(_) => fail Refusal.never_ends
      :next => fail Refusal.no_next_step
    }
  }
}

pub spec fn Timer.allows(self, change: Change, now: Now) -> Bool {
  match change {
    :pause | :resume => not @is_finished()
    :snooze(length) => @state is :countdown(countdown)
      and (countdown.is_finished or countdown.is_held or countdown.left(now) + length <= max_length)
    :next => @state is :countdown(countdown)
      and (countdown.is_held
        or (countdown.is_running() and countdown.plan.last() != countdown.position))
  }
}

// Whether this is what `change` should make of `before`.
pub spec fn Timer.is_changed_from(self, before: Timer, change: Change, now: Now) -> Bool {
  @is_same_timer(before)
    and @ending_count == before.ending_count
    and @last_ending == before.last_ending
    and match change {
      :pause | :resume if before.is_held() => self == before
      :pause => @is_paused()
        and @is_at_same_step(before)
        and every later: Now { @dial().reading(later) == before.dial().reading(now) }
      :resume => not @is_paused()
        and @is_at_same_step(before)
        and (before.is_paused() or self == before)
        and if before.is_in_range(now) { @dial().reading(now) == before.dial().reading(now) }
      :snooze(length) => @state is :countdown(countdown)
        and before.state is :countdown(was)
        and countdown.is_snoozed_from(was, length, now)
      :next => @state is :countdown(countdown)
        and before.state is :countdown(was)
        and countdown.is_moved_on_from(was, now)
        and if now.is_in_range() { not @is_due(now) }
    }
}

spec fn Timer.is_same_timer(self, other: Timer) -> Bool {
  @name == other.name and @id() == other.id() and @hook == other.hook
}

spec fn Timer.is_at_same_step(self, other: Timer) -> Bool {
  match @state {
    :countdown(countdown) => other.state is :countdown(theirs) and countdown.is_at_same_step(theirs)
    :stopwatch(dial) => other.state is :stopwatch(theirs) and dial.clock == theirs.clock
  }
}

pub fn Timer.rename(edit self, name: Name) {
  claim @is_renamed_from(old self, name)

  @first_name = @first_name else @name
  @name = name
}

// Whether this is `before` under another name, with its time, its step and all else as they were.
pub spec fn Timer.is_renamed_from(self, before: Timer, name: Name) -> Bool {
  self == Timer { ..before, name, first_name: @first_name } and @id() == before.id()
}

// Whether the numbers are small enough for arithmetic on times to be exact.
pub spec fn Timer.is_in_range(self, now: Now) -> Bool {
  match @state {
    :countdown(countdown) => countdown.is_in_range(now)
    :stopwatch(dial) => now.is_in_range() and is_in_range(dial.reading(now))
  }
}

// A timer has reached the end of one or more steps.
pub data Ring { timer: Timer, ending: Ending }

pub fn Timer.advance(edit self, now: Now) -> Ring? {
  claim (result is not none) == (old self).is_due(now)
  claim if result is some(ring) {
    ring.timer == self and ring.follows(old self, now)
  } else {
    self == old self
  }

  // The first claim implies this, but it doesn't use `is_due`, and so is a check on that.
  claim if (old self).is_paused() or (old self).is_held() { result is none }

  :countdown(countdown) = edit @state else return none
  ending = try countdown.advance(now)
  @ending_count += ending.count
  @last_ending = ending
  Ring { timer: self, ending }
}

// Whether this is the ring that `before` gives when it's looked at now.
pub spec fn Ring.follows(self, before: Timer, now: Now) -> Bool {
  before.is_due(now)
    and @timer.is_same_timer(before)
    and @timer.ending_count == before.ending_count + @ending.count
    and @timer.last_ending == @ending
    and @timer.state is :countdown(countdown)
    and before.state is :countdown(was)
    and countdown.is_caught_up_from(was, @ending, now)
}
