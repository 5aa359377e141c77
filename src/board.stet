// All of a user's timers. This is the daemon's whole state, and it uses no ports.
import bytes { Bytes }
import ./dial { Now }
import ./recent { RecentRings }
import ./timer { Change, Hook, Kind, Name, Refusal, Ring, Ticket, Timer }

pub type Order =
  | start(Name, Kind, Hook?)
  | change(Name, Change)
  | rename(from: Name, to: Name)
  | cancel(Name)
  | list(Name?)
  | clear
  | acknowledge(missed: List<Ring>)

// A finished timer stays on the board, so that it can be snoozed.
pub type Board {
  timers: Map<Name, Timer> = Map(),
  // A daemon replaces this with `timer.first_serial` as it loads. It's saved for older builds,
  // which count on from it, and would otherwise begin again at 0 and repeat an id.
  next_serial: Size = 0,
  // The rings that were due while the daemon was down. Each stays until a command has shown it.
  pub readonly missed: List<Ring> = [],
  // The rings whose hooks haven't been started yet.
  pub readonly owed: List<Owed> = [],
  recent: RecentRings = RecentRings.new(),
}

pub data Owed { ring: Ring, is_missed: Bool }

pub Board is Bytes { next_serial as "timers_started" }

pub fn Board.new() -> Board { Board {} }

pub fn Board.number_timers_from(edit self, serial: Size) { @next_serial = serial }

// Returns the timers that the order concerned, as it left them.
pub fn Board.apply(edit self, order: Order, now: Now) -> List<Timer> {
  claim if fails { self == old self }
  claim every ring in old @missed {
    @missed.has(ring) or (order is :acknowledge(shown) and shown.has(ring))
  }

  // An order leaves every other timer alone, but for finished ones that it replaces or clears. So
  // neither a start nor a rename ever takes the name of a timer that hasn't finished.
  claim every name: Name {
    is_free = if (old @timers).get(name) is some(timer) { timer.is_finished() }
    @timers.get(name) == (old @timers).get(name)
      or order.acts_on(name)
      or (is_free and order.takes(name))
      or (is_free and order is :clear and not @timers.has(name))
  }

  // Whatever the two names are, a rename loses no unfinished timer, and none of its time.
  claim if order is :rename(_, _) {
    every _, before in old @timers {
      before.is_finished()
        or any _, timer in @timers { timer.id() == before.id() and timer.state == before.state }
    }
  }

  // An order is refused only for a reason, and otherwise does to its timer just what it says.
  claim match order {
    :start(name, kind, hook) => {
      is_free = if (old @timers).get(name) is some(timer) { timer.is_finished() }
      succeeds == (is_free and kind.can_start(now))
        and if succeeds {
          @timers.get(name) is some(timer) and timer.is_started_as(name, kind, hook, now)
        }
    }
    :change(name, change) => if (old @timers).get(name) is some(before) {
      succeeds == before.allows(change, now)
        and if succeeds {
          @timers.get(name) is some(timer) and timer.is_changed_from(before, change, now)
        }
    } else {
      fails
    }
    :rename(from, to) => if (old @timers).get(from) is some(before) {
      is_free = if (old @timers).get(to) is some(other) { other.is_finished() }
      succeeds == (is_free or from == to)
        and if from == to {
          self == old self
        } else if succeeds {
          not @timers.has(from)
            and @timers.get(to) is some(timer)
            and timer.is_renamed_from(before, to)
        }
    } else {
      fails
    }
    :cancel(name) => succeeds == (old @timers).has(name) and not @timers.has(name)
    :list(name) => self == old self and succeeds == if name is some(one) { @timers.has(one) }
    :clear => succeeds and every _, timer in @timers { not timer.is_finished() }
    :acknowledge(shown) => succeeds and every ring in shown { not @missed.has(ring) }
  }

  // No order stops a hook that's due from being run, not even a cancel.
  claim @owed == old @owed

  // Nor does one take a ring from a waiter that hasn't had it yet.
  claim @recent == old @recent

  match order {
    :start(name, kind, hook) => {
      if @is_in_use(name) { fail Refusal.name_in_use }
      @timers[name] = Timer.start(name, @next_serial, kind, hook, now)
      @next_serial += 1
      [@timers[name]]
    }
    :change(name, change) => {
      edit timer = @timers.get(name) else fail Refusal.no_such_timer
      timer.change(change, now)
      [timer]
    }
    :rename(from, to) => {
      var timer = @timers.get(from) else fail Refusal.no_such_timer
      if from == to { return [timer] }
      if @is_in_use(to) { fail Refusal.name_in_use }

      timer.rename(to)
      @timers.swap_remove(from)
      @timers[to] = timer
      [timer]
    }
    :cancel(name) => [@timers.swap_remove(name) else fail Refusal.no_such_timer]
    :list(some(name)) => [@timers.get(name) else fail Refusal.no_such_timer]
    :list(none) => @timers.values()
    :clear => {
      finished = @timers.values().filter(timer => timer.is_finished())
      @timers.retain((_, timer) => not timer.is_finished())
      finished
    }
    :acknowledge(shown) => {
      @missed.retain(ring => not shown.has(ring))
      []
    }
  }
}

fn Board.is_in_use(self, name: Name) -> Bool {
  @timers.get(name) is some(timer) and not timer.is_finished()
}

// Whether the order is for the timer that has this name.
spec fn Order.acts_on(self, name: Name) -> Bool {
  self is :change(named, _) | :rename(named, _) | :cancel(named) and named == name
}

// Whether the order would give this name to a timer.
spec fn Order.takes(self, name: Name) -> Bool {
  self is :start(taken, _, _) | :rename(_, taken) and taken == name
}

// Ends every step whose time is up, and returns the rings in the order that they were due.
pub fn Board.advance(edit self, now: Now, is_after_downtime: Bool = false) -> List<Ring> {
  claim @missed == if is_after_downtime { old @missed + result } else { old @missed }
  claim every ring in result {
    if ring.timer.hook is not none {
      any owed in @owed { owed.ring == ring and owed.is_missed == is_after_downtime }
    }
  }

  claim every name, timer in old @timers {
    if timer.is_due(now) {
      any ring in result { ring.follows(timer, now) and @timers.get(name) == ring.timer }
    } else {
      @timers.get(name) == timer
    }
  }

  // Nothing else rings, and no timer comes from nowhere.
  claim every ring in result {
    any _, timer in old @timers { ring.follows(timer, now) }
  }

  claim every name: Name { @timers.has(name) == (old @timers).has(name) }
  claim if result.is_empty() { identical(self, old self) }
  claim every owed in old @owed { @owed.has(owed) }

  var rings = List<Ring>()
  for _, edit timer in @timers {
    invariant every name, before in old @timers {
      if not _rest.has(name) and before.is_due(now) {
        any ring in rings {
          ring.follows(before, now) and @timers.get(name) == ring.timer
        }
      }
    }

    invariant every ring in rings {
      any _, before in old @timers { ring.follows(before, now) }
    }

    if timer.advance(now) is some(ring) { rings.push(ring) }
  }

  rings.sort_by(ring => ring.ending.at)
  if not rings.is_empty() { @recent.add(rings, now) }
  if is_after_downtime { @missed.extend(rings) }
  @owed.append(rings
    .filter(ring => ring.timer.hook is not none)
    .map(ring => Owed { ring, is_missed: is_after_downtime }))
  rings
}

// Passes each owed hook to `settle`, and keeps those for which it returns false. Returns whether
// any was settled.
pub fn Board.settle_owed(edit self, settle: fn(Owed) -> Bool) -> Bool {
  claim identical(self, Board { ..old self, owed: @owed })
  claim result or @owed == old @owed

  before = @owed.size
  for done, owed in replace(edit @owed, []) {
    invariant @owed.size < done or @owed == (old @owed)[..done]

    if not settle(owed) { @owed.push(owed) }
  }

  @owed.size < before
}

pub fn Board.ticket(self, name: Name, is_for_whole_chain: Bool) -> Ticket {
  claim if succeeds {
    @timers.get(name) is some(timer) and timer.ticket(is_for_whole_chain) returns result
  }

  timer = @timers.get(name) else fail Refusal.no_such_timer
  timer.ticket(is_for_whole_chain)
}

// Returns none while the ticket's holder has to go on waiting.
pub fn Board.ring_for(self, ticket: Ticket) -> Ring? {
  claim if @timer_for(ticket) is some(timer) {
    succeeds and result == (timer.ring_for(ticket) else @recent.ring_for(ticket))
  } else if @recent.ring_for(ticket) is some(ring) {
    succeeds and result == ring
  } else {
    fails
  }

  // The timer is asked first, since a ring that was kept has the name that the timer had then.
  timer = @timer_for(ticket) else return @recent.ring_for(ticket) else fail Refusal.canceled
  timer.ring_for(ticket) else @recent.ring_for(ticket)
}

fn Board.timer_for(self, ticket: Ticket) -> read Timer? {
  // It's found whatever it's called now, and no other timer is taken for it.
  claim if result is some(found) {
    found.id() == ticket.timer_id and any _, timer in @timers { timer == found }
  } else {
    every _, timer in @timers { timer.id() != ticket.timer_id }
  }

  // Only a timer that has been renamed needs a search.
  if @timers.get(ticket.timer_id.first_name) is some(timer) and timer.id() == ticket.timer_id {
    return timer
  }

  for _, timer in @timers {
    if timer.id() == ticket.timer_id { return timer }
  }

  none
}

pub fn Board.next_due_in(self, now: Now) -> Duration? {
  // Sleeping this long passes no timer's end.
  claim every _, timer in @timers {
    if timer.due_in(now) is some(left) { result is some(soonest) and soonest <= left }
  }

  @timers.filter_map((_, timer) => timer.due_in(now)).min()
}

pub fn Board.has_anything_to_time(self) -> Bool {
  claim result == any _, timer in @timers { not timer.is_finished() }

  @timers.any((_, timer) => not timer.is_finished())
}

pub fn Board.is_counting(self) -> Bool { @timers.any((_, timer) => timer.is_counting()) }
