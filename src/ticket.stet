// How a waiter knows its timer.
//
// A waiter gives a name only once. The daemon answers with a Ticket that holds the timer's id, and
// if that daemon dies, the waiter shows the ticket to the next. The board looks for that id among
// its timers and then its recent rings. If neither has it, the timer was canceled.
part of timer

// An id never changes, and no other timer has it, though another may take the name. The serial
// isn't enough by itself, since older builds count from 0 in each new state file.
pub data TimerId { first_name: Name, serial: Size }

pub fn Timer.id(self) -> TimerId {
  TimerId { first_name: @first_name else @name, serial: @serial }
}

// Each daemon numbers its timers from here. It can't go on from the saved count, since if the file
// was lost or an older one put back, a new timer could get the id that a waiter holds for another.
pub fn first_serial() -> Size { Random.below(Size.largest() / 2) }

// What a waiter is waiting for. It means the same to every daemon, and after any rename.
pub data Ticket { timer_id: TimerId, endings_seen: Size, is_for_whole_chain: Bool }

// A timer that's already finished gives a ticket for its last ending, so the wait is over at once.
pub fn Timer.ticket(self, is_for_whole_chain: Bool) -> Ticket {
  claim succeeds
    == (@state is :countdown(it_ends) and not (is_for_whole_chain and it_ends.plan.last() is none))
  claim if succeeds {
    result.timer_id == @id()
      and result.is_for_whole_chain == is_for_whole_chain
      and (@is_finished() or result.endings_seen == @ending_count)
  }

  :countdown(countdown) = @state else fail Refusal.never_ends
  if is_for_whole_chain and countdown.plan.rounds is :endless { fail Refusal.never_ends }

  endings_seen = if countdown.is_finished { 0 } else { @ending_count }
  Ticket { timer_id: @id(), endings_seen, is_for_whole_chain }
}

pub fn Timer.ring_for(self, ticket: Ticket) -> Ring? {
  // A waiter never wakes before a step has ended. Only a ring changes that count.
  claim if @ending_count == ticket.endings_seen { result is none }
  claim if ticket.is_for_whole_chain and not @is_finished() { result is none }

  if @ending_count <= ticket.endings_seen { return none }
  if ticket.is_for_whole_chain and not @is_finished() { return none }
  Ring { timer: self, ending: try @last_ending }
}

// The next ring answers a waiter, unless it's waiting for a chain that has further to go.
pub proof fn answers_its_waiter(ring: Ring, before: Timer, ticket: Ticket, now: Now) {
  require ring.follows(before, now), before.is_in_range(now)
  require ticket.endings_seen <= before.ending_count

  claim if ring.timer.is_finished() or not ticket.is_for_whole_chain {
    ring.timer.ring_for(ticket) == ring
  }
}

// Every build saves an id as a pair, and sends a ticket as one flat record.
pub TimerId is StandIn {
  fn stand_in(self) -> (Name, Size) { (@first_name, @serial) }

  fn from_stand_in(take pair: (Name, Size)) -> TimerId? {
    TimerId { first_name: pair.0, serial: pair.1 }
  }
}

pub data FlatTicket { name: Name, serial: Size, endings_seen: Size, is_for_whole_chain: Bool }

pub Ticket is StandIn {
  fn stand_in(self) -> FlatTicket {
    Ticket { timer_id, endings_seen, is_for_whole_chain } = self
    FlatTicket {
      name: timer_id.first_name,
      serial: timer_id.serial,
      endings_seen,
      is_for_whole_chain,
    }
  }

  fn from_stand_in(take flat: FlatTicket) -> Ticket? {
    FlatTicket { name, serial, endings_seen, is_for_whole_chain } = take flat
    Ticket { timer_id: TimerId { first_name: name, serial }, endings_seen, is_for_whole_chain }
  }
}

claim every ticket: Ticket { Ticket.from_stand_in(ticket.stand_in()) == ticket }
