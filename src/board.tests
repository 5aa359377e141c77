import ./instants { after }
import ./plan { Plan, Step }

// Tea ends after 3 minutes and eggs after 7.
fn breakfast() -> Board {
  var board = Board.new()
  _ = board.apply(:start("eggs", :countdown(Plan.once(7m)), none), after(0s))
  _ = board.apply(:start("tea", :countdown(Plan.once(3m)), none), after(0s))
  board
}

fn names(timers: [Timer]) -> Text { timers.map(timer => Text(timer.name)).sorted().join(" ") }

test "timers ring once, in the order that they were due" {
  var board = breakfast()
  expect board.next_due_in(after(1m)) == 2m
  expect board.advance(after(1h)).map(ring => ring.timer.name) == ["tea", "eggs"]
  expect board.advance(after(2h)).is_empty() and not board.has_anything_to_time()
}

test "a name is free again once its timer has ended" {
  var board = breakfast()
  expect board.apply(:start("tea", :stopwatch, none), after(1m)) fails Refusal.name_in_use
  _ = board.advance(after(3m))
  expect board.apply(:start("tea", :stopwatch, none), after(3m)) succeeds
}

test "a paused timer or a stopwatch is never due, but remains to be timed" {
  var board = breakfast()
  _ = board.apply(:cancel("eggs"), after(0s))
  _ = board.apply(:change("tea", :pause), after(0s))
  if each(false, true) {
    _ = board.apply(:cancel("tea"), after(0s))
    _ = board.apply(:start("run", :stopwatch, none), after(0s))
  }

  expect board.next_due_in(after(1h)) is none and board.has_anything_to_time()
}

test "a held chain is never due, and needs no saves, but remains to be timed" {
  var board = Board.new()
  plan = Plan.of([Step { label: "", length: 1m }], :endless) else panic("a minute is short")
  _ = board.apply(:start("a", :holding(plan, :every_step), none), after(0s))
  _ = board.advance(after(1h))
  expect board.next_due_in(after(2h)) is none and not board.is_counting()
  expect board.has_anything_to_time()
}

test "clear forgets only the timers that have ended" {
  var board = breakfast()
  _ = board.advance(after(5m))
  expect names(board.apply(:clear, after(5m))) == "tea"
  expect names(board.apply(:list(none), after(5m))) == "eggs"
}

test "orders that make no sense are refused" {
  var board = breakfast()
  now = after(5m)
  _ = board.advance(now)
  _ = board.apply(:start("run", :stopwatch, none), now)

  expect board.apply(
    each(:cancel("x"), :list("x"), :change("x", :pause)),
    now,
  ) fails Refusal.no_such_timer
  expect board.apply(:change("tea", each(:pause, :resume)), now) fails Refusal.has_ended
  expect board.apply(:change("run", :snooze(1m)), now) fails Refusal.never_ends
  expect board.apply(:change("eggs", :snooze(24h * 365_000)), now) fails Refusal.too_far_off
  expect board.apply(:start("x", :appointment(now.wall), none), now) fails Refusal.in_the_past
  expect board.apply(
    :start("x", :appointment(now.wall + 24h * 400_000), none),
    now,
  ) fails Refusal.too_far_off
}

test "a ticket is for one timer, and not for the next of its name" {
  var board = breakfast()
  ticket = board.ticket("tea", false)
  expect board.ring_for(ticket) is none

  _ = board.apply(:cancel("tea"), after(1m))
  _ = board.apply(:start("tea", :countdown(Plan.once(1s)), none), after(1m))
  _ = board.advance(after(2m))
  expect board.ring_for(ticket) fails Refusal.canceled
}

// A waiter can meet another board if the state file is lost, and an older daemon's serials then
// begin again.
test "a ticket isn't for another board's timer that has the same serial" {
  var board = Board.new()
  _ = board.apply(:start("toast", :countdown(Plan.once(1m)), none), after(0s))
  expect board.ring_for(breakfast().ticket("eggs", false)) fails Refusal.canceled
}

test "a forgotten timer's ring is kept for 10 minutes from when it was found" {
  var board = breakfast()
  ticket = board.ticket("tea", false)
  _ = board.advance(after(1h))
  _ = board.apply(:start("tea", :countdown(Plan.once(1m)), none), after(1h))

  later = each(10m, 10m + 1s)
  expect board.advance(after(1h + later, skew: each(0s, -2h, 2h))).size == 1
  expect (board.ring_for(ticket) catch _ { none })?.ending.at
    == if later == 10m { after(3m).wall } else { none }
}

test "a hook that can't be started stays owed, and holds up no other" {
  var board = Board.new()
  bell = Hook { line: "bell", folder: "/", variables: [] }
  for name in ["a", "b", "c"] {
    _ = board.apply(:start(name, :countdown(Plan.once(1m)), bell), after(0s))
  }

  _ = board.advance(after(1m))
  expect not board.settle_owed(_ => false) and board.owed.size == 3
  expect board.settle_owed(owed => owed.ring.timer.name != "b")
  expect board.owed.map(owed => owed.ring.timer.name) == ["b"]
}
