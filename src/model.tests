// Compares the real commands and daemon with a plain model that's written from the spec and the
// notes, and shares no code with them.
//
// The model counts in ticks. A command takes a few milliseconds, so the real timers are always a
// little ahead of it, and never by a whole tick.
import time
import server/scenarios { HostProcess, main_host, move_clock, run_command, start_command, wait }
import ./machine { latest_daemon, on_machine, reboot, shell_runs }

with scenarios

const tick = 10s

type Name = tea | egg
type Ticks = Int where 1 <= it <= 3
type Shift = Int where -3 <= it <= 3
type Lengths = List<Ticks> where 1 <= it.size <= 2

// A step's label is its length, so several steps may share one.
type Holding = nowhere | everywhere | after(Ticks)
type Kind = chain(Lengths, rounds: Ticks?, Holding) | appointment(Shift) | stopwatch

type Action =
  | start(Name, Kind)
  | pause(Name)
  | resume(Name)
  | snooze(Name, Ticks)
  | next(Name)
  | rename(from: Name, to: Name)
  | cancel(Name)
  | clear
  | wait_for(Name, is_for_all: Bool)
  | pass(Ticks)
  | set_clock(Shift)
  | kill(down_for: Ticks, Shift)
  | reboot(off_for: Ticks)

type Actions = List<Action> where it.size <= 16

data Timer {
  // A stopwatch has no lengths, and what it has left goes down from 0.
  lengths: List<Int> = [],
  total_steps: Int? = none,
  holding: Holding = :nowhere,
  // If the chain is held, these are of the coming step.
  step: Int = 0,
  left: Int = 0,
  is_appointment: Bool = false,
  is_paused: Bool = false,
  is_held: Bool = false,
  has_ended: Bool = false,
}

fn Timer.length(self) -> Int { @lengths[@step % @lengths.size] }

// Returns how many steps ended.
fn Timer.pass(edit self, ticks: Int, shift: Int) -> Int {
  if @is_paused or @is_held or @has_ended { return 0 }
  @left -= ticks + if @is_appointment { shift } else { 0 }

  var ended = 0
  while @left <= 0 and not @has_ended and not @lengths.is_empty() {
    ended += 1
    if @total_steps == @step + 1 {
      @has_ended = true
    } else {
      @is_held = @holding is :everywhere or (@holding is :after(label) and label == @length())
      @step += 1
      @left = @length() + if @is_held { 0 } else { @left }
    }
  }

  ended
}

fn Timer.row(self) -> Text {
  if @has_ended { return "ended" }
  if @is_held { return "held {@left}" }
  "{if @is_paused { "paused" } else { "running" }} {@left}"
}

data Waiter { process: HostProcess, name: Name, is_for_all: Bool, exit_code: Int? }

data World {
  wall: Moment,
  timers: Map<Name, Timer> = Map(),
  waiters: List<Waiter> = [],
  // Each step that has ended, and whether that was during downtime.
  endings: List<(Text, Bool)> = [],
  unreported: List<Text> = [],
  // A timer's name, for each time that it has become held.
  holds: List<Text> = [],
}

fn World.pass(edit self, ticks: Int, shift: Int, is_down: Bool) {
  @wall += tick * (ticks + shift)
  if is_down { @waiters.clear() }  // They died with the daemon.

  for name in Name.all {
    edit timer = @timers.get(name) else continue
    ended = timer.pass(ticks, shift)
    if ended == 0 { continue }

    for _ in 0..ended { @endings.push((name.name, is_down)) }
    if timer.is_held { @holds.push(name.name) }
    if is_down { @unreported.push(name.name) }
    for edit waiter in @waiters {
      if waiter.name == name and (timer.has_ended or not waiter.is_for_all) {
        waiter.exit_code = waiter.exit_code else 0
      }
    }
  }
}

// Runs a command, and returns whether it was accepted.
fn command(arguments: Str, is_allowed: Bool) -> Bool {
  expect run_command(arguments).exit_code == if is_allowed { 0 } else { 1 }
  is_allowed
}

fn World.start(edit self, name: Name, kind: Kind) {
  is_free = @timers.get(name)?.has_ended else true
  match kind {
    :chain(lengths, rounds, holding) => {
      steps = lengths.map(length => "{length}={tick * length}").join(" ")
      repeat = if rounds is some(count) { "--rounds {count}" } else { "--forever" }
      hold = match holding {
        :nowhere => ""
        :everywhere => "--hold"
        :after(label) => "--hold-after {label}"
      }

      order = "start {name.name} {steps} {repeat} {hold} --run bell"
      if holding is :after(label) and not lengths.has(label) {
        expect run_command(order).exit_code == 2
        return @start(name, :chain(lengths, rounds, :after(lengths[lengths.size - 1])))
      }

      if not command(order, is_free) { return }
      @timers[name] = Timer {
        lengths: lengths.map(length => Int(length)),
        total_steps: rounds.map(count => count * lengths.size),
        holding,
        left: lengths[0],
      }
    }
    :appointment(ahead) => {
      due = time.format(@wall + tick * ahead)
      if not command("at {name.name} {due} --run bell", is_free and ahead > 0) { return }
      @timers[name] = Timer { lengths: [ahead], total_steps: 1, left: ahead, is_appointment: true }
    }
    :stopwatch => if command("stopwatch {name.name}", is_free) { @timers[name] = Timer {} }
  }
}

fn World.set_paused(edit self, word: Str, name: Name, is_paused: Bool) {
  if command("{word} {name.name}", @timers.get(name)?.has_ended == false)
      and not @timers[name].is_held {
    @timers[name].is_paused = is_paused
  }
}

fn World.snooze(edit self, name: Name, ticks: Int) {
  can_end = @timers.get(name) is some(found) and not found.lengths.is_empty()
  if not command("snooze {name.name} {tick * ticks}", can_end) { return }

  edit timer = @timers[name]
  if timer.has_ended {
    timer = Timer { ..timer, left: 0, is_appointment: false, has_ended: false }
  }

  if timer.is_held {
    timer = Timer { ..timer, step: timer.step - 1, left: 0, is_held: false }
  }

  timer.left += ticks
}

fn World.next(edit self, name: Name) {
  can_move = @timers.get(name) is some(found)
    and not found.is_paused
    and not found.lengths.is_empty()
    and (found.is_held or found.total_steps != found.step + 1)
  if not command("next {name.name}", can_move) { return }

  edit timer = @timers[name]
  if not timer.is_held { timer.step += 1 }
  timer.is_held = false
  timer.left = timer.length()
}

fn World.rename(edit self, from: Name, to: Name) {
  is_free = from == to or (@timers.get(to)?.has_ended else true)
  if not command("rename {from.name} {to.name}", @timers.has(from) and is_free) { return }

  timer = @timers.swap_remove(from) else panic("it was there")
  @timers[to] = timer
  for edit waiter in @waiters {
    if waiter.name == from { waiter.name = to }
  }
}

fn World.wait_for(edit self, name: Name, is_for_all: Bool) {
  exit_code: Int? = match @timers.get(name) {
    none => 1
    some(timer) if timer.lengths.is_empty() or (is_for_all and timer.total_steps is none) => 1
    some(timer) => if timer.has_ended { 0 } else { none }
  }

  process = start_command("wait {name.name}{if is_for_all { " --all" } else { "" }}")
  @waiters.push(Waiter { process, name, is_for_all, exit_code })
}

fn World.act(edit self, action: Action) {
  match action {
    :start(name, kind) => @start(name, kind)
    :pause(name) => @set_paused("pause", name, true)
    :resume(name) => @set_paused("resume", name, false)
    :snooze(name, ticks) => @snooze(name, ticks)
    :next(name) => @next(name)
    :rename(from, to) => @rename(from, to)
    :cancel(name) => if command("cancel {name.name}", @timers.has(name)) {
      @timers.swap_remove(name)
      for edit waiter in @waiters {
        if waiter.name == name { waiter.exit_code = waiter.exit_code else 1 }
      }
    }
    :clear => if command("clear", true) { @timers.retain((_, timer) => not timer.has_ended) }
    :wait_for(name, is_for_all) => @wait_for(name, is_for_all)
    :pass(ticks) => {
      wait(tick * ticks)
      @pass(ticks, 0, is_down: false)
    }
    :set_clock(shift) => {
      move_clock(tick * shift)
      @pass(0, shift, is_down: false)
    }
    :kill(ticks, shift) => {
      main_host().kill()
      wait(tick * ticks)
      move_clock(tick * shift)
      @pass(ticks, shift, is_down: true)
    }
    :reboot(ticks) => {
      reboot(tick * ticks)
      @pass(ticks, 0, is_down: true)
    }
  }
}

// Turns a line of `timer list` into its name and the model's form of it.
fn read_row(line: Str) -> (Text, Text) {
  [name, status, length, unit, ..] = line.words().list() else panic("a row has four words")
  if status == "ended" { return (name, status) }

  shown = time.parse_duration(length) else panic("it's a length")
  (name, "{status} {if unit == "left" { shown.round_up(tick) / tick } else { -(shown / tick) }}")
}

fn World.compare(edit self) {
  listed = run_command("list")
  expect listed.exit_code == 0
  expect Map.of(listed.stdout.lines(), line => read_row(line))
    == Map.of_pairs(@timers.map((name, timer) => (Text(name.name), timer.row())))

  reported = listed.stderr.lines().map(line => Text(line.words().get(1) else line))
  expect reported.sorted() == replace(edit @unreported, []).sorted()

  heard = shell_runs().flat_map(
    run => List.filled(
      run.variables["TIMER_COUNT"].to_int() else panic("it's a number"),
      (run.variables["TIMER_NAME"], run.variables["TIMER_MISSED"] == "1"),
    )
  )
  expect heard.sorted() == @endings.sorted()

  told_of_holds = shell_runs().filter(run => run.variables["TIMER_HELD"] == "1")
  expect told_of_holds.map(run => run.variables["TIMER_NAME"]).sorted() == @holds.sorted()
}

fn World.compare_waiters(self) {
  wait(50ms)
  for waiter in @waiters { expect waiter.process.exit_code() == waiter.exit_code }
}

fn World.act_and_compare(edit self, actions: [Action], are_waiters_stopped: Bool = false) {
  for action in actions {
    @act(action)
    @compare()
    if not are_waiters_stopped { @compare_waiters() }
  }
}

test "the whole program agrees with a plain model" (tea: Kind, egg: Kind, actions: Actions) {
  on_machine(() => {
    var world = World { wall: Clock.now() }
    world.start(:tea, tea)
    world.start(:egg, egg)
    world.act_and_compare(actions)
  })
}

// A run above may never reach a hold, so these begin at one.
test "a held chain agrees with the model" (lengths: Lengths, label: Ticks, actions: Actions) {
  on_machine(() => {
    var world = World { wall: Clock.now() }
    world.start(:tea, :chain(lengths, 3, :everywhere))
    world.start(:egg, :chain(lengths, none, :after(label)))
    world.act_and_compare([Action.pass(3), :pass(3)] + actions)
  })
}

// Both names are in use as those runs begin, so this begins with a rename that succeeds.
test "a renamed timer agrees with the model" (first: Kind, second: Kind, actions: Actions) {
  on_machine(() => {
    var world = World { wall: Clock.now() }
    world.start(:tea, first)
    for is_for_all in [false, true] { world.wait_for(:tea, is_for_all) }
    world.compare_waiters()
    world.act_and_compare([Action.rename(:tea, :egg), :start(:tea, second)] + actions)
  })
}

test "a waiter's answer is the same if it's cut off for a while" (tea: Kind, actions: Actions) {
  on_machine(() => {
    var world = World { wall: Clock.now() }
    world.start(:tea, tea)
    for is_for_all in [false, true] { world.wait_for(:tea, is_for_all) }
    world.compare_waiters()

    for waiter in world.waiters { waiter.process.signal(:stop) }
    latest_daemon().signal(:kill)
    world.compare()

    // These two would kill the waiters, and leave nothing to compare.
    survivable = actions.filter(drawn => drawn is not :kill(_, _) | :reboot(_))
    world.act_and_compare(survivable, are_waiters_stopped: true)

    for waiter in world.waiters { waiter.process.signal(:cont) }
    world.compare_waiters()
  })
}

// Lengths are drawn in spans, so that even a short run ends between two of the daemon's saves.
const span = 70s

type Spans = Int where 0 <= it <= 6

test "no clock makes a reboot take back over a minute" (ran: Spans, off: Spans, slow: Spans) {
  on_machine(() => {
    _ = command("at tea 09:00:01", true)
    wait(2s)
    _ = command(each("snooze tea 1h", "start tea 1h 1h --forever", "stopwatch tea"), true)
    wait(span * ran)
    before = time_left()

    reboot(span * off)
    move_clock(-span * slow)
    expect -1m <= before - time_left() <= span * off + 1s  // A reading is rounded to a second.
  })
}

// What the only timer has left, which for a stopwatch goes down from 0.
fn time_left() -> Duration {
  listed = run_command("list").stdout
  [_, "running", length, unit, ..] = listed.words().list() else panic("a timer is running")
  shown = time.parse_duration(length) else panic("it's a length")
  if unit == "left" { shown } else { -shown }
}
