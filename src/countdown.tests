import ./instants { after }
import ./plan { Rounds, Step }

fn chain(lengths: [Length], rounds: Rounds, hold: Hold? = none) -> Countdown {
  steps = lengths.map(length => Step { label: "", length })
  Countdown.start(Plan.of(steps, rounds) else panic("the steps are short"), after(0s), hold)
}

test "a countdown ends once, on time, however the clock is set" {
  skew = each(0s, 1h, -1h)
  var tea = chain([3m], :times(1))
  expect tea.advance(after(3m - 1us, skew)) is none
  expect tea.advance(after(3m, skew))
    == Ending { count: 1, position: Position {}, at: after(3m, skew).wall }
  expect tea.is_finished and tea.advance(after(1h, skew)) is none
}

test "an appointment follows the clock, and doesn't end again when that's set back" {
  var dentist = Countdown.appointment(after(1h).wall, after(0s)) else panic("it's in the future")
  expect dentist.advance(after(1h, skew: -10m)) is none
  expect dentist.advance(after(1h, skew: 10m))?.at == after(1h).wall
  expect dentist.advance(after(1h, skew: -10m)) is none and dentist.advance(after(2h)) is none
}

test "a snooze after an appointment is a countdown" {
  var dentist = Countdown.appointment(after(1h).wall, after(0s)) else panic("it's in the future")
  _ = dentist.advance(after(2h))
  expect dentist.snooze(5m, after(2h))
  expect dentist.left(after(2h + 1m, skew: 3h)) == 4m
}

test "a year of the shortest steps is caught up at once" {
  var blink = chain([1us, 1us], :endless)
  expect blink.advance(after(24h * 365))?.count == (24h * 365).micros()
}

test "snoozes can't add up to more than the longest timer" {
  var long = chain([max_length - 1s], :times(1))
  expect long.snooze(1s, after(0s)) and not long.snooze(1us, after(0s))
}

test "a step has its full length, however much time has been skipped" {
  var ages = chain([max_length - 1s, 1s], :endless)
  for _ in 0..101 { ages.next(after(0s)) }
  expect ages.advance(after(1s - 1us)) is none
  expect ages.advance(after(1s))
    == Ending { count: 1, position: Position { round: 50, step: 1 }, at: after(1s).wall }
  expect ages.left(after(1s)) == max_length - 1s
}

test "a chain holds at its first hold, however late it's looked at" {
  var blink = chain([1us, 1us], :endless, :every_step)
  expect blink.advance(after(max_length))
    == Ending { count: 1, position: Position {}, at: after(1us).wall }
  expect blink.advance(after(max_length * 2)) is none
  expect blink.coming() == Position { step: 1 }
}

test "a held chain's snooze may be longer than the whole chain" {
  var short = chain([1s, 1s], :times(2), :every_step)
  _ = short.advance(after(1m))
  expect short.snooze(1h, after(1m)) and short.advance(after(1h)) is none
  expect short.advance(after(2h))
    == Ending { count: 1, position: Position {}, at: after(1h + 1m).wall }
  expect short.coming() == Position { step: 1 }
}

type Seconds = Int where 1 <= it <= 5
type Lengths = List<Seconds> where 1 <= it.size <= 3
type Action = pass(Seconds, Seconds) | set_clock(i8) | pause | resume | snooze(Seconds)

// A kitchen timer that's wound up again for each step, and ticks once a second.
data Model { lengths: List<Int>, total: Int?, step: Int = 0, left: Int, is_paused: Bool = false }

// Returns how many steps ended.
fn Model.tick(edit self, seconds: Int) -> Int {
  var ended = 0
  for _ in 0..seconds {
    if @is_paused or @left == 0 { break }
    @left -= 1
    if @left > 0 { continue }

    ended += 1
    if @total == @step + 1 { break }
    @step += 1
    @left = @lengths[@step % @lengths.size]
  }

  ended
}

test "a chain agrees with a model that ticks" (
  lengths: Lengths,
  rounds: Seconds?,
  actions: List<Action>,
) {
  var real = chain(lengths.map(n => 1s * n), if rounds is some(n) { :times(n) } else { :endless })
  var model = Model {
    lengths: lengths.map(n => Int(n)),
    total: rounds.map(n => n * lengths.size),
    left: lengths[0],
  }

  var time = 0s, skew = 0s
  for action in actions {
    match action {
      :pass(a, b) => {
        time += 1s * (a * b)
        expect (real.advance(after(time, skew))?.count else 0) == model.tick(a * b)
      }
      :set_clock(minutes) => skew = 1m * Int(minutes)
      :pause => {
        real.pause(after(time, skew))
        model.is_paused = true
      }
      :resume => {
        real.resume(after(time, skew))
        model.is_paused = false
      }
      :snooze(seconds) => {
        expect real.snooze(1s * seconds, after(time, skew))
        if model.left == 0 { model.is_paused = false }
        model.left += seconds
      }
    }

    expect real.is_finished == (model.left == 0)
    expect real.position.round * lengths.size + real.position.step == model.step
    if not real.is_finished { expect real.left(after(time, skew)) == 1s * model.left }
  }
}
