import ./instants { after }
import ./plan { Rounds, Step }
import ./timer { Kind, Name }

test length_text {
  0s              => "0s"
  99ms            => "0s"
  1.25s           => "1.2s"
  3m              => "3m"
  1h + 5s         => "1h5s"
  49h + 1m + 0.5s => "2d1h1m0.5s"
}

// The tests begin at 08:00 UTC, which is 17:00 in Japan.
fn in_japan(time: Duration) -> Display {
  Display { now: after(time), zone: zone.parse_posix("JST-9") else panic("it's a valid rule") }
}

fn started(name: Name, kind: Kind) -> Timer { Timer.start(name, 0, kind, none, after(0s)) }

fn chain(label: Str, rounds: Rounds) -> Kind {
  steps = [Step { label: "work", length: 1m }, Step { label, length: 5m }]
  :countdown(Plan.of(steps, rounds) else panic("the steps are short"))
}

test "each kind of timer has its row" {
  var timers = [
    started("tea", :countdown(Plan.once(3m))),
    started("eggs", :countdown(Plan.once(1m))),
    started("run", :stopwatch),
    started("dentist", :appointment(after(24h).wall)),
    started("study", chain("rest", :times(4))),
    started("drill", chain("", :endless)),
  ]

  for edit timer in timers { _ = timer.advance(after(90.25s)) }
  timers[4].change(:pause, after(90.25s))
  expect in_japan(90.25s).table(timers) == """
    dentist  running  23h58m30s left   appointment, ends at 2027-01-16 17:00:00
    drill    running  4m30s left       step 2 of 2, round 1, ends at 17:06:00
    eggs     ended    at 17:01:00
    run      running  1m30.2s elapsed
    study    paused   4m30s left       rest, round 1 of 4
    tea      running  1m30s left       ends at 17:03:00

    """
}

test "canceling a stopwatch gives its last reading" {
  expect in_japan(5s).canceled(started("run", :stopwatch)) == "run is canceled, with 5s elapsed\n"
}
