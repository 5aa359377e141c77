fn pomodoro(rounds: Rounds) -> Plan {
  Plan.of([Step { label: "work", length: 25m }, Step { label: "rest", length: 5m }], rounds)
    else panic("half an hour is short enough")
}

fn pomodoro_at(elapsed: Duration) -> (Int, Int) {
  position = pomodoro(:endless).position_at(elapsed)
  (position.round, position.step)
}

test pomodoro_at {
  0s              => (0, 0)
  25m - 1us       => (0, 0)
  25m             => (0, 1)
  30m             => (1, 0)
  24h * 365 + 26m => (17_520, 1)
}

test "a step's end counts from the start of the chain" {
  expect pomodoro(:endless).end_of(Position { round: 2, step: 0 }) == 85m
}

test "only a chain that ends has a last step" {
  expect pomodoro(:times(4)).last() == Position { round: 3, step: 1 }
  expect pomodoro(:endless).last() is none
}

test "a plan needs a step, and a round has to fit the limit" {
  longest = Step { label: "", length: max_length }
  expect Plan.of([], :endless) is none
  expect Plan.of([longest], :endless) is not none
  expect Plan.of([longest, Step { label: "", length: 1us }], :endless) is none
}
