import ./instants { after }

// How much steady time has passed since a save that was made an hour after the first boot.
fn passed(boot_id: Str, uptime: Duration, on_the_wall: Duration) -> Duration {
  saved = after(1h)
  sample = Sample { boot_id, uptime, wall: saved.wall + on_the_wall }
  boot = Boot { id: "first", began: Moment.epoch() }.carried_to(saved, sample)
  boot.began + uptime - saved.steady
}

test passed {
  "first", 70m, 10m => 10m
  "first", 70m, -5h => 10m
  "second", 1m, 10m => 10m
  "second", 2h, 3h  => 3h
  "second", 1m, -5h => 1m
}
