import ./dial { Now }

// The instant that's `time` after a test begins, if the wall clock has been set forward by `skew`.
pub fn after(time: Duration, skew: Duration = 0s) -> Now {
  Now { steady: Moment.epoch() + time, wall: Moment.from_seconds(1_800_000_000) + time + skew }
}
