import touchtargets { Control, HitMap }

// Times the map and the report of two crowded screens, by turns. The best of several turns leaves
// out the time that other programs took.
pub fn best_times(first: [Control], second: [Control], turns: Int) -> (Duration, Duration) {
  var best_first = 1h, best_second = 1h
  for _ in 0..turns {
    best_first = min(best_first, time_of(first))
    best_second = min(best_second, time_of(second))
  }

  (best_first, best_second)
}

fn time_of(controls: [Control]) -> Duration {
  start = Clock.monotonic()
  if HitMap(controls, 44).too_small().is_empty() { panic("crowded controls are reported") }
  Clock.monotonic() - start
}
