// Checks that a backing under 1,000 scattered pins takes at most three times as long as the pins.

import random
import touchtargets { Control, Rect }
import ./support/timing

const screen = Rect(0, 0, 1420, 1420)

fn main() -> u8 {
  // The dot keeps the map's target small, so that the report has to search its area for a square.
  map = Control { bounds: Rect(0, 0, 10, 10), clip: screen, backing: screen }
  dot = Control { bounds: Rect(11, 11, 2, 2), clip: screen }
  for risky_count in [0, 500] {
    var rng = random.new(1), pins = List<Control>()
    for at in 0..1000 {
      bounds = Rect(rng.below(1400), rng.below(1400), 12 + rng.below(9), 12 + rng.below(9))
      pins.push(Control { bounds, clip: screen, is_risky: at < risky_count })
    }

    pins.push(dot)
    (alone, backed) = timing.best_times(pins, [map] + pins, turns: 9)
    Console.print("With {risky_count} risky, the pins took {alone}, and {backed} on a backing.")
    if backed > alone * 3 { return 1 }
  }

  0
}
