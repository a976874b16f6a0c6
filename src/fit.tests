fn best_around(anchor: Rect, walls: [Rect]) -> Rect? {
  own = Plot {
    face: anchor,
    anchors: [anchor],
    reach: Rect(-50, -50, 120, 120),
    walls,
    shunned: [],
    is_risky: false,
  }

  best_target(own, [], least: 0, minimum: 44)
}

test "a target that moves takes an odd pixel on its left, and above" {
  expect best_around(Rect(0, 0, 21, 21), []) == Rect(-12, -12, 44, 44)
}

test "of two full-size targets, it takes the one that's better centered" {
  icon = Rect(0, 0, 20, 20)
  expect best_around(icon, [Rect(30, 24, 9, 9)]) == Rect(-14, -12, 44, 44)
  expect best_around(icon, [Rect(24, 30, 9, 9)]) == Rect(-12, -14, 44, 44)
}
