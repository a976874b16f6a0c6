import touchtargets { Control, HitMap, Point, Rect, TooSmall }

fn safe(x: Int, y: Int, side: Int = 20) -> Control { Control { bounds: Rect(x, y, side, side) } }

fn risky(x: Int, y: Int) -> Control { Control { ..safe(x, y), is_risky: true } }

test "a safe control gets all of the gap that it wants, and the risky one borrows elsewhere" {
  map = HitMap([Control { ..risky(28, 0), layer: each(-1, 0, 1) }, safe(0, 0)], 44)
  expect map.areas[1].target == Rect(-16, -12, 44, 44)
  expect map.areas[0].target == Rect(28, -12, 44, 44)
}

test "a safe control that has to borrow still comes first" {
  map = HitMap([Control { ..safe(0, 0), clip: Rect(0, -50, 200, 200) }, risky(46, 0)], 44)
  expect map.areas[0].target == Rect(0, -12, 44, 44)
  expect map.areas[1].target == Rect(44, -12, 44, 44)
}

test "a near miss on a large safe control doesn't go to a risky one" {
  map = HitMap([safe(0, 0, 50), risky(59, 15)], 44)
  for x in 50..=54 { expect map.control_at(Point { x, y: 25 }) is none }
  expect map.areas[1].target == Rect(55, 3, 44, 44)
}

test "a risky control stops in the middle of the gap on all four sides" {
  around = [safe(-55, -15, 50), safe(25, -15, 50), safe(-15, -55, 50), safe(-15, 25, 50)]
  expect HitMap([risky(0, 0)] + around, 44).areas[0].target == Rect(-2, -2, 24, 24)
}

test "a risky control between two safe ones stays narrow, and is reported" {
  map = HitMap([safe(0, 0), risky(28, 0), safe(56, 0)], 44)
  expect map.too_small() == [TooSmall { control: 1, width: 20, height: 44 }]
}

test "two risky controls share a gap evenly" {
  map = HitMap([risky(0, 0), risky(28, 0)], 44)
  expect map.areas[0].target == Rect(-20, -12, 44, 44)
  expect map.areas[1].target == Rect(24, -12, 44, 44)
}
