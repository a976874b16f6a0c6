const origin = Point { x: 0, y: 0 }

test to_region {
  origin, []                   => none
  origin, [Rect(0, 0, 0, 9)]   => none
  origin, [Rect(-5, -5, 6, 6)] => 0
  origin, [Rect(-5, -5, 5, 6)] => 1
  origin, [Rect(6, -2, 9, 9), Rect(3, 4, 2, 2), Rect(-9, -9, 6, 6)] => 25
}

test "the longest distance is exact" {
  corner = Rect(-(1 << 59), -(1 << 59), 1, 1)
  expect to_rect(Point { x: farthest, y: farthest }, corner) == i128(18) << 118
}

test "a line that only touches a corner doesn't cross a rectangle" {
  expect not crosses(origin, Point { x: 4, y: 4 }, Rect(2, -7, 9, 9))
  expect crosses(origin, Point { x: 5, y: 4 }, Rect(2, -7, 9, 9))
}

test "a line crosses a rectangle just if a walk along it steps inside" {
  end = Point { x: each(-4..=4), y: each(-4..=4) }
  if end == origin { return }

  // The line meets the edges of pixels only at even steps, so the walk can't skip one.
  steps = 48
  for x in -5..=5 {
    for y in -5..=5 {
      for (width, height) in [(0, 3), (1, 1), (1, 4), (4, 1), (3, 2)] {
        steps_inside = List.filled_by(steps + 1, step => step).any(step => {
          x * steps < steps / 2 + end.x * step < (x + width) * steps
            and y * steps < steps / 2 + end.y * step < (y + height) * steps
        })

        expect crosses(origin, end, Rect(x, y, width, height)) == steps_inside
      }
    }
  }
}
