import touchtargets { Control, HitMap, Rect, TooSmall }

fn grid(side: Int) -> List<Control> {
  List.filled_by(side * side, at => Control {
    bounds: Rect(at % side * 24, at / side * 24, 16, 16),
  })
}

test "in a large grid, each inner control gets its own cell, and only the corners have room" {
  map = HitMap(grid(40), 44)
  expect map.too_small().size == 40 * 40 - 4
  for row in 1..39 {
    for column in 1..39 {
      expect map.areas[row * 40 + column].target == Rect(column * 24 - 4, row * 24 - 4, 24, 24)
    }
  }
}

test "a backdrop keeps every pixel between the many controls on it" {
  screen = Rect(0, 0, 720, 720)
  map = HitMap([Control { bounds: screen, clip: screen }] + grid(30), 44)
  pixel_count = map.areas[0].pieces.sum(piece => piece.width() * piece.height())
  expect pixel_count == 720 * 720 - 30 * 30 * 16 * 16
}

test "a risky control moves clear of a safe one at the largest minimum" {
  safe = Control { bounds: Rect(-100_000, -100_000, 100_000, 100_000) }
  map = HitMap([safe, Control { bounds: Rect(2, 2, 20, 20), is_risky: true }], 65_535)
  expect map.areas[1].target == Rect(1, 1, 65_535, 65_535)
}

// Every width from 1 up is worth a try here, and can be placed anywhere along the diagonal.
test "a risky control between two safe ones finds its best target at the largest minimum" {
  set_time_limit(120s)
  dots = [Rect(-16_383, -16_383, 1, 1), Rect(16_383, 16_383, 1, 1)]
  delete = Control { bounds: Rect(0, 0, 1, 1), is_risky: true }
  map = HitMap([delete] + dots.map(bounds => Control { bounds, clip: bounds }), 65_535)
  expect map.areas[0].target == Rect(-8191, -8191, 16_383, 16_383)
}

test "a backing keeps every pixel between the targets of the many pins on it" {
  screen = Rect(-12, -12, 740, 740)
  map = HitMap([Control { bounds: Rect(0, 0, 0, 0), backing: screen }] + grid(30), 22)
  expect map.too_small() == [TooSmall { control: 0, width: 740, height: 13 }]
  pixel_count = map.areas[0].pieces.sum(piece => piece.width() * piece.height())
  expect pixel_count == 740 * 740 - 30 * 30 * 22 * 22
}
