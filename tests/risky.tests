import touchtargets { Control, Cover, HitMap, Point, Rect, TooSmall }
import ./helpers { delete, icon, tap }

test "a safe control gets all of the gap that it wants, and the risky one borrows elsewhere" {
  map = HitMap([Control { ..delete(28, 0), layer: each(-1, 0, 1) }, icon(0, 0)], 44)
  expect map.areas[1].target == Rect(-16, -12, 44, 44)
  expect map.areas[0].target == Rect(28, -12, 44, 44)
}

test "a safe control that has to borrow still comes first" {
  map = HitMap([Control { ..icon(0, 0), clip: Rect(0, -50, 200, 200) }, delete(46, 0)], 44)
  expect map.areas[0].target == Rect(0, -12, 44, 44)
  expect map.areas[1].target == Rect(44, -12, 44, 44)
}

test "a near miss on a large safe control doesn't go to a risky one" {
  map = HitMap([icon(0, 0, 50), delete(59, 15)], 44)
  for x in 50..=54 { expect map.control_at(Point { x, y: 25 }) is none }

  // The safe control is taller, so a target of full height would take near misses at its corners.
  expect map.control_at(Point { x: 55, y: 3 }) is none
  expect map.areas[1].target == Rect(59, 6, 44, 38)
}

test "a risky control takes its half of the gap to a large safe one that it can't grow alongside" {
  map = HitMap([Control { bounds: Rect(-50, 0, 100, 20) }, delete(59, 0)], 44)
  expect map.areas[1].target == Rect(55, -12, 44, 44)
}

test "a near miss past the corner of a safe control doesn't go to a risky one" {
  map = HitMap([Control { bounds: Rect(0, 0, 100, 50) }, delete(102, 52)], 44)
  expect map.control_at(Point { x: 90, y: 51 }) is none
  expect map.areas[1].target == Rect(101, 51, 44, 44)
}

test "a risky control doesn't spread along the side of a safe one, and is reported" {
  map = HitMap([Control { bounds: Rect(0, 0, 100, 50) }, delete(40, 52)], 44)
  expect map.control_at(Point { x: 30, y: 52 }) is none
  expect map.areas[1].target == Rect(38, 52, 24, 44)
  expect map.too_small() == [TooSmall { control: 1, width: 24, height: 44 }]
}

test "a safe neighbor that's a little taller doesn't hold a risky control back" {
  expect HitMap([icon(-4, -2, 24), delete(28, 0)], 44).areas[1].target == Rect(28, -12, 44, 44)
}

test "a near miss is measured from what shows of a risky control" {
  sheet = Cover { bounds: Rect(0, 0, 100, 100), layer: 1 }
  save = Control { bounds: Rect(2, 0, 50, 50), layer: 1 }
  risky = Control { bounds: Rect(-20, 40, 60, 20), is_risky: true }
  map = HitMap([save, risky], 44, [sheet])
  expect map.control_at(Point { x: -1, y: 30 }) is none
  expect map.areas[1].target == Rect(-44, 38, 44, 44)
}

test "a risky control stops in the middle of the gap on all four sides" {
  around = [icon(-55, -15, 50), icon(25, -15, 50), icon(-15, -55, 50), icon(-15, 25, 50)]
  expect HitMap([delete(0, 0)] + around, 44).areas[0].target == Rect(-2, -2, 24, 24)
}

test "a risky control between two safe ones stays narrow, and is reported" {
  map = HitMap([icon(0, 0), delete(28, 0), icon(56, 0)], 44)
  expect map.too_small() == [TooSmall { control: 1, width: 20, height: 44 }]
}

test "two risky controls share a gap evenly" {
  map = HitMap([delete(0, 0), delete(28, 0)], 44)
  expect map.areas[0].target == Rect(-20, -12, 44, 44)
  expect map.areas[1].target == Rect(24, -12, 44, 44)
}

test "a risky control takes the room that another one moved out of" {
  controls = [
    Control { bounds: Rect(6, 5, 1, 4), is_risky: true },
    Control { bounds: Rect(0, 10, 3, 2), is_risky: true },
    Control { bounds: Rect(-4, 12, 12, 5), clip: Rect(-4, 12, 12, 5), is_risky: true },
    Control { bounds: Rect(11, 6, 4, 6), is_risky: true },
    Control { bounds: Rect(6, 1, 4, 1), clip: Rect(4, 0, 8, 2) },
    Control { bounds: Rect(8, 13, 5, 6), clip: Rect(8, 13, 7, 6) },
  ]

  map = HitMap(controls, 8)
  expect map.areas[1].target == Rect(-5, 5, 8, 7)
  expect map.areas[0].target == Rect(3, 4, 6, 7)
}

test "a risky control gives up some width, if that gains it much more height" {
  clip = Rect(0, 0, 140, 140)
  risky = Control { bounds: Rect(12, 52, 24, 16), clip, is_risky: true }
  map = HitMap([risky, Control { bounds: Rect(42, 50, 40, 48), clip }], 44)
  expect map.too_small() == [TooSmall { control: 0, width: 36, height: 35 }]
}

test "a risky control grows in full from a sliver" {
  map = HitMap([Control { ..delete(300, 25), clip: Rect(0, 44, 390, 800) }], 44)
  expect map.areas[0].target == Rect(288, 44, 44, 44)
  expect tap(map, 310, 87) == 0
  expect map.too_small() == []
}

test "a risky sliver that's clipped to its row stays in it, and is reported" {
  map = HitMap([Control { ..delete(300, 25), clip: Rect(0, 44, 390, 23) }], 44)
  expect map.areas[0].target == Rect(288, 44, 44, 23)
  expect tap(map, 310, 87) is none
  expect map.too_small() == [TooSmall { control: 0, width: 44, height: 23 }]
}

test "a safe control holds a risky one back across a cover" {
  divider = Cover { bounds: Rect(-100, 50, 300, 2), layer: 1 }
  map = HitMap([Control { bounds: Rect(0, 0, 100, 50) }, delete(40, 52)], 44, [divider])
  expect map.areas[1].target == Rect(38, 52, 24, 44)
  expect map.too_small() == [TooSmall { control: 1, width: 24, height: 44 }]
}
