import touchtargets { Control, Cover, HitMap, Point, Rect, TooSmall }
import ./helpers { icon, on_phone, tap, targets }

expect HitMap([], 44).control_at(Point { x: 0, y: 0 }) is none

test "a control on its own grows evenly, and no more than it needs" {
  expect targets(HitMap([icon(0, 0)], 44)) == [Rect(-12, -12, 44, 44)]
  expect targets(HitMap([Control { bounds: Rect(0, 0, 200, 16) }], 44)) == [Rect(0, -14, 200, 44)]
  expect targets(HitMap([Control { bounds: Rect(0, 0, 44, 90) }], 44)) == [Rect(0, 0, 44, 90)]
  expect targets(HitMap([Control { bounds: Rect(0, 0, 41, 41) }], 44)) == [Rect(-2, -2, 44, 44)]
}

test "rivals meet in the middle of a gap, and borrow the rest from their free sides" {
  expect targets(HitMap([icon(0, 0), icon(28, 0)], 44))
    == [Rect(-20, -12, 44, 44), Rect(24, -12, 44, 44)]
  expect targets(HitMap([icon(0, 0), icon(0, 28)], 44))
    == [Rect(-12, -20, 44, 44), Rect(-12, 24, 44, 44)]
}

test "a gap of any width is halved, and its odd pixel goes right or down" {
  gap = each(0..=24)
  row = targets(HitMap([icon(0, 0), icon(20 + gap, 0)], 44))
  expect row[0]?.right == 20 + gap / 2 and row[1]?.left == row[0]?.right
  column = targets(HitMap([icon(0, 20 + gap), icon(0, 0)], 44))
  expect column[1]?.bottom == 20 + gap / 2 and column[0]?.top == column[1]?.bottom
}

test "a control may have the part of a gap that its neighbor doesn't need" {
  large = Control { bounds: Rect(34, -12, 44, 44) }
  expect targets(HitMap([icon(0, 0), large], 44)) == [Rect(-12, -12, 44, 44), large.bounds]
}

test "two controls that borrow from the same gap share it evenly" {
  clip = Rect(0, 0, 80, 44)
  expect targets(HitMap([Control { ..icon(0, 0), clip }, Control { ..icon(60, 0), clip }], 44))
    == [Rect(0, 0, 40, 44), Rect(40, 0, 40, 44)]
}

test "a control in the corner of its clip grows inward" {
  dot = Control { bounds: Rect(0, 0, 1, 1), clip: Rect(0, 0, 320, 480) }
  expect targets(HitMap([dot], 44)) == [Rect(0, 0, 44, 44)]
}

test "even a thin cover stops growth, if it's on a higher layer" {
  line = Rect(22, -100, 1, 200)
  expect targets(HitMap([icon(0, 0)], 44, [Cover { bounds: line, layer: 1 }]))
    == [Rect(-22, -12, 44, 44)]
  expect targets(HitMap([icon(0, 0)], 44, [Cover { bounds: line, layer: 0 }]))
    == [Rect(-12, -12, 44, 44)]
}

test "a control on a sheet grows over those that the sheet hides" {
  sheet = Cover { bounds: Rect(-100, -100, 200, 200), layer: 1 }
  map = HitMap([Control { ..icon(0, 0), layer: 1 }, icon(22, 0)], 44, [sheet])
  expect map.control_at(Point { x: 25, y: 5 }) == 0
  expect map.areas[1].target is none and map.areas[1].pieces.is_empty()
}

test "the largest minimum and the farthest coordinates work" {
  far = 1 << 59
  map = HitMap([icon(-far, -far), icon(far - 20, far - 20)], 65_535)
  expect map.areas[0].target == Rect(-far, -far, 65_535, 65_535)
  expect map.areas[1].target == Rect(far - 65_535, far - 65_535, 65_535, 65_535)
  expect map.control_at(Point { x: Int.max_value(), y: Int.min_value() }) is none
}

test "a control beside a narrow slot grows into the open, and not into the slot" {
  jaws = [Rect(22, -52, 50, 50), Rect(22, 22, 50, 50)].map(bounds => Cover { bounds, layer: 1 })
  expect targets(HitMap([icon(0, 0)], 44, jaws)) == [Rect(-22, -12, 44, 44)]
}

test "a control that's cut in two grows from the part that has room" {
  control = Control { ..icon(0, 0), clip: Rect(0, -100, 200, 200) }
  map = HitMap([control], 44, [Cover { bounds: Rect(12, -100, 2, 200), layer: 1 }])
  expect map.areas[0].pieces == [Rect(0, 0, 12, 20), Rect(14, -12, 44, 44)]
}

test "a link's target is centered, if its neighbor ends up out of the way" {
  links = [Rect(80, 110, 30, 12), Rect(120, 132, 16, 12)]
  is_risky = each(false, true)
  map = HitMap(links.map(bounds => Control { bounds, clip: Rect(0, 0, 170, 170), is_risky }), 44)
  expect map.areas[0].target == Rect(73, 94, 44, 44)
  expect map.areas[1].target == Rect(117, 116, 44, 44)
  expect map.control_at(Point { x: 95, y: 127 }) == 0
}

test "a small obstacle blocks a long link's whole side" {
  link = on_phone(Control { bounds: Rect(0, 0, 200, 16) })
  map = HitMap([link], 44, [Cover { bounds: Rect(100, 20, 4, 4), layer: 1 }])
  expect map.areas[0].target == Rect(0, 0, 200, 20)
  expect map.too_small() == [TooSmall { control: 0, width: 200, height: 20 }]
  expect tap(map, 20, 19) == 0 and tap(map, 20, 20) is none
}
