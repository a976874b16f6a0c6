import touchtargets { Control, Cover, HitMap, Point, Rect, TooSmall }
import ./helpers { all_backing, icon, on_phone }

test "the middle of a tight row is reported, and its ends aren't" {
  row = [0, 28, 56].map(x => Control { bounds: Rect(x, 0, 20, 20) })
  expect HitMap(row, 44).too_small() == [TooSmall { control: 1, width: 28, height: 44 }]
}

test "the report follows the list of controls, and not their places on the screen" {
  row = [84, 28, 0, 56, 112].map(x => Control { bounds: Rect(x, 0, 20, 20) })
  expect HitMap(row, 44).too_small().map(entry => entry.control) == [0, 1, 3]
}

test "one pixel short is too small" {
  control = Control { bounds: Rect(5, 5, 20, 20), clip: Rect(0, 0, 100, 43) }
  expect HitMap([control], 44).too_small() == [TooSmall { control: 0, width: 44, height: 43 }]
  expect HitMap([control], 43).too_small().is_empty()
}

test "a button on a tappable card can't grow, since the card is visible all around it" {
  card = Control { bounds: Rect(0, 0, 300, 200) }
  map = HitMap([card, Control { bounds: Rect(270, 10, 20, 20) }], 44)
  expect map.control_at(Point { x: 269, y: 15 }) == 0
  expect map.control_at(Point { x: 270, y: 15 }) == 1
  expect map.too_small() == [TooSmall { control: 1, width: 20, height: 20 }]
}

test "controls that are covered, scrolled away or of no size aren't reported" {
  controls = [
    Control { bounds: Rect(0, 0, 10, 10) },
    Control { bounds: Rect(200, 0, 10, 10), clip: Rect(200, 10, 100, 100) },
    Control { bounds: Rect(400, 0, 0, 10) },
  ]

  map = HitMap(controls, 44, [Cover { bounds: Rect(0, 0, 10, 10), layer: 1 }])
  expect map.too_small().is_empty()
  expect map.areas.all(area => area.pieces.is_empty())
}

test "a card is measured by the room between its buttons, however they're staggered" {
  card = Control { bounds: Rect(0, 0, 90, 60) }
  buttons = [Rect(0, 5, 20, 20), Rect(70, 35, 20, 20)].map(bounds => Control { bounds })
  map = HitMap([card] + buttons, 44)
  expect map.areas[0].target == Rect(20, 0, 50, 60)
  expect map.too_small().map(entry => entry.control) == [1, 2]
}

fn chip_with_cross(chip: Rect, cross: Rect) -> HitMap {
  HitMap([all_backing(chip), Control { bounds: cross }].map(on_phone), 44)
}

test "a chip is reported as 0 by 0 if its cross takes all of it" {
  map = chip_with_cross(Rect(100, 100, 32, 24), Rect(112, 104, 16, 16))
  expect map.areas[1].target == Rect(98, 90, 44, 44)
  expect map.areas[0].target is none and map.areas[0].pieces == []
  expect map.too_small() == [TooSmall { control: 0, width: 0, height: 0 }]
}

test "a long chip is reported with what its cross leaves, unless a finger fits there" {
  cross = Rect(176, 108, 16, 16)
  expect chip_with_cross(Rect(100, 100, 100, 32), cross).too_small()
    == [TooSmall { control: 0, width: 62, height: 32 }]
  expect chip_with_cross(Rect(100, 100, 100, 44), cross).too_small() == []
}

test "a small control that's all backing is reported, unless it's hidden" {
  dot = all_backing(Rect(0, 0, 10, 10))
  expect HitMap([dot], 44).too_small() == [TooSmall { control: 0, width: 10, height: 10 }]
  expect HitMap([dot], 44, [Cover { bounds: Rect(0, 0, 10, 10), layer: 1 }]).too_small() == []
  expect HitMap([Control { ..dot, clip: Rect(0, 50, 390, 700) }], 44).too_small() == []
}

test "a row whose bounds are scrolled away isn't reported, though a strip of its backing shows" {
  row = Control {
    bounds: Rect(16, 22, 240, 20),
    backing: Rect(0, 0, 390, 64),
    clip: Rect(0, 50, 390, 700),
  }

  expect HitMap([row], 44).too_small() == []
}

test "an L-shaped backing is reported by its roomier arm, or of equal arms by the wider" {
  (bounds, width, height) = each((Rect(30, 30, 30, 30), 60, 30), (Rect(31, 30, 29, 30), 31, 60))
  map = HitMap([all_backing(Rect(0, 0, 60, 60))], 44, [Cover { bounds, layer: 1 }])
  expect map.too_small() == [TooSmall { control: 0, width, height }]
}

test "small targets and small backings are reported together, in the order of the controls" {
  clipped = Control { ..icon(100, 0), clip: Rect(100, 0, 30, 50) }
  map = HitMap([all_backing(Rect(0, 0, 10, 10)), clipped, all_backing(Rect(200, 0, 50, 20))], 44)
  expect map.too_small() == [
    TooSmall { control: 0, width: 10, height: 10 },
    TooSmall { control: 1, width: 30, height: 44 },
    TooSmall { control: 2, width: 50, height: 20 },
  ]
}
