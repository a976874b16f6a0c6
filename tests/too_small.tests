import touchtargets { Control, Cover, HitMap, Point, Rect, TooSmall }

test "the middle of a tight row is reported, and its ends aren't" {
  row = [0, 28, 56].map(x => Control { bounds: Rect(x, 0, 20, 20) })
  expect HitMap(row, 44).too_small() == [TooSmall { control: 1, width: 28, height: 44 }]
}

test "the report follows the list of controls, and not their places on the screen" {
  row = [84, 28, 0, 56, 112].map(x => Control { bounds: Rect(x, 0, 20, 20) })
  expect HitMap(row, 44).too_small().map(entry => entry.control) == [0, 1, 3]
}

test "one pixel short is too small" {
  control = Control { bounds: Rect(5, 5, 20, 20), clip: Rect(0, 0, 100, 43) }
  expect HitMap([control], 44).too_small() == [TooSmall { control: 0, width: 44, height: 43 }]
  expect HitMap([control], 43).too_small().is_empty()
}

test "a button on a tappable card can't grow, since the card is visible all around it" {
  card = Control { bounds: Rect(0, 0, 300, 200) }
  map = HitMap([card, Control { bounds: Rect(270, 10, 20, 20) }], 44)
  expect map.control_at(Point { x: 269, y: 15 }) == 0
  expect map.control_at(Point { x: 270, y: 15 }) == 1
  expect map.too_small() == [TooSmall { control: 1, width: 20, height: 20 }]
}

test "controls that are covered, scrolled away or of no size aren't reported" {
  controls = [
    Control { bounds: Rect(0, 0, 10, 10) },
    Control { bounds: Rect(200, 0, 10, 10), clip: Rect(200, 10, 100, 100) },
    Control { bounds: Rect(400, 0, 0, 10) },
  ]

  map = HitMap(controls, 44, [Cover { bounds: Rect(0, 0, 10, 10), layer: 1 }])
  expect map.too_small().is_empty()
  expect map.areas.all(area => area.pieces.is_empty())
}

test "a card is measured by the room between its buttons, however they're staggered" {
  card = Control { bounds: Rect(0, 0, 90, 60) }
  buttons = [Rect(0, 5, 20, 20), Rect(70, 35, 20, 20)].map(bounds => Control { bounds })
  map = HitMap([card] + buttons, 44)
  expect map.areas[0].target == Rect(20, 0, 50, 60)
  expect map.too_small().map(entry => entry.control) == [1, 2]
}
