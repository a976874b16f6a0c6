// The rules that choose between equally good results. No claim covers these.

import touchtargets { Control, Cover, HitMap, Rect }

fn targets(icons: [Rect], walls: [Rect] = []) -> List<Rect> {
  covers = walls.map(bounds => Cover { bounds, layer: 1 })
  HitMap(icons.map(bounds => Control { bounds }), 44, covers).areas.filter_map(area => area.target)
}

test "controls that meet corner to corner grow sideways first" {
  expect targets([Rect(0, 0, 20, 20), Rect(28, 28, 20, 20)])
    == [Rect(-12, -20, 44, 44), Rect(16, 24, 44, 44)]
}

// A slot opens on each side of an 87-pixel room. Each icon is first wedged in its slot. Each has a
// right to 43 pixels of the room, and there's one over.
const jaws = [
  Rect(-52, -52, 50, 50),
  Rect(-52, 23, 50, 50),
  Rect(85, -52, 50, 50),
  Rect(85, 23, 50, 50),
]

test "of two controls that could move into the same space, the higher one gets it" {
  icons = [Rect(0, 1, 20, 20), Rect(63, 0, 20, 20)]
  expected = [Rect(-2, -11, 43, 44), Rect(41, -12, 44, 44)]
  expect targets(icons, jaws) == expected
  expect targets(icons.reversed(), jaws) == expected.reversed()
}

test "if they're level, the one on the left gets it" {
  icons = [Rect(0, 0, 20, 20), Rect(63, 0, 20, 20)]
  expected = [Rect(-2, -12, 44, 44), Rect(42, -12, 43, 44)]
  expect targets(icons, jaws) == expected
  expect targets(icons.reversed(), jaws) == expected.reversed()
}
