// The rules that choose between equally good results. No claim covers these.

import touchtargets { Cover, HitMap, Rect }
import ./helpers { icon, targets }

test "controls that meet corner to corner grow sideways first" {
  expect targets(HitMap([icon(0, 0), icon(28, 28)], 44))
    == [Rect(-12, -20, 44, 44), Rect(16, 24, 44, 44)]
}

// A slot opens on each side of an 87-pixel room. Each icon is first wedged in its slot. Each has a
// right to 43 pixels of the room, and there's one over.
const jaws = [
  Rect(-52, -52, 50, 50),
  Rect(-52, 23, 50, 50),
  Rect(85, -52, 50, 50),
  Rect(85, 23, 50, 50),
].map(bounds => Cover { bounds, layer: 1 })

test "of two controls that could move into the same space, the higher one gets it" {
  icons = [icon(0, 1), icon(63, 0)]
  expected: List<Rect?> = [Rect(-2, -11, 43, 44), Rect(41, -12, 44, 44)]
  expect targets(HitMap(icons, 44, jaws)) == expected
  expect targets(HitMap(icons.reversed(), 44, jaws)) == expected.reversed()
}

test "of two level controls that could move into the same space, the left one gets it" {
  icons = [icon(0, 0), icon(63, 0)]
  expected: List<Rect?> = [Rect(-2, -12, 44, 44), Rect(42, -12, 43, 44)]
  expect targets(HitMap(icons, 44, jaws)) == expected
  expect targets(HitMap(icons.reversed(), 44, jaws)) == expected.reversed()
}
