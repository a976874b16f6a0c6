// Taps that just miss.

import sim
import tasks
import touchtargets { Control, Cover, HitMap, Point, Rect }
import ./helpers { all_backing, delete, icon, phone, tap }

const thumb = 8  // The tolerance of most taps here.
const row = Control { bounds: Rect(16, 22, 240, 20), backing: Rect(0, 0, 390, 64) }
const far = 1 << 59

test "a lone icon gets the taps within the tolerance, even if it's risky" {
  map = HitMap([each(icon(100, 100), delete(100, 100))], 44)
  expect map.areas[0].pieces == [Rect(88, 88, 44, 44)]
  expect tap(map, 139, 110, thumb) == 0 and tap(map, 80, 110, thumb) == 0
  expect tap(map, 140, 110, thumb) is none and tap(map, 79, 110, thumb) is none
}

test "off a corner, the distance is a straight line" {
  map = HitMap([icon(100, 100)], 44)
  expect tap(map, 134, 135, tolerance: 5) == 0
  expect tap(map, 135, 135, tolerance: 5) is none
}

test "a miss goes to the nearer area, and a hit stays where it is" {
  map = HitMap([icon(100, 100), icon(155, 100)], 44)
  expect map.areas[1].pieces == [Rect(143, 88, 44, 44)]
  expect tap(map, 136, 110, thumb) == 0 and tap(map, 138, 110, thumb) == 1
  expect tap(map, 131, 110, tolerance: 100) == 0
}

test "a tie goes to the higher layer, and then to the later control" {
  expect tap(HitMap([icon(100, 100), icon(155, 100)], 44), 137, 110, thumb) == 1
  expect tap(HitMap([Control { ..icon(100, 100), layer: 1 }, icon(155, 100)], 44), 137, 110, thumb)
    == 0
}

test "what's left of a backing counts as its owner's area" {
  map = HitMap([row, icon(310, 42)], 44)
  expect map.areas[1].pieces == [Rect(298, 30, 44, 44)]
  expect tap(map, 380, 71, thumb) == 0 and tap(map, 345, 66, thumb) == 0
  expect tap(map, 320, 81, thumb) == 1 and tap(map, 344, 70, thumb) == 1
  expect tap(map, 380, 72, thumb) is none
}

test "a control with no area gets no taps" {
  expect tap(HitMap([Control { bounds: Rect(200, 200, 0, 0) }], 44), 200, 200, thumb) is none
}

test "with a tolerance of 0, or none, no miss is forgiven" {
  map = HitMap([icon(100, 100)], 44)
  expect tap(map, 131, 110, tolerance: 0) == 0 and tap(map, 132, 110, tolerance: 0) is none
  expect map.control_at(Point { x: 131, y: 110 }) == 0
  expect map.control_at(Point { x: 132, y: 110 }) is none
}

test "the largest tolerance reaches just that far" {
  map = HitMap([icon(100, 100)], 44)
  expect tap(map, 65_666, 110, tolerance: 65_535) == 0
  expect tap(map, 65_667, 110, tolerance: 65_535) is none
  expect tap(map, far, -far, tolerance: 65_535) is none
  expect tap(map, Int.max_value(), Int.min_value(), tolerance: 65_535) is none
}

test "the end of the plane isn't a clip" {
  map = HitMap([delete(far - 20, far - 20), icon(-far, -far)], 44)
  expect tap(map, far + 7, far - 1, thumb) == 0 and tap(map, far + 8, far - 1, thumb) is none
}

fn is_refused(x: Int, tolerance: Int) -> Bool {
  _ = tasks.isolated(() => tap(HitMap([icon(0, 0)], 44), x, 0, tolerance)) catch _ { return true }
  false
}

test "a tolerance out of range is refused, whether the tap hits or misses" {
  sim.allow_panics(1)
  x = each(0, 100)
  expect is_refused(x, tolerance: each(-1, 65_536))
  expect not is_refused(x, tolerance: 0) and not is_refused(x, tolerance: 65_535)
}

test "a miss outside a control's clip goes to the next nearest, or to nobody" {
  map = HitMap([Control { ..icon(100, 100), clip: Rect(0, 0, 134, 200) }, icon(155, 100)], 44)
  expect tap(map, 133, 110, thumb) == 0
  expect tap(map, 134, 110, thumb) is none
  expect tap(map, 135, 110, thumb) == 1
}

test "a tap just inside a sheet never goes to the scrim behind it" {
  scrim = all_backing(phone)
  sheet = Cover { bounds: Rect(80, 80, 200, 200), layer: 1 }
  map = HitMap([scrim, Control { ..icon(100, 100), layer: 1 }], 44, [sheet])
  expect tap(map, 79, 110, thumb) == 0 and tap(map, 80, 110, thumb) == 1
  expect tap(map, 80, 200, thumb) is none
}

test "a miss is forgiven past the end of a thin cover, but not across it" {
  map = HitMap([icon(100, 100)], 44, [Cover { bounds: Rect(134, 0, 1, 133), layer: 1 }])
  expect tap(map, 133, 110, thumb) == 0 and tap(map, 135, 136, thumb) == 0
  expect tap(map, 135, 110, thumb) is none and tap(map, 138, 133, thumb) is none
}

test "of two pixels that are nearest, one with a clear line is enough" {
  split = Control { bounds: Rect(0, 0, 44, 44), backing: Rect(53, 0, 44, 44) }
  (wall, behind) = each((45, 47), (51, 49))
  map = HitMap([split], 44, [Cover { bounds: Rect(wall, 0, 1, 44), layer: 1 }])
  expect tap(map, 48, 20, thumb) == 0
  expect tap(map, behind, 20, thumb) is none
}

test "a risky control doesn't win a tap midway to a safe one, even from a higher layer" {
  map = HitMap([icon(100, 100), Control { ..delete(155, 100), layer: each(0, 1) }], 44)
  expect tap(map, 137, 110, thumb) == 0 and tap(map, 138, 110, thumb) == 1
}

test "a near miss on a wide Save doesn't delete, though Delete's area is nearer" {
  map = HitMap([Control { bounds: Rect(0, 88, 132, 44) }, delete(155, 100)], 44)
  expect map.areas[1].pieces == [Rect(147, 88, 44, 44)]
  expect tap(map, 141, 110, tolerance: 10) == 0
  expect tap(map, 143, 110, thumb) is none and tap(map, 144, 110, thumb) == 1
}

test "a near miss on a backing doesn't delete, though Delete's area is nearer" {
  map = HitMap([row, delete(300, 66)], 44)
  expect map.areas[1].pieces == [Rect(298, 66, 24, 44)]
  expect tap(map, 297, 66, thumb) == 0 and tap(map, 297, 67, thumb) == 1
}

test "maps can still be compared, and used as keys" {
  maps = [0, 0, 1].map(layer => HitMap([Control { ..icon(100, 100), layer }, icon(155, 100)], 44))
  expect maps[0] == maps[1] and Set.of(maps).size == 2
}

test "a backing doesn't stop a forgiven tap, as a cover does" {
  bar = Rect(0, 100, 390, 6)
  backed = HitMap([icon(100, 80), Control { ..all_backing(bar), layer: 1, clip: bar }], 44)
  expect backed.areas[0].target == Rect(88, 56, 44, 44)
  expect tap(backed, 110, 106, thumb) == 0

  covered = HitMap([icon(100, 80)], 44, [Cover { bounds: bar, layer: 1 }])
  expect covered.areas[0].target == Rect(88, 56, 44, 44)
  expect tap(covered, 110, 106, thumb) is none
}
