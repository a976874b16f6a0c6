// Rows, cards and scrims, and the buttons on them.

import sim
import tasks
import touchtargets { Control, Cover, HitMap, Point, Rect, TooSmall }
import ./helpers { delete, on_phone, phone, tap, targets }

fn button(bounds: Rect) -> Control { Control { bounds, clip: phone } }

fn backed(bounds: Rect, backing: Rect) -> Control { Control { bounds, clip: phone, backing } }

const row_a = backed(Rect(16, 22, 240, 20), Rect(0, 0, 390, 64))
const star = button(Rect(310, 22, 20, 20))
const row_b = backed(Rect(16, 86, 240, 20), Rect(0, 64, 390, 64))

test "a star grows over its row, and the row keeps the rest" {
  map = HitMap([row_a, star, row_b], 44)
  expect targets(map) == [Rect(16, 10, 240, 44), Rect(298, 10, 44, 44), Rect(16, 74, 240, 44)]
  expect tap(map, 300, 12) == 1
  expect tap(map, 297, 12) == 0 and tap(map, 389, 63) == 0
  expect tap(map, 320, 64) == 2
  expect map.too_small() == []
}

test "a star takes no taps from the next row, whether that's in front of it or behind" {
  low_star = button(Rect(310, 42, 20, 20))
  (rows, star_at, next_at) =
    each(([row_a, low_star, row_b], 1, 2), ([row_a, row_b, low_star], 2, 1))
  map = HitMap(rows, 44)
  expect map.areas[star_at].target == Rect(298, 20, 44, 44)
  expect tap(map, 320, 64) == next_at
}

test "a clear button's target runs off its search field into free space" {
  field = backed(Rect(28, 24, 290, 20), Rect(16, 16, 358, 36))
  map = HitMap([field, button(Rect(346, 26, 16, 16))], 44)
  expect targets(map) == [Rect(28, 12, 290, 44), Rect(332, 12, 44, 44)]
  expect tap(map, 375, 13) == 1
  expect tap(map, 20, 20) == 0
  expect tap(map, 20, 13) is none
}

test "a cross grows over both its chip and the card under that" {
  card = backed(Rect(16, 20, 200, 44), Rect(0, 0, 390, 200))
  chip = backed(Rect(24, 106, 40, 20), Rect(16, 100, 76, 32))
  map = HitMap([card, chip, button(Rect(68, 108, 16, 16))], 44)
  expect targets(map)[1..] == [Rect(22, 94, 44, 44), Rect(66, 94, 44, 44)]
  expect tap(map, 18, 116) == 1 and tap(map, 65, 116) == 1
  expect tap(map, 66, 116) == 2 and tap(map, 109, 137) == 2
  expect tap(map, 18, 96) == 0 and tap(map, 110, 116) == 0
}

test "a button that sticks out from behind a backing doesn't sit on it" {
  map = HitMap([button(Rect(300, 54, 20, 20)), row_a], 44)
  expect map.areas[0].target == Rect(288, 64, 44, 44)
}

test "a toolbar's button doesn't sit on the part of a row that's clipped away under it" {
  scrolled = Control { ..row_a, clip: Rect(0, 50, 390, 700) }
  map = HitMap([scrolled, button(Rect(310, 28, 20, 20))], 44)
  expect map.areas[1].target == Rect(298, 6, 44, 44)
}

test "a row that's half scrolled away has no target, and keeps what shows of its backing" {
  rows = [row_a, star, row_b].map(control => Control { ..control, clip: Rect(0, 50, 390, 700) })
  map = HitMap(rows, 44)
  expect map.areas[0].target is none and map.areas[1].target is none
  expect map.areas[0].pieces == [Rect(0, 50, 390, 14)]
  expect map.too_small() == []
  expect tap(map, 320, 55) == 0
  expect tap(map, 320, 49) is none
}

test "a scrim hides what's behind it, and takes the taps around a sheet" {
  scrim = Control { ..backed(Rect(0, 0, 0, 0), phone), layer: 1 }
  sheet = Cover { bounds: Rect(40, 200, 310, 300), layer: 2 }
  map = HitMap([button(Rect(50, 50, 20, 20)), scrim], 44, [sheet])
  expect targets(map) == [none, none] and map.areas[0].pieces == []
  expect tap(map, 55, 55) == 1
  expect tap(map, 100, 300) is none
  expect map.too_small() == []
}

test "a backing needn't touch its bounds" {
  map = HitMap([backed(Rect(20, 20, 20, 20), Rect(200, 200, 50, 10))], 44)
  expect map.areas[0].pieces == [Rect(8, 8, 44, 44), Rect(200, 200, 50, 10)]
}

test "a risky control doesn't grow over the row that it sits on" {
  map = HitMap([row_a, star, row_b, on_phone(delete(354, 22))], 44)
  expect map.areas[3].target == Rect(354, 22, 20, 20)
  expect map.too_small() == [TooSmall { control: 3, width: 20, height: 20 }]
  expect tap(map, 353, 30) == 0
}

test "a risky control takes no near miss from a backing" {
  map = HitMap([row_a, on_phone(delete(100, 66))], 44)
  expect map.areas[1].target == Rect(98, 66, 24, 44)
  expect map.too_small() == [TooSmall { control: 1, width: 24, height: 44 }]
}

test "a risky control takes no near miss from a backing that another control has grown over" {
  map = HitMap([row_a, button(Rect(310, 22, 20, 20)), on_phone(delete(310, 66))], 64)
  expect map.areas[1].target == Rect(288, 0, 64, 64)
  expect map.areas[2].target == Rect(308, 66, 24, 64)
}

fn card_screen(backing: Rect) -> HitMap {
  card = backed(Rect(20, 4, 100, 18), backing)
  HitMap([card, button(Rect(20, 30, 100, 18)), button(Rect(204, 70, 20, 20))], 44)
}

test "a card with a small target isn't reported, if a finger fits elsewhere on it" {
  map = card_screen(Rect(0, 0, 200, 160))
  expect targets(map) == [Rect(20, 0, 100, 26), Rect(20, 26, 100, 44), Rect(200, 58, 44, 44)]
  expect map.too_small() == []
}

test "a card with no room for a finger is reported with its target's size" {
  expect card_screen(Rect(0, 0, 140, 70)).too_small()
    == [TooSmall { control: 0, width: 100, height: 26 }]
}

test "a finger's square may lie across a control's target and its backing" {
  // The dot keeps the target 20 pixels tall, and the backing is under the other end of the label.
  label = Rect(0, 0, 100, 20)
  dot = Control { bounds: Rect(0, 20, 10, 10), clip: Rect(0, 20, 10, 10) }
  expect HitMap([dot, backed(label, Rect(56, 20, 44, 24))], 44).too_small().size == 1
  expect HitMap([dot, backed(label, each(Rect(56, 20, 44, 23), Rect(57, 20, 44, 24)))], 44)
      .too_small()[1]
    == TooSmall { control: 1, width: 100, height: 20 }
}

fn is_refused(is_risky: Bool, backing: Rect?) -> Bool {
  _ = tasks.isolated(() => Control { bounds: phone, is_risky, backing }) catch _ { return true }
  false
}

test "a risky control can't have a backing" {
  sim.allow_panics(1)
  expect is_refused(is_risky: true, backing: each(phone, Rect(0, 0, 0, 0)))
  expect not is_refused(is_risky: true, backing: none)
  expect not is_refused(is_risky: false, backing: phone)
}

test "a sticky header's button grows over the row under it, unless it's clipped to the header" {
  bar = Rect(0, 0, 390, 32)
  row = backed(Rect(16, 38, 240, 20), Rect(0, 16, 390, 64))
  header = Control { bounds: Rect(16, 6, 100, 20), layer: 1, clip: bar, backing: bar }
  (clip, height, tapped) = each((row.clip, 44, 2), (header.clip, 32, 0))
  map = HitMap([row, header, Control { bounds: Rect(350, 6, 20, 20), layer: 1, clip }], 44)
  expect map.areas[2].target == Rect(338, 0, 44, height)
  expect tap(map, 360, 43) == tapped
}
