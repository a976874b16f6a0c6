// Rows, cards and scrims, and the buttons on them.

import sim
import tasks
import touchtargets { Control, Cover, HitMap, Point, Rect, TooSmall }

const phone = Rect(0, 0, 390, 844)

fn button(bounds: Rect) -> Control { Control { bounds, clip: phone } }

fn delete(bounds: Rect) -> Control { Control { bounds, clip: phone, is_risky: true } }

fn backed(bounds: Rect, backing: Rect) -> Control { Control { bounds, clip: phone, backing } }

fn targets(map: HitMap) -> List<Rect?> { map.areas.map(area => area.target) }

fn tap(map: HitMap, x: Int, y: Int) -> Int? { map.control_at(Point { x, y }) }

const row_a = backed(Rect(16, 22, 240, 20), Rect(0, 0, 390, 64))
const star = button(Rect(310, 22, 20, 20))
const row_b = backed(Rect(16, 86, 240, 20), Rect(0, 64, 390, 64))

test "a row that's half scrolled away has no target, and keeps what shows of its backing" {
  rows = [row_a, star, row_b].map(control => Control { ..control, clip: Rect(0, 50, 390, 700) })
  map = HitMap(rows, 44)
  expect map.areas[0].target is none and map.areas[1].target is none
  expect map.areas[0].pieces == [Rect(0, 50, 390, 14)]
  expect map.too_small() == []
  expect tap(map, 320, 55) == 0
  expect tap(map, 320, 49) is none
}

test "a scrim hides what's behind it, and takes the taps around a sheet" {
  scrim = Control { ..backed(Rect(0, 0, 0, 0), phone), layer: 1 }
  sheet = Cover { bounds: Rect(40, 200, 310, 300), layer: 2 }
  map = HitMap([button(Rect(50, 50, 20, 20)), scrim], 44, [sheet])
  expect targets(map) == [none, none] and map.areas[0].pieces == []
  expect tap(map, 55, 55) == 1
  expect tap(map, 100, 300) is none
  expect map.too_small() == []
}

test "a backing needn't touch its bounds" {
  map = HitMap([backed(Rect(20, 20, 20, 20), Rect(200, 200, 50, 10))], 44)
  expect map.areas[0].pieces == [Rect(8, 8, 44, 44), Rect(200, 200, 50, 10)]
}

test "a risky control doesn't grow over the row that it sits on" {
  map = HitMap([row_a, star, row_b, delete(Rect(354, 22, 20, 20))], 44)
  expect map.areas[3].target == Rect(354, 22, 20, 20)
  expect tap(map, 353, 30) == 0
}

test "a risky control takes no near miss from a backing" {
  map = HitMap([row_a, delete(Rect(100, 66, 20, 20))], 44)
  expect map.areas[1].target == Rect(98, 66, 24, 44)
  expect map.too_small() == [TooSmall { control: 1, width: 24, height: 44 }]
}

fn is_refused(is_risky: Bool, backing: Rect?) -> Bool {
  _ = tasks.isolated(() => Control { bounds: phone, is_risky, backing }) catch _ { return true }
  false
}

test "a risky control can't have a backing" {
  sim.allow_panics(1)
  expect is_refused(is_risky: true, backing: each(phone, Rect(0, 0, 0, 0)))
  expect not is_refused(is_risky: true, backing: none)
  expect not is_refused(is_risky: false, backing: phone)
}
