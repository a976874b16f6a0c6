// Short ways to build a screen by hand, and to read its map.

import touchtargets { Control, HitMap, Point, Rect }

pub const phone = Rect(0, 0, 390, 844)

pub fn icon(x: Int, y: Int, side: Int = 20) -> Control {
  Control { bounds: Rect(x, y, side, side) }
}

pub fn delete(x: Int, y: Int) -> Control { Control { ..icon(x, y), is_risky: true } }

pub fn all_backing(backing: Rect) -> Control { Control { bounds: Rect(0, 0, 0, 0), backing } }

pub fn on_phone(control: Control) -> Control { Control { ..control, clip: phone } }

pub fn targets(map: HitMap) -> List<Rect?> { map.areas.map(area => area.target) }

pub fn tap(map: HitMap, x: Int, y: Int, tolerance: Int = 0) -> Int? {
  map.control_at(Point { x, y }, tolerance)
}
