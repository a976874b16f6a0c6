// Chooses the best rectangle for one control, when everything around it stands still.

import ./geometry { Point, Rect }
import ./nearness
import ./plot { MinimumSize, Plot }
import ./region
import ./rules

// How many pixels of a finger's square fit in a target.
pub fn comfort(target: Rect, minimum: MinimumSize) -> Int {
  claim 0 <= result <= minimum * minimum
  claim result == rules.comfort(target, minimum)

  min(target.width(), minimum) * min(target.height(), minimum)
}

// Ties are broken by this, and never by the order of the controls.
pub fn reading_order(rect: Rect) -> (Int, Int, Int, Int) {
  (rect.top, rect.left, rect.bottom, rect.right)
}

// A target is no less comfortable than any anchor, and no larger than it needs to be.
pub spec fn is_well_sized(target: Rect, own: Plot, minimum: Int) -> Bool {
  (own.anchors.is_empty()
      or any anchor in own.anchors { rules.is_grown_from(target, anchor, minimum) })
    and every anchor in own.anchors {
      rules.comfort(anchor, minimum) <= rules.comfort(target, minimum)
    }
}

pub fn best_anchor(own: Plot, minimum: MinimumSize) -> Rect? {
  claim (result is none) == own.anchors.is_empty()
  claim if result is some(best) { own.anchors.has(best) and is_well_sized(best, own, minimum) }

  own.anchors.min_by(anchor => (-comfort(anchor, minimum), reading_order(anchor)))
}

spec fn is_possible(target: Rect, own: Plot, taken: [Rect], minimum: Int) -> Bool {
  (any anchor in own.anchors { rules.is_grown_from(target, anchor, minimum) })
    and own.fits(target)
    and every point: Point {
      if target.has(point) { not region.has(taken, point) }
    }
}

type Candidate { target: Rect, lopsidedness: Int }

// Returns the most comfortable target that avoids what others have taken. Of several, it returns
// the one that's best centered on the control.
pub fn best_target(own: Plot, taken: [Rect], minimum: MinimumSize) -> Rect? {
  proved require every anchor in own.anchors { nearness.keeps_clear(anchor, anchor, own.shunned) }

  claim if result is some(best) { is_possible(best, own, taken, minimum) }

  obstacles = taken + own.walls
  var candidates = List<Candidate>()
  for anchor in own.anchors {
    invariant every candidate in candidates { is_possible(candidate.target, own, taken, minimum) }

    for room in rooms_around(anchor, own.reach, obstacles) {
      invariant every candidate in candidates { is_possible(candidate.target, own, taken, minimum) }

      for target in targets_in(room, anchor, own.shunned, minimum) {
        candidates.push(Candidate { target, lopsidedness: lopsidedness(target, anchor) })
      }
    }
  }

  candidates.min_by(
    candidate => (
      -comfort(candidate.target, minimum),
      candidate.lopsidedness,
      reading_order(candidate.target),
    )
  )?.target
}

// Returns the maximal free rectangles that contain the anchor.
fn rooms_around(anchor: Rect, reach: Rect, obstacles: [Rect]) -> List<Rect> {
  claim every point: Point {
    if region.has(result, point) { reach.has(point) and not region.has(obstacles, point) }
  }

  var rooms: List<Rect> = [reach]
  for obstacle in obstacles {
    if not rooms.any(room => room.overlaps(obstacle)) { continue }
    rooms = region.maximal_without(rooms, obstacle)
    rooms.retain(room => room.contains(anchor))
  }

  rooms
}

// Returns the targets that are worth trying in one room. That's the best centered one, unless it
// would take a near miss. Then they're as wide as they can be, and each is as tall as it can be
// where it stands.
fn targets_in(room: Rect, anchor: Rect, shunned: [Rect], minimum: MinimumSize) -> List<Rect> {
  require room.contains(anchor)
  proved require not anchor.is_empty(), nearness.keeps_clear(anchor, anchor, shunned)

  claim every target in result {
    room.contains(target)
      and rules.is_grown_from(target, anchor, minimum)
      and nearness.keeps_clear(target, anchor, shunned)
  }

  whole = centered(anchor, room, minimum)
  if nearness.is_clear(whole, anchor, shunned) { return [whole] }

  near = shunned.filter(piece => not nearness.is_nearer(room, anchor, piece))
  band = nearness.widest(anchor, room, anchor, near)
  width = centered(anchor, band, minimum).width()
  var targets = List<Rect>()
  for left in max(band.left, anchor.right - width)..=min(anchor.left, band.right - width) {
    column = nearness.tallest(Rect { ..anchor, left, right: left + width }, room, anchor, near)
    targets.push(centered(anchor, column, minimum))
  }

  targets
}

fn centered(anchor: Rect, room: Rect, minimum: MinimumSize) -> Rect {
  require room.contains(anchor)

  claim room.contains(result) and rules.is_grown_from(result, anchor, minimum)

  width = max(anchor.width(), min(minimum, room.width()))
  height = max(anchor.height(), min(minimum, room.height()))
  left = (anchor.left - (width - anchor.width() + 1) / 2).clamp(room.left, room.right - width)
  top = (anchor.top - (height - anchor.height() + 1) / 2).clamp(room.top, room.bottom - height)
  Rect(left, top, width, height)
}

// How much the margins on opposite sides of the anchor differ.
fn lopsidedness(target: Rect, anchor: Rect) -> Int {
  across = (anchor.left - target.left) - (target.right - anchor.right)
  down = (anchor.top - target.top) - (target.bottom - anchor.bottom)
  across.abs() + down.abs()
}
