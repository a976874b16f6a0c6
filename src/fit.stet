// Chooses the best rectangle for one control, when everything around it stands still.

import ./geometry { Point, Rect }
import ./nearness
import ./plot { MinimumSize, Plot }
import ./region
import ./rules

// How many pixels of a finger's square fit in a target.
pub fn comfort(target: Rect, minimum: MinimumSize) -> Int {
  claim 0 <= result <= minimum * minimum
  claim result == rules.comfort(target, minimum)

  min(target.width(), minimum) * min(target.height(), minimum)
}

// Ties are broken by this, and never by the order of the controls.
pub fn reading_order(rect: Rect) -> (Int, Int, Int, Int) {
  (rect.top, rect.left, rect.bottom, rect.right)
}

// A target is no less comfortable than any anchor, and no larger than it needs to be.
pub spec fn is_well_sized(target: Rect, own: Plot, minimum: Int) -> Bool {
  (own.anchors.is_empty()
      or any anchor in own.anchors { rules.is_grown_from(target, anchor, minimum) })
    and every anchor in own.anchors {
      rules.comfort(anchor, minimum) <= rules.comfort(target, minimum)
    }
}

pub fn best_anchor(own: Plot, minimum: MinimumSize) -> Rect? {
  claim (result is none) == own.anchors.is_empty()
  claim if result is some(best) { own.anchors.has(best) and is_well_sized(best, own, minimum) }

  own.anchors.min_by(anchor => (-comfort(anchor, minimum), reading_order(anchor)))
}

spec fn is_possible(target: Rect, own: Plot, taken: [Rect], minimum: Int) -> Bool {
  (any anchor in own.anchors { rules.is_grown_from(target, anchor, minimum) })
    and own.fits(target)
    and every point: Point {
      if target.has(point) { not region.has(taken, point) }
    }
}

// Whether a control could grow from an anchor to a rectangle, without pushing anything aside.
pub spec fn is_free(rect: Rect, anchor: Rect, own: Plot, taken: [Rect]) -> Bool {
  opaque

  rect.contains(anchor) and nearness.keeps_clear(rect, anchor, own.shunned) and every point: Point {
    if rect.has(point) { own.is_open(point) and not region.has(taken, point) }
  }
}

// The search is sure to match these. It tries for width first if there are near misses to avoid,
// and then may miss a better rectangle that's narrow.
pub spec fn is_sought(rect: Rect, shunned: [Rect], minimum: Int) -> Bool {
  shunned.is_empty() or rect.width() >= minimum
}

type Candidate { target: Rect, lopsidedness: Int }

// Returns the most comfortable target that avoids what others have taken. Of several, it returns
// the one that's best centered on the control.
pub fn best_target(own: Plot, taken: [Rect], minimum: MinimumSize) -> Rect? {
  proved require own.has_room_for_anchors()

  claim if result is some(best) { is_possible(best, own, taken, minimum) }
  claim every anchor in own.anchors {
    every rect: Rect {
      if is_free(rect, anchor, own, taken) {
        result is some(best)
          and if is_sought(rect, own.shunned, minimum) {
            rules.comfort(rect, minimum) <= rules.comfort(best, minimum)
          }
      }
    }
  }

  var candidates = List<Candidate>()
  for at, anchor in own.anchors {
    invariant every candidate in candidates { is_possible(candidate.target, own, taken, minimum) }
    invariant every done in own.anchors[..at] {
      every rect: Rect {
        if is_free(rect, done, own, taken) { is_matched(rect, candidates, own.shunned, minimum) }
      }
    }

    candidates.append(candidates_around(anchor, own, taken, minimum))
  }

  candidates.min_by(
    candidate => (
      -comfort(candidate.target, minimum),
      candidate.lopsidedness,
      reading_order(candidate.target),
    )
  )?.target
}

spec fn is_matched(rect: Rect, candidates: [Candidate], shunned: [Rect], minimum: Int) -> Bool {
  any candidate in candidates {
    not is_sought(rect, shunned, minimum)
      or rules.comfort(rect, minimum) <= rules.comfort(candidate.target, minimum)
  }
}

fn candidates_around(
  anchor: Rect,
  own: Plot,
  taken: [Rect],
  minimum: MinimumSize,
) -> List<Candidate> {
  proved require own.anchors.has(anchor), own.has_room_for_anchors()

  claim every candidate in result { is_possible(candidate.target, own, taken, minimum) }
  claim every rect: Rect {
    if is_free(rect, anchor, own, taken) { is_matched(rect, result, own.shunned, minimum) }
  }

  obstacles = taken + own.walls
  rooms = rooms_around(anchor, own.reach, obstacles)
  prove every rect: Rect {
    if is_free(rect, anchor, own, taken) { region.holds(rooms, rect) }
  } by {
    prove rect.has(rect.corner()) and rect.has(rect.far_corner())
    region.overlap_has_point(rect, obstacles)
  }

  var candidates = List<Candidate>()
  for at, room in rooms {
    invariant every rect: Rect {
      if is_free(rect, anchor, own, taken) and region.holds(rooms[..at], rect) {
        is_matched(rect, candidates, own.shunned, minimum)
      }
    }

    targets = targets_in(room, anchor, own.shunned, minimum)
    candidates.append(targets.map(target => Candidate {
      target,
      lopsidedness: lopsidedness(target, anchor),
    }))
  }

  candidates
}

// Returns the maximal free rectangles that contain the anchor.
fn rooms_around(anchor: Rect, reach: Rect, obstacles: [Rect]) -> List<Rect> {
  proved require reach.contains(anchor), not anchor.is_empty()

  claim every room in result { room.contains(anchor) }
  claim every rect: Rect {
    if reach.contains(rect)
        and rect.contains(anchor)
        and not obstacles.any(obstacle => rect.overlaps(obstacle)) {
      region.holds(result, rect)
    }
  }

  claim every point: Point {
    if region.has(result, point) { reach.has(point) and not region.has(obstacles, point) }
  }

  var rooms: List<Rect> = [reach]
  for obstacle in obstacles {
    if not rooms.any(room => room.overlaps(obstacle)) { continue }
    rooms = region.maximal_without(rooms, obstacle)
    rooms.retain(room => room.contains(anchor))
  }

  rooms
}

// Returns the targets that are worth trying in one room. That's the best centered one, unless it
// would take a near miss. Then they're as wide as they can be, and each is as tall as it can be
// where it stands.
fn targets_in(room: Rect, anchor: Rect, shunned: [Rect], minimum: MinimumSize) -> List<Rect> {
  require room.contains(anchor)
  proved require not anchor.is_empty(), nearness.keeps_clear(anchor, anchor, shunned)

  claim every target in result {
    room.contains(target)
      and rules.is_grown_from(target, anchor, minimum)
      and nearness.keeps_clear(target, anchor, shunned)
  }

  claim not result.is_empty()
  claim every rect: Rect {
    if nearness.is_clear_strip(rect, room, anchor, shunned) and is_sought(rect, shunned, minimum) {
      any target in result {
        rules.comfort(rect, minimum) <= rules.comfort(target, minimum)
      }
    }
  }

  whole = centered(anchor, room, minimum)
  if nearness.is_clear(whole, anchor, shunned) {
    prove every rect: Rect {
      if room.contains(rect) {
        rules.comfort(rect, minimum) <= rules.comfort(whole, minimum)
      }
    } by {
      rules.comfort_rises(rect, whole, minimum)
    }

    return [whole]
  }

  near = shunned.filter(piece => not nearness.is_nearer(room, anchor, piece))
  prove every rect: Rect {
    if room.contains(rect) {
      nearness.keeps_clear(rect, anchor, near) == nearness.keeps_clear(rect, anchor, shunned)
    }
  }

  band = nearness.widest(anchor, room, anchor, near)
  width = centered(anchor, band, minimum).width()
  first = max(band.left, anchor.right - width)
  count = min(anchor.left, band.right - width) - first + 1
  targets = List.filled_by(count, step => {
    strip = Rect { ..anchor, left: first + step, right: first + step + width }
    centered(anchor, nearness.tallest(strip, room, anchor, near), minimum)
  })

  prove every rect: Rect {
    if nearness.is_clear_strip(rect, room, anchor, near) and rect.width() >= minimum {
      any target in targets {
        rules.comfort(rect, minimum) <= rules.comfort(target, minimum)
      }
    }
  } by {
    rules.comfort_rises(rect, targets[max(rect.left, first) - first], minimum)
  }

  targets
}

fn centered(anchor: Rect, room: Rect, minimum: MinimumSize) -> Rect {
  require room.contains(anchor)

  claim room.contains(result) and rules.is_grown_from(result, anchor, minimum)
  claim result.width() >= min(minimum, room.width())
    and result.height() >= min(minimum, room.height())

  width = max(anchor.width(), min(minimum, room.width()))
  height = max(anchor.height(), min(minimum, room.height()))
  left = (anchor.left - (width - anchor.width() + 1) / 2).clamp(room.left, room.right - width)
  top = (anchor.top - (height - anchor.height() + 1) / 2).clamp(room.top, room.bottom - height)
  Rect(left, top, width, height)
}

// How much the margins on opposite sides of the anchor differ.
fn lopsidedness(target: Rect, anchor: Rect) -> Int {
  across = (anchor.left - target.left) - (target.right - anchor.right)
  down = (anchor.top - target.top) - (target.bottom - anchor.bottom)
  across.abs() + down.abs()
}
