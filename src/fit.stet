// Chooses the best rectangle for one control, when everything around it stands still.

import ./geometry { Point, Rect }
import ./nearness
import ./plot { MinimumSize, Plot }
import ./region
import ./rules

// How many pixels of a finger's square fit in a target.
pub fn comfort(target: Rect, minimum: MinimumSize) -> Int {
  claim 0 <= result <= minimum * minimum
  claim result == rules.comfort(target, minimum)

  min(target.width(), minimum) * min(target.height(), minimum)
}

// Ties are broken by this, and never by the order of the controls.
pub fn reading_order(rect: Rect) -> (Int, Int, Int, Int) {
  (rect.top, rect.left, rect.bottom, rect.right)
}

// A target is no less comfortable than any anchor, and no larger than it needs to be.
pub spec fn is_well_sized(target: Rect, own: Plot, minimum: Int) -> Bool {
  (own.anchors.is_empty()
      or any anchor in own.anchors { rules.is_grown_from(target, anchor, minimum) })
    and every anchor in own.anchors {
      rules.comfort(anchor, minimum) <= rules.comfort(target, minimum)
    }
}

pub fn best_anchor(own: Plot, minimum: MinimumSize) -> Rect? {
  claim (result is none) == own.anchors.is_empty()
  claim if result is some(best) { own.anchors.has(best) and is_well_sized(best, own, minimum) }

  own.anchors.min_by(anchor => (-comfort(anchor, minimum), reading_order(anchor)))
}

spec fn is_possible(target: Rect, own: Plot, taken: [Rect], minimum: Int) -> Bool {
  (any anchor in own.anchors { rules.is_grown_from(target, anchor, minimum) })
    and own.fits(target)
    and every point: Point {
      if target.has(point) { not region.has(taken, point) }
    }
}

// Whether a control could grow from an anchor to a rectangle, without pushing anything aside.
pub spec fn is_free(rect: Rect, anchor: Rect, own: Plot, taken: [Rect]) -> Bool {
  opaque

  rect.contains(anchor) and nearness.keeps_clear(rect, anchor, own.shunned) and every point: Point {
    if rect.has(point) { own.is_open(point) and not region.has(taken, point) }
  }
}

type Candidate { target: Rect, anchor: Rect }

// The better of two targets has the lower rank.
fn rank(target: Rect, anchor: Rect, minimum: MinimumSize) -> (Int, Int, (Int, Int, Int, Int)) {
  (-comfort(target, minimum), lopsidedness(target, anchor), reading_order(target))
}

// Returns the most comfortable target that avoids what others have taken, or none if it has less
// than the least comfort. Of several, it returns the one that's best centered on the control.
pub fn best_target(own: Plot, taken: [Rect], least: Int, minimum: MinimumSize) -> Rect? {
  proved require own.has_room_for_anchors()

  claim if result is some(best) {
    is_possible(best, own, taken, minimum) and rules.comfort(best, minimum) >= least
  }

  claim every anchor in own.anchors {
    every rect: Rect {
      if is_free(rect, anchor, own, taken) and rules.comfort(rect, minimum) >= least {
        result is some(best) and rules.comfort(rect, minimum) <= rules.comfort(best, minimum)
      }
    }
  }

  var candidates = List<Candidate>()
  for at, anchor in own.anchors {
    invariant every candidate in candidates { is_possible(candidate.target, own, taken, minimum) }
    invariant every done in own.anchors[..at] {
      every rect: Rect {
        if is_free(rect, done, own, taken) and rules.comfort(rect, minimum) >= least {
          is_matched(rect, candidates, minimum)
        }
      }
    }

    candidates.append(candidates_around(anchor, own, taken, least, minimum))
  }

  best = try candidates.min_by(candidate => rank(candidate.target, candidate.anchor, minimum))
  if comfort(best.target, minimum) >= least { best.target } else { none }
}

spec fn is_matched(rect: Rect, candidates: [Candidate], minimum: Int) -> Bool {
  any candidate in candidates {
    rules.comfort(rect, minimum) <= rules.comfort(candidate.target, minimum)
  }
}

fn candidates_around(
  anchor: Rect,
  own: Plot,
  taken: [Rect],
  least: Int,
  minimum: MinimumSize,
) -> List<Candidate> {
  proved require own.anchors.has(anchor), own.has_room_for_anchors()

  claim every candidate in result { is_possible(candidate.target, own, taken, minimum) }
  claim every rect: Rect {
    if is_free(rect, anchor, own, taken) and rules.comfort(rect, minimum) >= least {
      is_matched(rect, result, minimum)
    }
  }

  rooms = free_rooms(anchor, own, taken, least, minimum)
  var candidates = List<Candidate>()
  for at, room in rooms {
    invariant every rect: Rect {
      if is_free(rect, anchor, own, taken) and region.holds(rooms[..at], rect) {
        is_matched(rect, candidates, minimum)
      }
    }

    candidates.push(Candidate { target: best_in(room, anchor, own.shunned, minimum), anchor })
  }

  candidates
}

// Returns the free rooms around each of a control's anchors.
pub fn all_free_rooms(own: Plot, taken: [Rect], least: Int, minimum: MinimumSize) -> List<Rect> {
  proved require own.has_room_for_anchors()

  claim every anchor in own.anchors {
    every rect: Rect {
      if is_free(rect, anchor, own, taken) and rules.comfort(rect, minimum) >= least {
        region.holds(result, rect)
      }
    }
  }

  var rooms = List<Rect>()
  for anchor in own.anchors { rooms.append(free_rooms(anchor, own, taken, least, minimum)) }
  rooms
}

// Returns the rooms around an anchor that are large enough for a target of the least comfort.
fn free_rooms(
  anchor: Rect,
  own: Plot,
  taken: [Rect],
  least: Int,
  minimum: MinimumSize,
) -> List<Rect> {
  proved require own.anchors.has(anchor), own.has_room_for_anchors()

  claim every room in result { room.contains(anchor) }
  claim every point: Point {
    if region.has(result, point) { own.is_open(point) and not region.has(taken, point) }
  }

  claim every rect: Rect {
    if is_free(rect, anchor, own, taken) and rules.comfort(rect, minimum) >= least {
      region.holds(result, rect)
    }
  }

  // Most searches end here, and the rest are left with few obstacles that matter.
  limit = hemmed_in(hemmed_in(own.reach, anchor, taken), anchor, own.walls)
  prove every rect: Rect {
    if is_free(rect, anchor, own, taken) {
      limit.contains(rect) and rules.comfort(rect, minimum) <= rules.comfort(limit, minimum)
    }
  } by {
    prove rect.has(rect.corner()) and rect.has(rect.far_corner())
    region.overlap_has_point(rect, taken)
    region.overlap_has_point(rect, own.walls)
  }

  if comfort(limit, minimum) < least { return [] }

  obstacles = taken + own.walls.filter(wall => wall.overlaps(limit))
  rooms = rooms_around(anchor, limit, obstacles)

  prove every room in rooms {
    every rect: Rect {
      if room.contains(rect) { rules.comfort(rect, minimum) <= rules.comfort(room, minimum) }
    }
  }

  rooms.filter(room => comfort(room, minimum) >= least)
}

// Returns the maximal free rectangles that contain the anchor.
fn rooms_around(anchor: Rect, reach: Rect, obstacles: [Rect]) -> List<Rect> {
  proved require reach.contains(anchor), not anchor.is_empty()

  claim every room in result { room.contains(anchor) }
  claim every rect: Rect {
    if reach.contains(rect)
        and rect.contains(anchor)
        and not obstacles.any(obstacle => rect.overlaps(obstacle)) {
      region.holds(result, rect)
    }
  }

  claim every point: Point {
    if region.has(result, point) { reach.has(point) and not region.has(obstacles, point) }
  }

  var rooms: List<Rect> = [reach]
  for obstacle in obstacles {
    if not rooms.any(room => room.overlaps(obstacle)) { continue }
    rooms = region.maximal_without(rooms, obstacle)
    rooms.retain(room => room.contains(anchor))
  }

  rooms
}

// Ends a room at each obstacle that's straight across, up or down from the anchor.
fn hemmed_in(room: Rect, anchor: Rect, obstacles: [Rect]) -> Rect {
  proved require room.contains(anchor), not anchor.is_empty()

  claim room.contains(result) and result.contains(anchor)
  claim every rect: Rect {
    if room.contains(rect)
        and rect.contains(anchor)
        and not obstacles.any(obstacle => rect.overlaps(obstacle)) {
      result.contains(rect)
    }
  }

  var left = room.left, top = room.top, right = room.right, bottom = room.bottom
  for obstacle in obstacles {
    if obstacle.is_empty() { continue }

    if obstacle.top < anchor.bottom and anchor.top < obstacle.bottom {
      if obstacle.right <= anchor.left { left = max(left, obstacle.right) }
      if anchor.right <= obstacle.left { right = min(right, obstacle.left) }
    } else if obstacle.left < anchor.right and anchor.left < obstacle.right {
      if obstacle.bottom <= anchor.top { top = max(top, obstacle.bottom) }
      if anchor.bottom <= obstacle.top { bottom = min(bottom, obstacle.top) }
    }
  }

  Rect { left, top, right, bottom }
}

// Returns the best target in one room. That's the best centered one, unless it would take a near
// miss.
fn best_in(room: Rect, anchor: Rect, shunned: [Rect], minimum: MinimumSize) -> Rect {
  require room.contains(anchor)
  proved require not anchor.is_empty(), nearness.keeps_clear(anchor, anchor, shunned)

  claim is_target_in(result, room, anchor, shunned, minimum)
  claim every rect: Rect {
    if nearness.is_clear_strip(rect, room, anchor, shunned) {
      rules.comfort(rect, minimum) <= rules.comfort(result, minimum)
    }
  }

  whole = centered(anchor, room, minimum)
  if nearness.is_clear(whole, anchor, shunned) { return whole }

  near = shunned.filter(piece => not nearness.is_nearer(room, anchor, piece))

  best = best_trade(room, anchor, near, minimum)
  prove every rect: Rect {
    if nearness.is_clear_strip(rect, room, anchor, near) {
      rules.comfort(rect, minimum) <= rules.comfort(best, minimum)
    }
  } by {
    rules.comfort_rises(rect, centered(anchor, rect, minimum), minimum)
  }

  best
}

spec fn is_target_in(
  target: Rect,
  room: Rect,
  anchor: Rect,
  shunned: [Rect],
  minimum: Int,
) -> Bool {
  nearness.is_clear_strip(target, room, anchor, shunned)
    and rules.is_grown_from(target, anchor, minimum)
}

// To avoid near misses, a wider target may have to be shorter. This finds how tall it can be with
// its left edge in each place, and with its right edge in each place, and returns the best pair.
fn best_trade(room: Rect, anchor: Rect, shunned: [Rect], minimum: MinimumSize) -> Rect {
  proved require nearness.is_clear_strip(anchor, room, anchor, shunned)

  claim is_target_in(result, room, anchor, shunned, minimum)
  claim every rect: Rect {
    if is_target_in(rect, room, anchor, shunned, minimum) {
      rules.comfort(rect, minimum) <= rules.comfort(result, minimum)
    }
  }

  band = nearness.widest(anchor, room, anchor, shunned)
  spare = max(0, minimum - anchor.width())
  rightward = List.filled_by(min(spare, band.right - anchor.right) + 1, step => {
    nearness.tallest(Rect { ..anchor, right: anchor.right + step }, room, anchor, shunned)
  })

  var best = anchor
  for leftward in 0..=min(spare, anchor.left - band.left) {
    invariant is_target_in(best, room, anchor, shunned, minimum)

    left = nearness.tallest(Rect { ..anchor, left: anchor.left - leftward }, room, anchor, shunned)
    var step = 0
    while step < rightward.size and leftward + step <= spare {
      decreases rightward.size - step
      invariant step >= 0 and is_target_in(best, room, anchor, shunned, minimum)
      invariant every rect: Rect {
        if is_target_in(rect, room, anchor, shunned, minimum)
            and (anchor.left - rect.left, rect.right - anchor.right) < (leftward, step) {
          rules.comfort(rect, minimum) <= rules.comfort(best, minimum)
        }
      }

      right = rightward[step]
      column = Rect { ..left.intersection(right), left: left.left, right: right.right }
      target = centered(anchor, column, minimum)
      prove every rect: Rect {
        if is_target_in(rect, room, anchor, shunned, minimum)
            and rect.left == column.left
            and rect.right >= column.right {
          min(rect.height(), minimum) <= target.height()
        }
      }

      prove every rect: Rect {
        if rect.width() == column.width() and min(rect.height(), minimum) <= target.height() {
          rules.comfort(rect, minimum) <= rules.comfort(target, minimum)
        }
      } by {
        rules.comfort_rises(rect, target, minimum)
      }

      if rank(target, anchor, minimum) < rank(best, anchor, minimum) { best = target }

      // A wider target is no taller, so this skips those that are too narrow to match the best.
      step = max(step + 1, width_to_match(best, target, minimum) - left.width())
    }
  }

  best
}

// A rectangle that's narrower than this, and no taller than the target, can't beat the best.
fn width_to_match(best: Rect, target: Rect, minimum: MinimumSize) -> Int {
  require not target.is_empty()

  claim 0 <= result <= minimum * minimum
  claim every rect: Rect {
    if rect.width() < result and min(rect.height(), minimum) <= target.height() {
      rules.comfort(rect, minimum) <= rules.comfort(best, minimum)
    }
  }

  comfort(best, minimum) / min(target.height(), minimum)
}

// Returns the target in a room that's as near to full size, and as well centered, as it can be.
pub fn centered(anchor: Rect, room: Rect, minimum: MinimumSize) -> Rect {
  require room.contains(anchor)

  claim room.contains(result) and rules.is_grown_from(result, anchor, minimum)
  claim result.width() >= min(minimum, room.width())
    and result.height() >= min(minimum, room.height())

  width = max(anchor.width(), min(minimum, room.width()))
  height = max(anchor.height(), min(minimum, room.height()))
  left = (anchor.left - (width - anchor.width() + 1) / 2).clamp(room.left, room.right - width)
  top = (anchor.top - (height - anchor.height() + 1) / 2).clamp(room.top, room.bottom - height)
  Rect(left, top, width, height)
}

// How much the margins on opposite sides of the anchor differ.
fn lopsidedness(target: Rect, anchor: Rect) -> Int {
  across = (anchor.left - target.left) - (target.right - anchor.right)
  down = (anchor.top - target.top) - (target.bottom - anchor.bottom)
  across.abs() + down.abs()
}
