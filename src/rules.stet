// The words of the specification, defined a pixel at a time. Only claims use these, and they share
// nothing with the code that they judge, apart from Rect.has and the default clip.

import ./geometry { Point, Rect }
import ./scene { Control, Cover }

pub spec fn is_drawn_at(control: Control, point: Point) -> Bool {
  control.bounds.has(point) and control.clip.has(point)
}

pub spec fn is_backed_at(control: Control, point: Point) -> Bool {
  control.backing is some(backing) and backing.has(point) and control.clip.has(point)
}

pub spec fn is_covered(control: Control, covers: [Cover], point: Point) -> Bool {
  any cover in covers { cover.layer > control.layer and cover.bounds.has(point) }
}

pub spec fn is_in_front(controls: [Control], index: Int, other: Int) -> Bool {
  0 <= index < controls.size
    and 0 <= other < controls.size
    and (controls[index].layer > controls[other].layer
      or (controls[index].layer == controls[other].layer and index > other))
}

pub spec fn is_behind_another(controls: [Control], index: Int, point: Point) -> Bool {
  any at, other in controls {
    (is_drawn_at(other, point) or is_backed_at(other, point)) and is_in_front(controls, at, index)
  }
}

// Whether a point is on a control's visible part.
pub spec fn shows(controls: [Control], covers: [Cover], index: Int, point: Point) -> Bool {
  0 <= index < controls.size
    and is_drawn_at(controls[index], point)
    and not is_covered(controls[index], covers, point)
    and not is_behind_another(controls, index, point)
}

// Whether a control's backing shows at a point. Its own bounds are drawn over it.
pub spec fn backing_shows(controls: [Control], covers: [Cover], index: Int, point: Point) -> Bool {
  0 <= index < controls.size
    and is_backed_at(controls[index], point)
    and not is_drawn_at(controls[index], point)
    and not is_covered(controls[index], covers, point)
    and not is_behind_another(controls, index, point)
}

// Whether a control has empty bounds, and some of its backing shows.
pub spec fn is_all_backing(controls: [Control], covers: [Cover], index: Int) -> Bool {
  opaque

  bounds = controls.get(index)?.bounds else return false
  (bounds.left == bounds.right or bounds.top == bounds.bottom)
    and any point: Point { backing_shows(controls, covers, index, point) }
}

// Whether a point is on a control's visible part, or on what shows of its backing.
pub spec fn is_seen(controls: [Control], covers: [Cover], index: Int, point: Point) -> Bool {
  shows(controls, covers, index, point) or backing_shows(controls, covers, index, point)
}

// Whether a control is a backing's owner, or is safe and sits on it.
pub spec fn may_grow_over(controls: [Control], index: Int, owner: Int) -> Bool {
  opaque

  0 <= index < controls.size
    and 0 <= owner < controls.size
    and (index == owner
      or (not controls[index].is_risky
        and is_in_front(controls, index, owner)
        and any point: Point {
          controls[index].bounds.has(point) and is_backed_at(controls[owner], point)
        }))
}

// Whether a point is on another control's visible part, or on a backing that's closed to this one.
pub spec fn is_blocked_by(
  controls: [Control],
  covers: [Cover],
  index: Int,
  other: Int,
  point: Point,
) -> Bool {
  shows(controls, covers, other, point)
    or (backing_shows(controls, covers, other, point) and not may_grow_over(controls, index, other))
}

// Whether a control's backing shows at a point that's in nobody's target.
pub spec fn is_left_over(
  controls: [Control],
  covers: [Cover],
  targets: [Rect?],
  index: Int,
  point: Point,
) -> Bool {
  backing_shows(controls, covers, index, point)
    and not any grown in targets { grown is some(target) and target.has(point) }
}

pub spec fn shows_within(controls: [Control], covers: [Cover], index: Int, rect: Rect) -> Bool {
  opaque

  any point: Point { rect.has(point) and shows(controls, covers, index, point) }
}

pub spec fn encloses(outer: Rect, inner: Rect) -> Bool {
  outer.left <= inner.left
    and inner.right <= outer.right
    and outer.top <= inner.top
    and inner.bottom <= outer.bottom
}

// Whether a rectangle has some pixels, and they're all on a control's visible part.
pub spec fn shows_all_of(controls: [Control], covers: [Cover], index: Int, rect: Rect) -> Bool {
  opaque

  rect.left < rect.right and rect.top < rect.bottom and every point: Point {
    if rect.has(point) { shows(controls, covers, index, point) }
  }
}

// A view is a rectangle of a control's visible part that no larger one contains. A control with
// nothing in front of it has just one, which is all that's drawn of it.
pub spec fn is_view(controls: [Control], covers: [Cover], index: Int, rect: Rect) -> Bool {
  opaque

  shows_all_of(controls, covers, index, rect) and every larger: Rect {
    if shows_all_of(controls, covers, index, larger) and encloses(larger, rect) { larger == rect }
  }
}

// How many pixels of a minimum-sized square fit in a rectangle.
pub spec fn comfort(rect: Rect, minimum: Int) -> Int {
  opaque

  claim if minimum > 0 { 0 <= result <= minimum * minimum }

  min(rect.right - rect.left, minimum) * min(rect.bottom - rect.top, minimum)
}

pub proof fn comfort_rises(small: Rect, large: Rect, minimum: Int) {
  require minimum > 0
  require min(small.width(), minimum) <= large.width(),
    min(small.height(), minimum) <= large.height()

  claim comfort(small, minimum) <= comfort(large, minimum)
  claim if not large.is_empty()
      and (small.width() < min(large.width(), minimum)
        or small.height() < min(large.height(), minimum)) {
    comfort(small, minimum) < comfort(large, minimum)
  }
}

// Whether a target contains a view, and is wider or taller than that only to reach the minimum.
pub spec fn is_grown_from(target: Rect, view: Rect, minimum: Int) -> Bool {
  encloses(target, view)
    and target.right - target.left <= max(view.right - view.left, minimum)
    and target.bottom - target.top <= max(view.bottom - view.top, minimum)
}

// Whether a target is grown from a view, and is as comfortable as any visible rectangle.
pub spec fn is_well_sized(
  controls: [Control],
  covers: [Cover],
  index: Int,
  target: Rect,
  minimum: Int,
) -> Bool {
  opaque

  (any view: Rect {
    is_view(controls, covers, index, view) and is_grown_from(target, view, minimum)
  })
    and every rect: Rect {
      if shows_all_of(controls, covers, index, rect) {
        comfort(rect, minimum) <= comfort(target, minimum)
      }
    }
}

pub spec fn square(n: Int) -> Int {
  opaque

  claim result >= 0 and (result == 0) == (n == 0)

  n * n
}

pub spec fn squared_distance(a: Point, b: Point) -> Int {
  square((a.x - b.x).abs()) + square((a.y - b.y).abs())
}

// The pixel of a rectangle that's nearest to a point.
pub spec fn nearest_in(rect: Rect, point: Point) -> Point {
  Point {
    x: max(rect.left, min(point.x, rect.right - 1)),
    y: max(rect.top, min(point.y, rect.bottom - 1)),
  }
}

// Whether a tap is at least as near to a safe pixel as it is to a risky rectangle.
pub spec fn is_near_miss(point: Point, safe: Point, risky: Rect) -> Bool {
  squared_distance(point, safe) <= squared_distance(point, nearest_in(risky, point))
}

// Whether a risky control that grows from a rectangle has to leave a point alone.
pub spec fn must_avoid(
  controls: [Control],
  covers: [Cover],
  index: Int,
  from: Rect,
  point: Point,
) -> Bool {
  opaque

  0 <= index < controls.size and controls[index].is_risky and any other, control in controls {
    not control.is_risky and any safe: Point {
      is_seen(controls, covers, other, safe) and is_near_miss(point, safe, from)
    }
  }
}

// Whether some of a control's visible part is nearer to a point than any of a safe control's is,
// and than any backing that shows.
pub spec fn beats_safe_controls(
  controls: [Control],
  covers: [Cover],
  index: Int,
  point: Point,
) -> Bool {
  opaque

  any own: Point {
    shows(controls, covers, index, own) and every other, control in controls {
      every safe: Point {
        if not control.is_risky and is_seen(controls, covers, other, safe) {
          squared_distance(point, own) < squared_distance(point, safe)
        }
      }
    }
  }
}

// Whether a point is in a control's clip, and neither covered nor blocked by another control.
pub spec fn is_in_the_open(controls: [Control], covers: [Cover], index: Int, point: Point) -> Bool {
  0 <= index < controls.size
    and controls[index].clip.has(point)
    and not is_covered(controls[index], covers, point)
    and every other in 0..controls.size {
      other == index or not is_blocked_by(controls, covers, index, other, point)
    }
}

// Along one axis, whether a position is in the first half of the way from start to low..high.
spec fn is_in_first_half(position: Int, start: Int, low: Int, high: Int) -> Bool {
  position == start
    or (start < position and position - start <= low - position)
    or (position < start and start - position <= position - (high - 1))
}

// Whether a point lies between a safe pixel and a risky control, and no nearer to the risky one.
pub spec fn is_on_safe_side(point: Point, safe: Point, risky: Control) -> Bool {
  left = max(risky.bounds.left, risky.clip.left)
  top = max(risky.bounds.top, risky.clip.top)
  right = min(risky.bounds.right, risky.clip.right)
  bottom = min(risky.bounds.bottom, risky.clip.bottom)
  is_in_first_half(point.x, safe.x, left, right) and is_in_first_half(point.y, safe.y, top, bottom)
}

// Whether one control may have a point, as far as one other control is concerned.
pub spec fn respects(
  controls: [Control],
  covers: [Cover],
  index: Int,
  other: Int,
  point: Point,
) -> Bool {
  0 <= index < controls.size
    and 0 <= other < controls.size
    and not is_blocked_by(controls, covers, index, other, point)
    and if controls[index].is_risky and not controls[other].is_risky {
      every safe: Point {
        if is_seen(controls, covers, other, safe) {
          not is_on_safe_side(point, safe, controls[index])
        }
      }
    }
}

// Whether a control may have a point, if no other grows there first.
pub spec fn may_take(controls: [Control], covers: [Cover], index: Int, point: Point) -> Bool {
  0 <= index < controls.size
    and controls[index].clip.has(point)
    and not is_covered(controls[index], covers, point)
    and every other in 0..controls.size {
      other == index or respects(controls, covers, index, other, point)
    }
}

// Whether a point is in the target of another control that this one can't expect it from. What a
// risky control has grown into doesn't count against a safe one.
pub spec fn is_held(controls: [Control], targets: [Rect?], index: Int, point: Point) -> Bool {
  0 <= index < controls.size and targets.size == controls.size and any other, control in controls {
    other != index
      and (controls[index].is_risky or not control.is_risky)
      and targets[other] is some(target)
      and target.has(point)
  }
}

// Whether a control could have had a rectangle around one of its views as its target.
pub spec fn could_have(
  controls: [Control],
  covers: [Cover],
  targets: [Rect?],
  index: Int,
  view: Rect,
  rect: Rect,
) -> Bool {
  is_view(controls, covers, index, view) and encloses(rect, view) and every point: Point {
    if rect.has(point) {
      is_in_the_open(controls, covers, index, point)
        and not must_avoid(controls, covers, index, view, point)
        and not is_held(controls, targets, index, point)
    }
  }
}

pub spec fn is_full_size(rect: Rect, minimum: Int) -> Bool {
  rect.right - rect.left >= minimum and rect.bottom - rect.top >= minimum
}

// A target is full size if it could have been, and is as comfortable as it could be.
pub spec fn had_no_more_room(
  controls: [Control],
  covers: [Cover],
  targets: [Rect?],
  index: Int,
  target: Rect,
  minimum: Int,
) -> Bool {
  opaque

  0 <= index < controls.size and every view: Rect {
    every rect: Rect {
      if could_have(controls, covers, targets, index, view, rect) {
        (is_full_size(target, minimum) or not is_full_size(rect, minimum))
          and comfort(rect, minimum) <= comfort(target, minimum)
      }
    }
  }
}

// Whether a point is no farther toward a rival than half of the gap to it. A rival that's off a
// corner lies in two directions, and its gap is the larger of the two.
pub spec fn is_on_own_half(point: Point, own: Rect, rival: Rect) -> Bool {
  across = max(rival.left - own.right, own.left - rival.right)
  down = max(rival.top - own.bottom, own.top - rival.bottom)
  gap = max(across, down)
  (own.left < rival.right or 2 * (own.left - point.x) <= gap)
    and (rival.left < own.right or 2 * (point.x + 1 - own.right) <= gap)
    and (own.top < rival.bottom or 2 * (own.top - point.y) <= gap)
    and (rival.top < own.bottom or 2 * (point.y + 1 - own.bottom) <= gap)
}

// Whether another control has a right to a point, whatever this one needs. One of the same kind
// has all that's past the middle of a gap between their views, and a safe one has its target,
// against a risky one.
pub spec fn is_owed_to(
  controls: [Control],
  covers: [Cover],
  targets: [Rect?],
  index: Int,
  other: Int,
  point: Point,
) -> Bool {
  if not (0 <= index < controls.size and 0 <= other < controls.size) { return false }
  if controls[index].is_risky == controls[other].is_risky {
    other != index and any own: Rect {
      any rival: Rect {
        is_view(controls, covers, index, own)
          and is_view(controls, covers, other, rival)
          and not is_on_own_half(point, own, rival)
      }
    }
  } else {
    controls[index].is_risky and targets.get(other) is some(some(target)) and target.has(point)
  }
}

// Whether a rectangle around one of a control's views is in the open, and on its own half of every
// gap. Unlike could_have, it doesn't matter where its rivals ended up.
pub spec fn is_own_share(
  controls: [Control],
  covers: [Cover],
  targets: [Rect?],
  index: Int,
  view: Rect,
  share: Rect,
) -> Bool {
  is_view(controls, covers, index, view) and encloses(share, view) and every point: Point {
    if share.has(point) {
      is_in_the_open(controls, covers, index, point)
        and not must_avoid(controls, covers, index, view, point)
        and every other in 0..controls.size {
          not is_owed_to(controls, covers, targets, index, other, point)
        }
    }
  }
}

pub spec fn got_half_of_every_gap(
  controls: [Control],
  covers: [Cover],
  targets: [Rect?],
  index: Int,
  target: Rect,
  minimum: Int,
) -> Bool {
  opaque

  every view: Rect {
    every share: Rect {
      if is_own_share(controls, covers, targets, index, view, share) {
        comfort(share, minimum) <= comfort(target, minimum)
      }
    }
  }
}

// All that would be drawn of a control if nothing were in front of it.
pub spec fn face(control: Control) -> Rect {
  left = max(control.bounds.left, control.clip.left)
  top = max(control.bounds.top, control.clip.top)
  right = max(left, min(control.bounds.right, control.clip.right))
  bottom = max(top, min(control.bounds.bottom, control.clip.bottom))
  Rect { left, top, right, bottom }
}

// Whether a rectangle is a view grown evenly to full size, with any odd pixel left and above.
pub spec fn is_centered_on(rect: Rect, view: Rect, minimum: Int) -> Bool {
  is_full_size(rect, minimum)
    and is_grown_from(rect, view, minimum)
    and 0 <= (view.left - rect.left) - (rect.right - view.right) <= 1
    and 0 <= (view.top - rect.top) - (rect.bottom - view.bottom) <= 1
}

pub spec fn is_centered_if_free(
  controls: [Control],
  covers: [Cover],
  targets: [Rect?],
  index: Int,
  target: Rect,
  minimum: Int,
) -> Bool {
  opaque

  0 <= index < controls.size and every rect: Rect {
    if is_centered_on(rect, face(controls[index]), minimum)
        and could_have(controls, covers, targets, index, face(controls[index]), rect) {
      target == rect
    }
  }
}

// Whether a point of a control's target is past the middle of its gap to a rival. That's the gap on
// an axis where their targets are apart, and otherwise the larger one. An odd pixel belongs to the
// control on the right, or below.
pub spec fn is_past_middle(
  point: Point,
  own: Rect,
  target: Rect,
  rival: Rect,
  rival_target: Rect,
) -> Bool {
  across = max(rival.left - own.right, own.left - rival.right)
  down = max(rival.top - own.bottom, own.top - rival.bottom)
  larger = max(across, down)
  wide = if rival_target.right <= target.left or target.right <= rival_target.left {
    across
  } else {
    larger
  }

  tall = if rival_target.bottom <= target.top or target.bottom <= rival_target.top {
    down
  } else {
    larger
  }

  (rival.right <= own.left and 2 * (own.left - point.x) > wide + 1)
    or (own.right <= rival.left and 2 * (point.x + 1 - own.right) > wide)
    or (rival.bottom <= own.top and 2 * (own.top - point.y) > tall + 1)
    or (own.bottom <= rival.top and 2 * (point.y + 1 - own.bottom) > tall)
}

// Whether a control could have a rectangle as its target, if another left the one that it has.
pub spec fn could_move_to(
  controls: [Control],
  covers: [Cover],
  targets: [Rect?],
  index: Int,
  view: Rect,
  rect: Rect,
  vacated: Rect,
) -> Bool {
  opaque

  is_view(controls, covers, index, view) and encloses(rect, view) and every point: Point {
    if rect.has(point) {
      is_in_the_open(controls, covers, index, point)
        and not must_avoid(controls, covers, index, view, point)
        and (vacated.has(point) or not is_held(controls, targets, index, point))
    }
  }
}

// Whether a control could have a rectangle by taking only what a rival holds past the middle of
// their gap, while that rival moved to one that's as good, and no other control moved.
pub spec fn could_get_back(
  controls: [Control],
  covers: [Cover],
  targets: [Rect?],
  index: Int,
  rect: Rect,
  rival: Int,
  moved: Rect,
  minimum: Int,
) -> Bool {
  0 <= index < controls.size
    and 0 <= rival < controls.size
    and rival != index
    and controls[rival].is_risky == controls[index].is_risky
    and targets.get(index) is some(some(target))
    and targets.get(rival) is some(some(held))
    and (any view: Rect {
      could_move_to(controls, covers, targets, index, view, rect, held)
    })
    and (any view: Rect {
      could_move_to(controls, covers, targets, rival, view, moved, target)
    })
    and comfort(moved, minimum) >= comfort(held, minimum)
    and every point: Point {
      if rect.has(point) {
        not moved.has(point)
          and (not held.has(point)
            or is_past_middle(point, face(controls[rival]), held, face(controls[index]), target))
      }
    }
}

pub spec fn has_nothing_to_get_back(
  controls: [Control],
  covers: [Cover],
  targets: [Rect?],
  index: Int,
  target: Rect,
  minimum: Int,
) -> Bool {
  opaque

  every rival in 0..controls.size {
    every rect: Rect {
      every moved: Rect {
        if could_get_back(controls, covers, targets, index, rect, rival, moved, minimum) {
          comfort(rect, minimum) <= comfort(target, minimum)
        }
      }
    }
  }
}

// A control with no clip isn't held to the plane, though its area is.
pub spec fn is_in_clip(control: Control, tap: Point) -> Bool {
  control.clip == geometry.everywhere or control.clip.has(tap)
}

pub spec fn is_between(pixel: Point, start: Point, end: Point) -> Bool {
  min(start.x, end.x) <= pixel.x <= max(start.x, end.x)
    and min(start.y, end.y) <= pixel.y <= max(start.y, end.y)
}

// How far a pixel's center is to one side of a line, times the line's length.
pub spec fn offset(pixel: Point, start: Point, end: Point) -> Int {
  opaque

  (end.x - start.x) * (pixel.y - start.y) - (end.y - start.y) * (pixel.x - start.x)
}

// A line passes through a rectangle if, between its ends, there's some of that on each side of it.
pub spec fn crosses(start: Point, end: Point, rect: Rect) -> Bool {
  opaque

  // Measured as an offset is.
  pixel_width = (end.x - start.x).abs() + (end.y - start.y).abs()
  (any pixel: Point {
    rect.has(pixel)
      and is_between(pixel, start, end)
      and 2 * offset(pixel, start, end) < pixel_width
  })
    and any pixel: Point {
      rect.has(pixel)
        and is_between(pixel, start, end)
        and 2 * offset(pixel, start, end) > -pixel_width
    }
}

pub spec fn is_cut_off(control: Control, covers: [Cover], tap: Point, pixel: Point) -> Bool {
  any cover in covers {
    cover.layer > control.layer and crosses(tap, pixel, cover.bounds)
  }
}

// Whether a pixel is in an area, and no other in it is nearer to a tap.
pub spec fn is_nearest(pixel: Point, pieces: [Rect], tap: Point) -> Bool {
  (any piece in pieces { piece.has(pixel) }) and every piece in pieces {
    every other: Point {
      if piece.has(other) { squared_distance(tap, pixel) <= squared_distance(tap, other) }
    }
  }
}

// Whether a control may have a tap that missed, by way of a pixel of its area.
pub spec fn may_forgive(
  controls: [Control],
  covers: [Cover],
  index: Int,
  pieces: [Rect],
  tap: Point,
  tolerance: Int,
  pixel: Point,
) -> Bool {
  opaque

  0 <= index < controls.size
    and is_nearest(pixel, pieces, tap)
    and squared_distance(tap, pixel) <= tolerance * tolerance
    and is_in_clip(controls[index], tap)
    and not is_cut_off(controls[index], covers, tap, pixel)
    and (not controls[index].is_risky or beats_safe_controls(controls, covers, index, tap))
}
