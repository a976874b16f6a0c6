// Keeps a risky control's target to the pixels that are nearer to it than to any safe control.
// Distances are straight lines. They're compared by their squares, so nothing is rounded.

part proofs/nearness

import ./gaps
import ./geometry { Coordinate, Length, Point, Rect }
import ./rules { square }

// The pixels from first to last, along one axis.
type Span { first: Coordinate, last: Coordinate } where first <= last

fn columns(rect: Rect) -> Span {
  require not rect.is_empty()

  Span { first: rect.left, last: rect.right - 1 }
}

fn rows(rect: Rect) -> Span {
  require not rect.is_empty()

  Span { first: rect.top, last: rect.bottom - 1 }
}

fn Span.distance(self, position: Coordinate) -> Int {
  max(0, max(@first - position, position - @last))
}

fn Span.squared_distance(self, position: Coordinate) -> i128 {
  claim result == square(@distance(position))

  i128(@distance(position)) * i128(@distance(position))
}

// How much nearer a position is to one span than to another.
fn lead(position: Coordinate, own: Span, other: Span) -> i128 {
  other.squared_distance(position) - own.squared_distance(position)
}

spec fn Span.has(self, position: Int) -> Bool { @first <= position <= @last }

spec fn exact_lead(position: Coordinate, own: Span, other: Span) -> Int {
  square(other.distance(position)) - square(own.distance(position))
}

// Returns the position where `own` has the least lead.
fn weakest(span: Span, own: Span, other: Span) -> Coordinate {
  proved require span.has(own.first) and span.has(own.last)

  claim span.has(result)
  claim every at: Coordinate {
    if span.has(at) { exact_lead(result, own, other) <= exact_lead(at, own, other) }
  } by {
    inner = other.first.clamp(own.first, own.last)
    lead_is_least_at(inner, if at < own.first { span.first } else { span.last }, at, own, other)
  }

  var position = other.first.clamp(own.first, own.last)
  if lead(span.first, own, other) < lead(position, own, other) { position = span.first }
  if lead(span.last, own, other) < lead(position, own, other) { position = span.last }
  position
}

// Whether a point is at least as near to another rectangle as it is to the anchor.
pub spec fn is_near_miss(point: Point, anchor: Rect, other: Rect) -> Bool {
  opaque

  any safe: Point { other.has(safe) and rules.is_near_miss(point, safe, anchor) }
}

pub spec fn is_shunned(point: Point, anchor: Rect, shunned: [Rect]) -> Bool {
  any piece in shunned { is_near_miss(point, anchor, piece) }
}

spec fn has_no_near_miss(rect: Rect, anchor: Rect, other: Rect) -> Bool {
  every point: Point {
    if rect.has(point) { not is_near_miss(point, anchor, other) }
  }
}

pub spec fn keeps_clear(rect: Rect, anchor: Rect, shunned: [Rect]) -> Bool {
  every point: Point {
    if rect.has(point) { not is_shunned(point, anchor, shunned) }
  }
}

// No pixel of a rectangle is farther than this from the anchor inside it.
fn overhang(rect: Rect, anchor: Rect) -> Int {
  max(anchor.left - rect.left, rect.right - anchor.right)
    + max(anchor.top - rect.top, rect.bottom - anchor.bottom)
}

// Nothing outside this is as near to a pixel of the rectangle as an anchor inside it is.
pub fn horizon(rect: Rect) -> Rect {
  claim every anchor: Rect {
    every other: Rect {
      if rect.contains(anchor) and not anchor.is_empty() and not other.overlaps(result) {
        has_no_near_miss(rect, anchor, other)
      }
    }
  } by {
    far_pieces_are_no_threat(rect, anchor, other)
  }

  rect.widened(rect.width(), geometry.everywhere).widened(rect.height(), geometry.everywhere)
}

// Whether every pixel of a rectangle is nearer to the anchor inside it than to another rectangle.
pub inline fn is_nearer(rect: Rect, anchor: Rect, other: Rect) -> Bool {
  require rect.contains(anchor), not anchor.is_empty()

  claim result == has_no_near_miss(rect, anchor, other)

  proof far_pieces_are_no_threat(rect, anchor, other)
  other.is_empty()
    or gaps.larger(rect, other) >= overhang(rect, anchor)
    or leads_everywhere(rect, anchor, other)
}

fn leads_everywhere(rect: Rect, anchor: Rect, other: Rect) -> Bool {
  require rect.contains(anchor), not anchor.is_empty(), not other.is_empty()

  claim result == has_no_near_miss(rect, anchor, other)

  x = weakest(columns(rect), columns(anchor), columns(other))
  y = weakest(rows(rect), rows(anchor), rows(other))
  spec worst = Point { x, y }
  prove every point: Point {
    if rect.has(point) {
      is_near_miss(point, anchor, other) == (total_lead(point, anchor, other) <= 0)
    }
  } by {
    lead_decides(point, anchor, other)
  }

  prove rect.has(worst)
    and is_near_miss(worst, anchor, other) == (total_lead(worst, anchor, other) <= 0)
  lead(x, columns(anchor), columns(other)) + lead(y, rows(anchor), rows(other)) > 0
}

// Whether every pixel of a rectangle is nearer to the anchor inside it than to all that's shunned.
pub fn is_clear(rect: Rect, anchor: Rect, shunned: [Rect]) -> Bool {
  claim result == keeps_clear(rect, anchor, shunned)

  shunned.all(piece => is_nearer(rect, anchor, piece))
}

pub spec fn is_clear_strip(strip: Rect, room: Rect, anchor: Rect, shunned: [Rect]) -> Bool {
  room.contains(strip)
    and strip.contains(anchor)
    and not anchor.is_empty()
    and keeps_clear(strip, anchor, shunned)
}

// Moves a clear strip's left and right edges out as far as it stays clear, within a room.
pub fn widest(strip: Rect, room: Rect, anchor: Rect, shunned: [Rect]) -> Rect {
  proved require is_clear_strip(strip, room, anchor, shunned)

  claim room.contains(result) and result.contains(strip) and keeps_clear(result, anchor, shunned)
  claim every rect: Rect {
    if room.contains(rect) and rect.contains(strip) and keeps_clear(rect, anchor, shunned) {
      result.left <= rect.left and rect.right <= result.right
    }
  } by {
    prove keeps_clear(Rect { ..strip, left: rect.left }, anchor, shunned)
    prove keeps_clear(Rect { ..strip, right: rect.right }, anchor, shunned)
  }

  left = stretched(strip, Rect { ..strip, left: room.left }, anchor, shunned).left
  right = stretched(strip, Rect { ..strip, right: room.right }, anchor, shunned).right
  Rect { ..strip, left, right }
}

// The same, for its top and bottom edges.
pub fn tallest(strip: Rect, room: Rect, anchor: Rect, shunned: [Rect]) -> Rect {
  proved require is_clear_strip(strip, room, anchor, shunned)

  claim room.contains(result) and result.contains(strip) and keeps_clear(result, anchor, shunned)
  claim result.left == strip.left and result.right == strip.right
  claim every rect: Rect {
    if room.contains(rect) and rect.contains(strip) and keeps_clear(rect, anchor, shunned) {
      result.top <= rect.top and rect.bottom <= result.bottom
    }
  } by {
    prove keeps_clear(Rect { ..strip, top: rect.top }, anchor, shunned)
    prove keeps_clear(Rect { ..strip, bottom: rect.bottom }, anchor, shunned)
  }

  top = stretched(strip, Rect { ..strip, top: room.top }, anchor, shunned).top
  bottom = stretched(strip, Rect { ..strip, bottom: room.bottom }, anchor, shunned).bottom
  Rect { ..strip, top, bottom }
}

// How much wider or taller one rectangle is than another, whichever is more.
fn excess(large: Rect, small: Rect) -> Length {
  max(0, max(large.width() - small.width(), large.height() - small.height()))
}

// Widens a clear strip toward a limit by the largest margin that leaves it clear.
fn stretched(strip: Rect, limit: Rect, anchor: Rect, shunned: [Rect]) -> Rect {
  proved require is_clear_strip(strip, limit, anchor, shunned)

  claim limit.contains(result) and result.contains(strip) and keeps_clear(result, anchor, shunned)
  claim every rect: Rect {
    if rect == strip.widened(excess(rect, strip), limit) and keeps_clear(rect, anchor, shunned) {
      result.contains(rect)
    }
  }

  if is_clear(limit, anchor, shunned) { return limit }

  var clear = 0, too_far = excess(limit, strip)
  while too_far - clear > 1 {
    invariant keeps_clear(strip.widened(clear, limit), anchor, shunned)
    invariant not keeps_clear(strip.widened(too_far, limit), anchor, shunned)

    margin = (clear + too_far) / 2
    if is_clear(strip.widened(margin, limit), anchor, shunned) {
      clear = margin
    } else {
      too_far = margin
    }
  }

  strip.widened(clear, limit)
}
