// Why one pixel decides whether a whole rectangle is nearer.

part of nearness

pub proof fn squares_rise(low: Int, high: Int) {
  claim if 0 <= low <= high { square(low) <= square(high) }
  claim if 0 <= low < high { square(low) < square(high) }
}

// The same step adds more to the square of a larger number.
proof fn squares_rise_faster(a: Int, next_a: Int, b: Int, next_b: Int) {
  require 0 <= a <= b, b <= next_b, 0 <= next_a <= a + (next_b - b)

  claim square(next_a) - square(a) <= square(next_b) - square(b)
}

// Outside `own`, the lead falls with distance if `other` sticks out on that side. Otherwise it's
// never less than it is inside.
proof fn lead_is_least_at(
  inner: Coordinate,
  end: Coordinate,
  at: Coordinate,
  own: Span,
  other: Span,
) {
  require inner == other.first.clamp(own.first, own.last)
  require own.has(at) or end <= at < own.first or own.last < at <= end

  claim min(exact_lead(inner, own, other), exact_lead(end, own, other))
    <= exact_lead(at, own, other)

  sticks_out = if at < own.first { other.first < own.first } else { own.last < other.last }
  if own.has(at) {
    squares_rise(other.distance(inner), other.distance(at))
  } else if not sticks_out {
    squares_rise_faster(0, own.distance(at), other.distance(inner), other.distance(at))
  } else if other.distance(at) <= own.distance(at) {
    squares_rise_faster(
      other.distance(at),
      other.distance(end),
      own.distance(at),
      own.distance(end),
    )
  } else {
    // Moving out brings `other` nearer, or else passes it, and then it's still the nearer one.
    squares_rise(other.distance(end), own.distance(end))
    squares_rise(other.distance(end), other.distance(at))
  }
}

spec fn total_lead(point: Point, anchor: Rect, other: Rect) -> Int {
  require geometry.everywhere.has(point), not anchor.is_empty(), not other.is_empty()

  exact_lead(point.x, columns(anchor), columns(other))
    + exact_lead(point.y, rows(anchor), rows(other))
}

proof fn lead_decides(point: Point, anchor: Rect, other: Rect) {
  require geometry.everywhere.has(point), not anchor.is_empty(), not other.is_empty()

  claim is_near_miss(point, anchor, other) == (total_lead(point, anchor, other) <= 0)

  nearest = rules.nearest_in(other, point)
  prove other.has(nearest)
    and rules.is_near_miss(point, nearest, anchor) == (total_lead(point, anchor, other) <= 0)
  prove every safe: Point {
    if other.has(safe) and rules.is_near_miss(point, safe, anchor) {
      total_lead(point, anchor, other) <= 0
    }
  } by {
    squares_rise(columns(other).distance(point.x), (point.x - safe.x).abs())
    squares_rise(rows(other).distance(point.y), (point.y - safe.y).abs())
  }
}

proof fn far_pieces_are_no_threat(rect: Rect, anchor: Rect, other: Rect) {
  require rect.contains(anchor), not anchor.is_empty()

  claim if other.is_empty() or gaps.larger(rect, other) >= overhang(rect, anchor) {
    has_no_near_miss(rect, anchor, other)
  }

  if not other.is_empty() and gaps.larger(rect, other) >= overhang(rect, anchor) {
    prove every point: Point {
      if rect.has(point) { not is_near_miss(point, anchor, other) }
    } by {
      across = columns(anchor).distance(point.x)
      down = rows(anchor).distance(point.y)
      farther = max(columns(other).distance(point.x), rows(other).distance(point.y))
      lead_decides(point, anchor, other)
      squares_rise(across + down, farther)
    }
  }
}
