// Straight lines from a tap. Lengths are compared by their squares, so nothing is rounded.

import ./geometry { Point, Rect }
import ./nearness
import ./region
import ./rules { squared_distance }

// This is far past every rectangle, and leaves room for a squared distance in an i128.
const farthest = 1 << 60

pub fn is_measurable(point: Point) -> Bool {
  -farthest <= point.x <= farthest and -farthest <= point.y <= farthest
}

pub fn nearest_pixel(rect: Rect, point: Point) -> Point {
  require not rect.is_empty()

  Point { x: point.x.clamp(rect.left, rect.right - 1), y: point.y.clamp(rect.top, rect.bottom - 1) }
}

// The squared distance to a rectangle's nearest pixel, or none if it's empty.
pub fn to_rect(point: Point, rect: Rect) -> i128? {
  require is_measurable(point)

  claim (result is none) == rect.is_empty()
  claim if result is some(squared) {
    squared == squared_distance(point, nearest_pixel(rect, point))
  }

  claim every other: Point {
    if rect.has(other) and other != nearest_pixel(rect, point) {
      result is some(squared) and squared < squared_distance(point, other)
    }
  } by {
    nearest = nearest_pixel(rect, point)
    nearness.squares_rise((point.x - nearest.x).abs(), (point.x - other.x).abs())

    // It's the nearest on each axis by itself.
    nearness.squares_rise((point.y - nearest.y).abs(), (point.y - other.y).abs())
  }

  if rect.is_empty() { return none }

  pixel = nearest_pixel(rect, point)
  across = i128((point.x - pixel.x).abs())
  down = i128((point.y - pixel.y).abs())
  across * across + down * down
}

spec fn is_least(least: i128?, point: Point, pieces: [Rect]) -> Bool {
  squared = least else return every pixel: Point { not region.has(pieces, pixel) }
  any pixel: Point {
    rules.is_nearest(pixel, pieces, point) and squared == squared_distance(point, pixel)
  }
}

// The squared distance to a region's nearest pixel, or none if it has none.
pub fn to_region(point: Point, pieces: [Rect]) -> i128? {
  require is_measurable(point)

  claim is_least(result, point, pieces)

  var least: i128? = none
  for at, piece in pieces {
    invariant is_least(least, point, pieces[..at])

    if to_rect(point, piece) is some(squared) { least = min(squared, least else squared) }
  }

  least
}

// Whether the line between the centers of two different pixels passes through a rectangle.
pub fn crosses(start: Point, end: Point, rect: Rect) -> Bool {
  require is_measurable(start), is_measurable(end)

  claim result == rules.crosses(start, end, rect)

  // Only the pixels between the two ends count.
  left = max(rect.left, min(start.x, end.x))
  right = min(rect.right - 1, max(start.x, end.x))
  top = max(rect.top, min(start.y, end.y))
  bottom = min(rect.bottom - 1, max(start.y, end.y))
  if left > right or top > bottom { return false }

  // Of those, these two stick out farthest on each side of the line.
  (high_x, low_x) = if end.y < start.y { (right, left) } else { (left, right) }
  (high_y, low_y) = if end.x < start.x { (top, bottom) } else { (bottom, top) }
  high = Point { x: high_x, y: high_y }
  low = Point { x: low_x, y: low_y }
  prove every pixel: Point {
    if rect.has(pixel) and rules.is_between(pixel, start, end) {
      rules.offset(low, start, end)
        <= rules.offset(pixel, start, end)
        <= rules.offset(high, start, end)
    }
  } by {
    offset_rises(low, pixel, start, end)
    offset_rises(pixel, high, start, end)
  }

  pixel_width = (end.x - start.x).abs() + (end.y - start.y).abs()
  2 * offset(low, start, end) < pixel_width and 2 * offset(high, start, end) > -pixel_width
}

fn offset(pixel: Point, start: Point, end: Point) -> i128 {
  require is_measurable(pixel), is_measurable(start), is_measurable(end)

  claim result == rules.offset(pixel, start, end)

  i128(end.x - start.x) * (pixel.y - start.y) - i128(end.y - start.y) * (pixel.x - start.x)
}

proof fn offset_rises(low: Point, high: Point, start: Point, end: Point) {
  require if end.y < start.y { low.x <= high.x } else { high.x <= low.x }
  require if end.x < start.x { high.y <= low.y } else { low.y <= high.y }

  claim rules.offset(low, start, end) <= rules.offset(high, start, end)
}
