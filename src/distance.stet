// Straight lines from a tap. Lengths are compared by their squares, so nothing is rounded.

import ./geometry { Point, Rect }

// This is far past every rectangle, and leaves room for a squared distance in an i128.
const farthest = 1 << 60

pub fn is_measurable(point: Point) -> Bool {
  -farthest <= point.x <= farthest and -farthest <= point.y <= farthest
}

pub fn nearest_pixel(rect: Rect, point: Point) -> Point {
  require not rect.is_empty()

  Point { x: point.x.clamp(rect.left, rect.right - 1), y: point.y.clamp(rect.top, rect.bottom - 1) }
}

// The squared distance to a rectangle's nearest pixel, or none if it's empty.
pub fn to_rect(point: Point, rect: Rect) -> i128? {
  require is_measurable(point)

  if rect.is_empty() { return none }

  pixel = nearest_pixel(rect, point)
  across = i128((point.x - pixel.x).abs())
  down = i128((point.y - pixel.y).abs())
  across * across + down * down
}

// The same, for a region.
pub fn to_region(point: Point, pieces: [Rect]) -> i128? {
  require is_measurable(point)

  var least: i128? = none
  for piece in pieces {
    if to_rect(point, piece) is some(squared) { least = min(squared, least else squared) }
  }

  least
}

// Whether the line between the centers of two different pixels passes through a rectangle.
pub fn crosses(start: Point, end: Point, rect: Rect) -> Bool {
  require is_measurable(start), is_measurable(end)

  // Only the pixels between the two ends count.
  left = max(rect.left, min(start.x, end.x))
  right = min(rect.right - 1, max(start.x, end.x))
  top = max(rect.top, min(start.y, end.y))
  bottom = min(rect.bottom - 1, max(start.y, end.y))
  if left > right or top > bottom { return false }

  // The line misses them if those in the four corners are wholly on the same side of it.
  across = i128(end.x - start.x)
  down = i128(end.y - start.y)
  (at_top, at_bottom) = (across * (top - start.y), across * (bottom - start.y))
  (at_left, at_right) = (down * (left - start.x), down * (right - start.x))
  pixel_width = across.abs() + down.abs()
  2 * (min(at_top, at_bottom) - max(at_left, at_right)) < pixel_width
    and 2 * (min(at_left, at_right) - max(at_top, at_bottom)) < pixel_width
}
