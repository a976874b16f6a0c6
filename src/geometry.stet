// Points and rectangles, in whole pixels. x grows to the right, and y grows downward.

// This leaves room to add and subtract a few coordinates in an Int.
const farthest = 1 << 59

pub type Coordinate = Int where -farthest <= it <= farthest
pub type Length = Int where 0 <= it <= 2 * farthest

pub data Point { x: Int, y: Int }

// Holds the pixels on its left and top edges but not those on its right and bottom ones, so
// rectangles that only touch don't overlap.
pub data Rect { left: Coordinate, top: Coordinate, right: Coordinate, bottom: Coordinate }
  where left <= right and top <= bottom

internal type Side = left | right | top | bottom

pub const everywhere = Rect { left: -farthest, top: -farthest, right: farthest, bottom: farthest }
pub const nowhere = Rect { left: 0, top: 0, right: 0, bottom: 0 }

pub fn Rect.new(x: Coordinate, y: Coordinate, width: Length, height: Length) -> Rect {
  require x + width <= farthest, y + height <= farthest

  Rect { left: x, top: y, right: x + width, bottom: y + height }
}

pub fn Rect.width(self) -> Length { @right - @left }

pub fn Rect.height(self) -> Length { @bottom - @top }

// The width or the height, whichever a side adds to.
internal fn Rect.length(self, side: Side) -> Length {
  if side is :left | :right { @width() } else { @height() }
}

pub fn Rect.is_empty(self) -> Bool { @left == @right or @top == @bottom }

pub fn Rect.has(self, point: Point) -> Bool {
  @left <= point.x < @right and @top <= point.y < @bottom
}

// Proofs name this pixel to show that a rectangle isn't empty.
internal spec fn Rect.corner(self) -> Point { Point { x: @left, y: @top } }

internal spec fn Rect.far_corner(self) -> Point { Point { x: @right - 1, y: @bottom - 1 } }

pub fn Rect.contains(self, other: Rect) -> Bool {
  @left <= other.left and other.right <= @right and @top <= other.top and other.bottom <= @bottom
}

// Whether the two have a pixel in common.
pub fn Rect.overlaps(self, other: Rect) -> Bool {
  max(@top, other.top) < min(@bottom, other.bottom)
    and max(@left, other.left) < min(@right, other.right)
}

// `overlaps` compares edges, but the rules speak of pixels. This links the two.
pub proof fn overlap_shares_pixel(a: Rect, b: Rect) {
  claim a.overlaps(b) == any pixel: Point { a.has(pixel) and b.has(pixel) }

  corner = a.intersection(b).corner()
  prove if a.overlaps(b) { a.has(corner) and b.has(corner) }
}

// Returns the pixels that are in both, which is an empty rectangle if there are none.
pub fn Rect.intersection(self, other: Rect) -> Rect {
  claim every point: Point { result.has(point) == (@has(point) and other.has(point)) }

  left = max(@left, other.left)
  top = max(@top, other.top)
  right = max(left, min(@right, other.right))
  bottom = max(top, min(@bottom, other.bottom))
  Rect { left, top, right, bottom }
}

// Moves each edge out by a margin, but not past the limit.
internal fn Rect.widened(self, margin: Length, limit: Rect) -> Rect {
  Rect {
    left: min(@left, max(@left - margin, limit.left)),
    top: min(@top, max(@top - margin, limit.top)),
    right: max(@right, min(@right + margin, limit.right)),
    bottom: max(@bottom, min(@bottom + margin, limit.bottom)),
  }
}
