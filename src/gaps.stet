// The gap between two rivals, and each one's half of it.
//
// Growth halves a gap in two ways, and swapping one for the other would change answers.
//
// `assured_half` is what a control may take by force, whatever that costs its rival. The rival then
// goes back to the visible rectangle that it started from, so this measures between those, which
// never overlap. It can't depend on the targets, or taking halves back might never end. And it
// rounds down, so that nobody is pushed out over an odd pixel.
//
// `kept_half` judges targets that have grown, by the rule that a caller can check. So it measures
// between bounds, within their clips, and looks at where the targets meet. It gives an odd pixel to
// the control on the right, or below, as inflating does.

import ./geometry { Length, Point, Rect }
import ./rules

// The columns and the rows between two rectangles. Each is negative if they have some in common.
fn between(a: Rect, b: Rect) -> (Int, Int) {
  (max(a.left - b.right, b.left - a.right), max(a.top - b.bottom, b.top - a.bottom))
}

// The pixels between two rectangles, on the axis where there are more.
pub fn larger(a: Rect, b: Rect) -> Int {
  (across, down) = between(a, b)
  max(across, down)
}

// Returns all that's no farther toward a rival than half of the larger gap, rounded down.
pub fn assured_half(start: Rect, rival_start: Rect) -> Rect {
  gap = max(0, larger(start, rival_start))
  half_of(start, rival_start, gap, gap, has_odd_pixel: false)
}

// Returns the part of a control's target that isn't past the middle of its gap to a rival. That's
// the gap on an axis where the targets are apart, and otherwise the larger one.
pub fn kept_half(target: Rect, face: Rect, rival_face: Rect, rival_target: Rect) -> Rect {
  claim every point: Point {
    result.has(point)
      == (target.has(point)
        and not rules.is_past_middle(point, face, target, rival_face, rival_target))
  }

  (across, down) = between(face, rival_face)
  (between_across, between_down) = between(target, rival_target)
  wide = if between_across >= 0 { across } else { max(across, down) }
  tall = if between_down >= 0 { down } else { max(across, down) }
  target.intersection(half_of(face, rival_face, max(0, wide), max(0, tall), has_odd_pixel: true))
}

// Returns all that's no farther toward a rival than half of these gaps. If it's off to one side
// that limits one edge, and if it's off a corner, two. Only a left or top edge takes an odd pixel.
fn half_of(own: Rect, rival: Rect, across: Length, down: Length, has_odd_pixel: Bool) -> Rect {
  odd = if has_odd_pixel { 1 } else { 0 }
  var half = geometry.everywhere
  if rival.right <= own.left { half.left = max(half.left, own.left - (across + odd) / 2) }
  if own.right <= rival.left { half.right = min(half.right, own.right + across / 2) }
  if rival.bottom <= own.top { half.top = max(half.top, own.top - (down + odd) / 2) }
  if own.bottom <= rival.top { half.bottom = min(half.bottom, own.bottom + down / 2) }
  half
}
