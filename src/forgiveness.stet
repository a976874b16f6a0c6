// Decides whether a control may have a tap that missed its hit area.

import ./distance
import ./geometry { Point, Rect }
import ./region
import ./rules { squared_distance }
import ./scene { Control, Cover, Layout }

pub type Tolerance = Int where 0 <= it <= 65_535

// Whether a squared distance is the least to the safe ones among the first few controls.
pub spec fn is_distance_to_safe(least: i128?, layout: Layout, tap: Point, count: Int) -> Bool {
  (every index, control in layout.controls {
    every pixel: Point {
      if index < count and not control.is_risky and region.has(layout.seen[index], pixel) {
        least is some(squared) and squared <= squared_distance(tap, pixel)
      }
    }
  })
    and if least is some(squared) {
      any index, control in layout.controls {
        not control.is_risky and any pixel: Point {
          region.has(layout.seen[index], pixel) and squared == squared_distance(tap, pixel)
        }
      }
    }
}

// The squared distance to what can be seen of the safe controls, or none if nothing can.
pub fn distance_to_safe(layout: Layout, tap: Point) -> i128? {
  require distance.is_measurable(tap)

  claim is_distance_to_safe(result, layout, tap, layout.controls.size)

  var least: i128? = none
  for index, control in layout.controls {
    invariant is_distance_to_safe(least, layout, tap, index)  // Of the controls so far.

    if not control.is_risky and distance.to_region(tap, layout.seen[index]) is some(squared) {
      least = min(squared, least else squared)
    }
  }

  least
}

// Returns the squared distance from a tap to a control's area, or none if it may not have the tap.
// A tolerance doesn't lift the rules that its growth had to keep.
pub fn forgivable_miss(
  layout: Layout,
  index: Size,
  pieces: [Rect],
  tap: Point,
  tolerance: Tolerance,
  to_safe: i128?,
) -> i128? {
  require index < layout.controls.size, distance.is_measurable(tap)
  proved require is_distance_to_safe(to_safe, layout, tap, layout.controls.size)

  claim result is none or any pixel: Point {
    rules.may_forgive(layout.controls, layout.covers, index, pieces, tap, tolerance, pixel)
  }

  claim every pixel: Point {
    if rules.may_forgive(layout.controls, layout.covers, index, pieces, tap, tolerance, pixel) {
      result is some(squared) and squared == squared_distance(tap, pixel)
    }
  }

  control = layout.controls[index]
  if control.clip != geometry.everywhere and not control.clip.has(tap) { return none }

  miss = try distance.to_region(tap, pieces)
  if miss > tolerance * tolerance { return none }
  if control.is_risky and not beats_safe_controls(layout, index, tap, to_safe) { return none }

  for piece in pieces {
    if distance.to_rect(tap, piece) == miss
        and not is_cut_off(control, layout.covers, tap, distance.nearest_pixel(piece, tap)) {
      return miss
    }
  }

  none
}

fn beats_safe_controls(layout: Layout, index: Size, tap: Point, to_safe: i128?) -> Bool {
  require index < layout.controls.size, layout.controls[index].is_risky, distance.is_measurable(tap)
  proved require is_distance_to_safe(to_safe, layout, tap, layout.controls.size)

  claim result == rules.beats_safe_controls(layout.controls, layout.covers, index, tap)

  own = distance.to_region(tap, layout.seen[index]) else return false
  safe = to_safe else return true
  own < safe
}

// Whether a cover over a control lies on the line from a tap to one of its pixels.
fn is_cut_off(control: Control, covers: [Cover], tap: Point, pixel: Point) -> Bool {
  require distance.is_measurable(tap), distance.is_measurable(pixel)

  claim result == rules.is_cut_off(control, covers, tap, pixel)

  covers.any(cover => cover.layer > control.layer and distance.crosses(tap, pixel, cover.bounds))
}
