// Decides whether a control may have a tap that missed its hit area.

import ./distance
import ./geometry { Point, Rect }
import ./scene { Control, Cover }

pub type Tolerance = Int where 0 <= it <= 65_535

// What a map remembers of its screen. With a private field, callers couldn't compare maps.
pub type Layout {
  pub readonly controls: List<Control>,
  pub readonly covers: List<Cover>,
  // For each control, its visible part and what shows of its backing.
  pub readonly seen: List<List<Rect>>,
} where seen.size == controls.size

pub fn layout_of(controls: [Control], covers: [Cover], take seen: List<List<Rect>>) -> Layout {
  require seen.size == controls.size

  Layout { controls, covers, seen }
}

// The squared distance to what can be seen of the safe controls, or none if nothing can.
pub fn distance_to_safe(layout: Layout, tap: Point) -> i128? {
  require distance.is_measurable(tap)

  var least: i128? = none
  for index, control in layout.controls {
    if not control.is_risky and distance.to_region(tap, layout.seen[index]) is some(squared) {
      least = min(squared, least else squared)
    }
  }

  least
}

// Returns the squared distance from a tap to a control's area, or none if it may not have the tap.
// A tolerance doesn't lift the rules that its growth had to keep.
pub fn forgivable_miss(
  layout: Layout,
  index: Size,
  pieces: [Rect],
  tap: Point,
  tolerance: Tolerance,
  to_safe: i128?,
) -> i128? {
  require index < layout.controls.size, distance.is_measurable(tap)

  control = layout.controls[index]
  if control.clip != geometry.everywhere and not control.clip.has(tap) { return none }

  miss = try distance.to_region(tap, pieces)
  if miss > tolerance * tolerance { return none }

  if control.is_risky and to_safe is some(safe) {
    own = try distance.to_region(tap, layout.seen[index])
    if safe <= own { return none }
  }

  for piece in pieces {
    if distance.to_rect(tap, piece) == miss
        and not is_cut_off(control, layout.covers, tap, distance.nearest_pixel(piece, tap)) {
      return miss
    }
  }

  none
}

// Whether a cover over a control lies on the line from a tap to one of its pixels.
fn is_cut_off(control: Control, covers: [Cover], tap: Point, pixel: Point) -> Bool {
  require distance.is_measurable(tap), distance.is_measurable(pixel)

  covers.any(cover => cover.layer > control.layer and distance.crosses(tap, pixel, cover.bounds))
}
