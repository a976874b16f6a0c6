// Grows small controls into larger, invisible hit areas.

pub module

import ./src/geometry
import ./src/growth
import ./src/plot
import ./src/region
import ./src/scene

pub type Length = geometry.Length

pub type Coordinate = geometry.Coordinate

pub type Point = geometry.Point
pub type Rect = geometry.Rect
pub type Control = scene.Control
pub type Cover = scene.Cover
pub type MinimumSize = plot.MinimumSize

// Where one control can be tapped.
pub data HitArea {
  // The rectangle that the control grew to, or none if it's hidden.
  target: Rect?,
  // The whole area, as rectangles that don't overlap. That's just the target, unless something in
  // front leaves the control's visible part with a shape that isn't a rectangle.
  pieces: List<Rect>,
}

fn hit_area(visible: [Rect], target: Rect) -> HitArea {
  if visible.is_empty() { return HitArea { target: none, pieces: [] } }

  var pieces = region.without(visible, target)
  pieces.push(target)
  HitArea { target, pieces }
}

pub fn HitArea.has(self, point: Point) -> Bool { @pieces.any(piece => piece.has(point)) }

// The hit areas of one screen. A control is known by its index in the list that the map was made
// from, and its area has the same index.
pub type HitMap { pub readonly minimum_size: MinimumSize, pub readonly areas: List<HitArea> }

// Grows each control toward a square of the minimum size.
pub fn HitMap.new(controls: [Control], minimum_size: MinimumSize, covers: [Cover] = []) -> HitMap {
  count = controls.size
  visible = List.filled_by(count, index => scene.visible_part(controls, covers, index))
  plots = List.filled_by(count, at => plot.survey(controls, covers, visible, at, minimum_size))
  targets = growth.grow(plots, minimum_size)
  areas = List.filled_by(count, index => hit_area(visible[index], targets[index]))
  HitMap { minimum_size, areas }
}

// Returns the index of the control that a tap belongs to.
pub fn HitMap.control_at(self, point: Point) -> Size? { @areas.find_where(area => area.has(point)) }

// A control whose target is too narrow or too short, and the size that it did reach.
pub data TooSmall { control: Size, width: Length, height: Length }

// Lists the controls that didn't reach the minimum size, in order. A hidden control isn't listed,
// since nobody aims at it.
pub fn HitMap.too_small(self) -> List<TooSmall> {
  var report = List<TooSmall>()
  for control, area in @areas {
    if area.target is some(target) and min(target.width(), target.height()) < @minimum_size {
      report.push(TooSmall { control, width: target.width(), height: target.height() })
    }
  }

  report
}
