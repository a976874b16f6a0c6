// Grows small controls into larger, invisible hit areas.

pub module

import ./src/geometry
import ./src/scene

pub type Length = geometry.Length

pub type Coordinate = geometry.Coordinate

pub type Point = geometry.Point
pub type Rect = geometry.Rect
pub type Control = scene.Control
pub type Cover = scene.Cover

// Where one control can be tapped.
pub data HitArea {
  pieces: List<Rect>,  // These don't overlap. There are none if the control is hidden.
}

pub fn HitArea.has(self, point: Point) -> Bool { @pieces.any(piece => piece.has(point)) }

// The hit areas of one screen. A control is known by its index in the list that the map was made
// from, and its area has the same index.
pub type HitMap { pub readonly areas: List<HitArea> }

pub fn HitMap.new(controls: [Control], covers: [Cover] = []) -> HitMap {
  areas = List.filled_by(controls.size, index => HitArea {
    pieces: scene.visible_part(controls, covers, index),
  })

  HitMap { areas }
}

// Returns the index of the control that a tap belongs to.
pub fn HitMap.control_at(self, point: Point) -> Size? { @areas.find_where(area => area.has(point)) }
