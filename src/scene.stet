// What's on the screen, and how much of each control can be seen.

import ./geometry { Rect }
import ./region

// Something that can be tapped. It's drawn over the controls on lower layers, and over those that
// come before it on its own layer.
pub data Control {
  bounds: Rect,
  layer: Int = 0,
  clip: Rect = geometry.everywhere,  // It's neither drawn nor tapped outside this.
  is_risky: Bool = false,
}

// A surface, such as a sheet or a toolbar, that hides and blocks the controls on lower layers.
// The controls on its own layer sit on top of it.
pub data Cover { bounds: Rect, layer: Int }

// The rectangle that would be seen if nothing were in front of it.
pub fn Control.clipped_bounds(self) -> Rect { @bounds.intersection(@clip) }

pub fn Cover.is_over(self, control: Control) -> Bool { @layer > control.layer }

// Returns the rectangles that hide some of a control.
pub fn in_front_of(controls: [Control], covers: [Cover], index: Size) -> List<Rect> {
  require index < controls.size

  control = controls[index]
  face = control.clipped_bounds()
  var in_front = List<Rect>()
  if face.is_empty() { return in_front }

  for cover in covers {
    if cover.is_over(control) and cover.bounds.overlaps(face) { in_front.push(cover.bounds) }
  }

  for at, other in controls {
    if other.bounds.overlaps(face) and (other.layer, at) > (control.layer, index) {
      in_front.push(other.clipped_bounds())
    }
  }

  in_front
}

// Returns what can be seen of a control, as rectangles that don't overlap.
pub fn visible_part(controls: [Control], covers: [Cover], index: Size) -> List<Rect> {
  require index < controls.size

  face = controls[index].clipped_bounds()
  if face.is_empty() { return [] }

  var pieces: List<Rect> = [face]
  for hole in in_front_of(controls, covers, index) { pieces = region.without(pieces, hole) }
  pieces
}
