// The room that each control may grow in, before any of it is shared out.

import ./geometry { Rect }
import ./region
import ./scene { Control, Cover }

// The side of the square that a finger needs. Targets grow a pixel at a time, so the upper limit,
// which is wider than any screen, bounds the work.
pub type MinimumSize = Int where 1 <= it <= 65_535

pub data Plot {
  anchors: List<Rect>,  // The maximal visible rectangles. The target has to contain one.
  reach: Rect,          // The target stays inside this.
  walls: List<Rect>,    // The target stays out of these.
  is_risky: Bool = false,
}

pub fn Plot.allows(self, target: Rect) -> Bool {
  @reach.contains(target) and not @walls.any(wall => wall.overlaps(target))
}

// Returns one control's plot, given the visible part of every control.
pub fn survey(
  controls: [Control],
  covers: [Cover],
  visible: [List<Rect>],
  index: Size,
  minimum: MinimumSize,
) -> Plot {
  require index < controls.size, visible.size == controls.size

  if visible[index].is_empty() {
    return Plot { anchors: [], reach: geometry.nowhere, walls: [] }
  }

  control = controls[index]
  face = control.clipped_bounds()
  reach = face.widened(minimum, control.clip)
  var walls = List<Rect>()
  for cover in covers {
    if cover.is_over(control) and cover.bounds.overlaps(reach) { walls.push(cover.bounds) }
  }

  for other, pieces in visible {
    if other == index { continue }

    // A near miss on a safe control mustn't set off a risky one, even if the safe one is so large
    // that it has no use for its half of the gap.
    keeps_away = control.is_risky and not controls[other].is_risky
    for piece in pieces {
      wall = if keeps_away { piece.halfway_to(face) } else { piece }
      if wall.overlaps(reach) { walls.push(wall) }
    }
  }

  var anchors: List<Rect> = [face]
  for hole in scene.in_front_of(controls, covers, index) {
    anchors = region.maximal_without(anchors, hole)
  }

  Plot { anchors, reach, walls, is_risky: control.is_risky }
}
