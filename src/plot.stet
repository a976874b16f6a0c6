// The room that each control may grow in, before any of it is shared out.

import ./geometry { Point, Rect }
import ./region
import ./rules
import ./scene { Control, Cover }

// The side of the square that a finger needs. Targets grow a pixel at a time, so the upper limit,
// which is wider than any screen, bounds the work.
pub type MinimumSize = Int where 1 <= it <= 65_535

pub data Plot {
  anchors: List<Rect>,  // The maximal visible rectangles. The target has to contain one.
  reach: Rect,          // The target stays inside this.
  walls: List<Rect>,    // The target stays out of these.
  is_risky: Bool = false,
}

pub fn Plot.allows(self, target: Rect) -> Bool {
  @reach.contains(target) and not @walls.any(wall => wall.overlaps(target))
}

pub spec fn Plot.is_open(self, point: Point) -> Bool {
  @reach.has(point) and not region.has(@walls, point)
}

// Whether a target is joined to the control, and all open. A hidden control's target isn't used.
pub spec fn Plot.fits(self, target: Rect) -> Bool {
  (@anchors.is_empty() or @anchors.any(anchor => target.contains(anchor))) and every point: Point {
    if target.has(point) { @is_open(point) }
  }
}

// The anchors are exactly the control's visible part, which is all open, and nothing is open that
// the control mustn't have.
pub spec fn Plot.is_right_for(self, controls: [Control], covers: [Cover], index: Int) -> Bool {
  scene.is_visible_part(@anchors, controls, covers, index)
    and (every point: Point {
      if region.has(@anchors, point) { @is_open(point) }
    })
    and every point: Point {
      if @is_open(point) { rules.may_take(controls, covers, index, point) }
    }
}

pub proof fn shows_in_target(
  own: Plot,
  target: Rect,
  controls: [Control],
  covers: [Cover],
  index: Int,
) {
  require own.is_right_for(controls, covers, index), own.fits(target)

  claim own.anchors.is_empty() or rules.shows_within(controls, covers, index, target)

  if own.anchors.first_where(anchor => target.contains(anchor)) is some(inside) {
    prove target.has(inside.corner()) and rules.shows(controls, covers, index, inside.corner())
  }
}

pub spec fn are_visible_parts(visible: [List<Rect>], controls: [Control], covers: [Cover]) -> Bool {
  every index, pieces in visible { scene.is_visible_part(pieces, controls, covers, index) }
}

// Returns one control's plot, given the visible part of every control.
pub fn survey(
  controls: [Control],
  covers: [Cover],
  visible: [List<Rect>],
  index: Size,
  minimum: MinimumSize,
) -> Plot {
  require index < controls.size, visible.size == controls.size
  proved require are_visible_parts(visible, controls, covers)

  claim result.is_right_for(controls, covers, index)
  claim result.anchors.is_empty() == visible[index].is_empty()

  if visible[index].is_empty() {
    return Plot { anchors: [], reach: geometry.nowhere, walls: [] }
  }

  prove rules.shows(controls, covers, index, visible[index][0].corner())
  control = controls[index]
  reach = control.clipped_bounds().widened(minimum, control.clip)
  var walls = scene.covering(covers, control, reach)
  for other, pieces in visible {
    invariant every point: Point {
      if rules.shows(controls, covers, index, point) { not region.has(walls, point) }
    }

    invariant every point: Point {
      if reach.has(point) and not region.has(walls, point) {
        not rules.is_covered(control, covers, point) and every done in 0..other {
          done == index or rules.respects(controls, covers, index, done, point)
        }
      }
    }

    if other == index { continue }

    // A near miss on a safe control mustn't set off a risky one, even if the safe one is so large
    // that it has no use for its half of the gap.
    keeps_away = control.is_risky and not controls[other].is_risky
    walls.append(walls_around(pieces, control, reach, keeps_away))
  }

  Plot { anchors: anchors_of(controls, covers, index), reach, walls, is_risky: control.is_risky }
}

// Returns the walls that keep a control off another's visible pieces.
fn walls_around(pieces: [Rect], control: Control, reach: Rect, keeps_away: Bool) -> List<Rect> {
  proved require not control.clipped_bounds().is_empty()

  claim every point: Point {
    if reach.has(point) and region.has(pieces, point) { region.has(result, point) }
  }

  claim every point: Point {
    if rules.is_drawn_at(control, point) and region.has(result, point) { region.has(pieces, point) }
  }

  claim every point: Point {
    every safe: Point {
      if keeps_away
          and reach.has(point)
          and region.has(pieces, safe)
          and rules.is_on_safe_side(point, safe, control) {
        region.has(result, point)
      }
    }
  }

  var walls = List<Rect>()
  for piece in pieces {
    wall = if keeps_away { piece.halfway_to(control.clipped_bounds()) } else { piece }
    if wall.overlaps(reach) { walls.push(wall) }
  }

  walls
}

fn anchors_of(controls: [Control], covers: [Cover], index: Size) -> List<Rect> {
  require index < controls.size
  proved require not controls[index].clipped_bounds().is_empty()

  claim scene.is_visible_part(result, controls, covers, index)

  face = controls[index].clipped_bounds()
  holes = scene.in_front_of(controls, covers, index)
  var anchors: List<Rect> = [face]
  for at, hole in holes {
    invariant region.none_empty(anchors)
    invariant every point: Point {
      region.has(anchors, point) == (face.has(point) and not region.has(holes[..at], point))
    }

    anchors = region.maximal_without(anchors, hole)
  }

  anchors
}
