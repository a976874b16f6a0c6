// The room that each control may grow in, before any of it is shared out.

import ./geometry { Point, Rect }
import ./nearness
import ./region
import ./rules
import ./scene { Control, Cover }

// The side of the square that a finger needs. Targets grow a pixel at a time, so the upper limit,
// which is wider than any screen, bounds the work.
pub type MinimumSize = Int where 1 <= it <= 65_535

pub data Plot {
  anchors: List<Rect>,  // The maximal visible rectangles. The target has to contain one.
  reach: Rect,          // The target stays inside this.
  walls: List<Rect>,    // The target stays out of these.
  shunned: List<Rect>,  // Each pixel of the target is nearer to that anchor than to any of these.
  is_risky: Bool = false,
}

pub fn Plot.allows(self, target: Rect) -> Bool {
  @reach.contains(target)
    and not @walls.any(wall => wall.overlaps(target))
    and (@shunned.is_empty()
      or @anchors.any(
        anchor => target.contains(anchor) and nearness.is_clear(target, anchor, @shunned)
      ))
}

pub spec fn Plot.is_open(self, point: Point) -> Bool {
  @reach.has(point) and not region.has(@walls, point)
}

// Whether a target is joined to the control, and all open. A hidden control's target isn't used.
pub spec fn Plot.fits(self, target: Rect) -> Bool {
  (@anchors.is_empty() or @anchors.any(anchor => target.contains(anchor))) and every point: Point {
    if target.has(point) { @is_open(point) }
  }
}

// The anchors are exactly the control's visible part, which is all open, and nothing is open that
// the control mustn't have.
pub spec fn Plot.is_right_for(self, controls: [Control], covers: [Cover], index: Int) -> Bool {
  scene.is_visible_part(@anchors, controls, covers, index)
    and (every point: Point {
      if region.has(@anchors, point) { @is_open(point) }
    })
    and every point: Point {
      if @is_open(point) { rules.may_take(controls, covers, index, point) }
    }
}

pub proof fn shows_in_target(
  own: Plot,
  target: Rect,
  controls: [Control],
  covers: [Cover],
  index: Int,
) {
  require own.is_right_for(controls, covers, index), own.fits(target)

  claim own.anchors.is_empty() or rules.shows_within(controls, covers, index, target)

  if own.anchors.first_where(anchor => target.contains(anchor)) is some(inside) {
    prove target.has(inside.corner()) and rules.shows(controls, covers, index, inside.corner())
  }
}

pub spec fn are_visible_parts(visible: [List<Rect>], controls: [Control], covers: [Cover]) -> Bool {
  every index, pieces in visible { scene.is_visible_part(pieces, controls, covers, index) }
}

// Returns one control's plot, given the visible part of every control.
pub fn survey(
  controls: [Control],
  covers: [Cover],
  visible: [List<Rect>],
  index: Size,
  minimum: MinimumSize,
) -> Plot {
  require index < controls.size, visible.size == controls.size
  proved require are_visible_parts(visible, controls, covers)

  claim result.is_right_for(controls, covers, index)
  claim result.anchors.is_empty() == visible[index].is_empty()

  if visible[index].is_empty() {
    return Plot { anchors: [], reach: geometry.nowhere, walls: [], shunned: [] }
  }

  prove rules.shows(controls, covers, index, visible[index][0].corner())
  control = controls[index]
  reach = control.clipped_bounds().widened(minimum, control.clip)
  anchors = anchors_of(controls, covers, index)
  var walls = scene.covering(covers, control, reach), shunned = List<Rect>()
  for other, pieces in visible {
    invariant every point: Point {
      if rules.shows(controls, covers, index, point) { not region.has(walls, point) }
    }

    invariant every point: Point {
      if reach.has(point) and not region.has(walls, point) {
        not rules.is_covered(control, covers, point) and every done in 0..other {
          done == index or rules.respects(controls, covers, index, done, point)
        }
      }
    }

    if other == index { continue }

    // A near miss on a safe control mustn't set off a risky one, even if the safe one is so large
    // that it has no use for the space.
    keeps_away = control.is_risky and not controls[other].is_risky
    for piece in pieces {
      if piece.overlaps(reach) { walls.push(piece) }
      if keeps_away and not anchors.all(anchor => nearness.is_nearer(reach, anchor, piece)) {
        shunned.push(piece)
      }
    }
  }

  Plot { anchors, reach, walls, shunned, is_risky: control.is_risky }
}

fn anchors_of(controls: [Control], covers: [Cover], index: Size) -> List<Rect> {
  require index < controls.size
  proved require not controls[index].clipped_bounds().is_empty()

  claim scene.is_visible_part(result, controls, covers, index)

  face = controls[index].clipped_bounds()
  holes = scene.in_front_of(controls, covers, index)
  var anchors: List<Rect> = [face]
  for at, hole in holes {
    invariant region.none_empty(anchors)
    invariant every point: Point {
      region.has(anchors, point) == (face.has(point) and not region.has(holes[..at], point))
    }

    anchors = region.maximal_without(anchors, hole)
  }

  anchors
}
