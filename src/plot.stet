// The room that each control may grow in, before any of it is shared out.

import ./fit
import ./geometry { Point, Rect }
import ./nearness
import ./region
import ./rules
import ./scene { Control, Cover }

// The side of the square that a finger needs. Targets grow a pixel at a time, so the upper limit,
// which is wider than any screen, bounds the work.
pub type MinimumSize = Int where 1 <= it <= 65_535

pub data Plot {
  anchors: List<Rect>,  // The maximal visible rectangles. The target has to contain one.
  reach: Rect,          // The target stays inside this.
  walls: List<Rect>,    // The target stays out of these.
  shunned: List<Rect>,  // Each pixel of the target is nearer to that anchor than to any of these.
  is_risky: Bool,
} where every anchor in anchors { not anchor.is_empty() }

pub fn Plot.allows(self, target: Rect) -> Bool {
  @reach.contains(target)
    and not @walls.any(wall => wall.overlaps(target))
    and (@shunned.is_empty()
      or @anchors.any(
        anchor => target.contains(anchor) and nearness.is_clear(target, anchor, @shunned)
      ))
}

pub spec fn Plot.is_open(self, point: Point) -> Bool {
  @reach.has(point) and not region.has(@walls, point)
}

// Whether a target is joined to the control, takes no near miss, and is all open. A hidden
// control's target isn't used.
pub spec fn Plot.fits(self, target: Rect) -> Bool {
  (@anchors.is_empty() or any anchor in @anchors {
    target.contains(anchor) and nearness.keeps_clear(target, anchor, @shunned)
  })
    and every point: Point {
      if target.has(point) { @is_open(point) }
    }
}

pub spec fn Plot.has_room_for_anchors(self) -> Bool {
  every anchor in @anchors {
    @reach.contains(anchor) and nearness.keeps_clear(anchor, anchor, @shunned)
  }
}

// The anchors are exactly the control's visible part, which is all open. Within reach, the walls
// and the shunned pieces rule out just the points that the control mustn't have.
pub spec fn Plot.is_right_for(self, controls: [Control], covers: [Cover], index: Int) -> Bool {
  scene.is_visible_part(@anchors, controls, covers, index)
    and (every point: Point {
      if region.has(@anchors, point) { @is_open(point) }
    })
    and (every point: Point {
      @is_open(point)
        == (@reach.has(point) and rules.is_in_the_open(controls, covers, index, point))
    })
    and @has_room_for_anchors()
    and shuns_near_misses(@shunned, @anchors, @reach, controls, covers, index)
}

pub spec fn shuns_near_misses(
  shunned: [Rect],
  anchors: [Rect],
  reach: Rect,
  controls: [Control],
  covers: [Cover],
  index: Int,
) -> Bool {
  every anchor in anchors {
    every point: Point {
      if reach.has(point) {
        nearness.is_shunned(point, anchor, shunned)
          == rules.must_avoid(controls, covers, index, anchor, point)
      }
    }
  }
}

// A target that fits keeps the rules at each of its points, and so does the visible part.
pub proof fn keeps_rules(
  own: Plot,
  target: Rect,
  controls: [Control],
  covers: [Cover],
  index: Int,
  point: Point,
) {
  require own.is_right_for(controls, covers, index), own.fits(target), not own.anchors.is_empty()
  require target.has(point) or rules.shows(controls, covers, index, point)

  claim rules.may_take(controls, covers, index, point)
  claim if controls[index].is_risky { rules.beats_safe_controls(controls, covers, index, point) }

  anchor = own.anchors.first_where(anchor => anchor.has(point))
    else own.anchors.first_where(
      anchor => target.contains(anchor) and nearness.keeps_clear(target, anchor, own.shunned)
    )
    else never
  prove own.reach.has(point) and not nearness.is_shunned(point, anchor, own.shunned)
  avoiding_is_enough(controls, covers, index, anchor, point)
}

proof fn avoiding_is_enough(
  controls: [Control],
  covers: [Cover],
  index: Int,
  anchor: Rect,
  point: Point,
) {
  require rules.is_in_the_open(controls, covers, index, point), not anchor.is_empty()
  require not rules.must_avoid(controls, covers, index, anchor, point)
  require every own: Point {
    if anchor.has(own) { rules.shows(controls, covers, index, own) }
  }

  claim rules.may_take(controls, covers, index, point)
  claim if controls[index].is_risky { rules.beats_safe_controls(controls, covers, index, point) }

  prove rules.shows(controls, covers, index, anchor.corner())
  prove rules.shows(controls, covers, index, anchor.far_corner())
  prove rules.shows(controls, covers, index, rules.nearest_in(anchor, point))
  prove every safe: Point {
    if rules.is_on_safe_side(point, safe, controls[index]) {
      rules.is_near_miss(point, safe, anchor)
    }
  } by {
    nearness.safe_side_is_near_miss(point, safe, controls[index], anchor)
  }
}

pub proof fn shows_in_target(
  own: Plot,
  target: Rect,
  controls: [Control],
  covers: [Cover],
  index: Int,
) {
  require own.is_right_for(controls, covers, index), own.fits(target)

  claim own.anchors.is_empty() or rules.shows_within(controls, covers, index, target)

  if own.anchors.first_where(anchor => target.contains(anchor)) is some(inside) {
    prove target.has(inside.corner()) and rules.shows(controls, covers, index, inside.corner())
  }
}

// A target that's well sized for the anchors is so for all that can be seen of the control.
pub proof fn sized_by_views(
  own: Plot,
  target: Rect,
  controls: [Control],
  covers: [Cover],
  index: Int,
  minimum: MinimumSize,
) {
  require are_views(own.anchors, controls, covers, index), not own.anchors.is_empty()
  require fit.is_well_sized(target, own, minimum)

  claim rules.is_well_sized(controls, covers, index, target, minimum)

  prove every rect: Rect {
    if rules.shows_all_of(controls, covers, index, rect) {
      rules.comfort(rect, minimum) <= rules.comfort(target, minimum)
    }
  } by {
    anchor = own.anchors.first_where(anchor => anchor.contains(rect)) else never
    rules.comfort_rises(rect, anchor, minimum)
  }
}

pub spec fn are_visible_parts(visible: [List<Rect>], controls: [Control], covers: [Cover]) -> Bool {
  every index, pieces in visible { scene.is_visible_part(pieces, controls, covers, index) }
}

// Returns one control's plot, given the visible part of every control.
pub fn survey(
  controls: [Control],
  covers: [Cover],
  visible: [List<Rect>],
  index: Size,
  minimum: MinimumSize,
) -> Plot {
  require index < controls.size, visible.size == controls.size
  proved require are_visible_parts(visible, controls, covers)

  claim result.is_right_for(controls, covers, index)
  claim are_views(result.anchors, controls, covers, index)
  claim result.is_risky == controls[index].is_risky
    and (result.is_risky or result.shunned.is_empty())
  claim result.anchors.is_empty() == visible[index].is_empty()

  if visible[index].is_empty() {
    prove every rect: Rect { not rules.shows_all_of(controls, covers, index, rect) } by {
      prove not rules.shows(controls, covers, index, rect.corner())
    }

    return Plot {
      anchors: [],
      reach: geometry.nowhere,
      walls: [],
      shunned: [],
      is_risky: controls[index].is_risky,
    }
  }

  prove rules.shows(controls, covers, index, visible[index][0].corner())
  control = controls[index]
  reach = control.clipped_bounds().widened(minimum, control.clip)
  anchors = anchors_of(controls, covers, index)
  prove every anchor in anchors { reach.contains(anchor) } by {
    prove rules.shows(controls, covers, index, anchor.corner())
    prove rules.shows(controls, covers, index, anchor.far_corner())
  }

  walls = walls_of(controls, covers, visible, index, reach)
  shunned = shunned_by(controls, covers, visible, index, anchors, reach)
  Plot { anchors, reach, walls, shunned, is_risky: control.is_risky }
}

// Returns the covers and the other controls that are in a control's way.
fn walls_of(
  controls: [Control],
  covers: [Cover],
  visible: [List<Rect>],
  index: Size,
  reach: Rect,
) -> List<Rect> {
  require index < controls.size, visible.size == controls.size
  proved require are_visible_parts(visible, controls, covers), controls[index].clip.contains(reach)

  claim every point: Point {
    if reach.has(point) {
      region.has(result, point) == not rules.is_in_the_open(controls, covers, index, point)
    }
  }

  var walls = scene.covering(covers, controls[index], reach)
  for other, pieces in visible {
    invariant every point: Point {
      if reach.has(point) {
        region.has(walls, point)
          == (rules.is_covered(controls[index], covers, point) or any done in 0..other {
            done != index and rules.shows(controls, covers, done, point)
          })
      }
    }

    if other != index { walls.append(pieces.filter(piece => piece.overlaps(reach))) }
  }

  walls
}

// Returns the pieces of safe controls whose near misses a risky one could reach. A near miss
// mustn't set off a risky control, even if the safe one is so large that it has no use for the
// space.
fn shunned_by(
  controls: [Control],
  covers: [Cover],
  visible: [List<Rect>],
  index: Size,
  anchors: [Rect],
  reach: Rect,
) -> List<Rect> {
  require index < controls.size, visible.size == controls.size
  proved require are_visible_parts(visible, controls, covers)
  proved require scene.is_visible_part(anchors, controls, covers, index)
  proved require every anchor in anchors { reach.contains(anchor) }

  claim shuns_near_misses(result, anchors, reach, controls, covers, index)
  claim every anchor in anchors { nearness.keeps_clear(anchor, anchor, result) } by {
    prove every point: Point {
      if anchor.has(point) { not rules.must_avoid(controls, covers, index, anchor, point) }
    }
  }

  var shunned = List<Rect>()
  if not controls[index].is_risky { return shunned }

  for other, pieces in visible {
    invariant every anchor in anchors {
      every point: Point {
        if reach.has(point) {
          nearness.is_shunned(point, anchor, shunned) == any done in 0..other {
            not controls[done].is_risky and nearness.is_shunned(point, anchor, visible[done])
          }
        }
      }
    }

    if controls[other].is_risky { continue }
    shunned.append(
      pieces.filter(piece => not anchors.all(anchor => nearness.is_nearer(reach, anchor, piece)))
    )
  }

  shunned
}

// The anchors are the control's views, and between them they hold each of its visible rectangles.
pub spec fn are_views(anchors: [Rect], controls: [Control], covers: [Cover], index: Int) -> Bool {
  opaque

  (every anchor in anchors { rules.is_view(controls, covers, index, anchor) })
    and every rect: Rect {
      if rules.shows_all_of(controls, covers, index, rect) { region.holds(anchors, rect) }
    }
}

fn anchors_of(controls: [Control], covers: [Cover], index: Size) -> List<Rect> {
  require index < controls.size
  proved require not controls[index].clipped_bounds().is_empty()

  claim scene.is_visible_part(result, controls, covers, index)
  claim are_views(result, controls, covers, index)

  face = controls[index].clipped_bounds()
  holes = scene.in_front_of(controls, covers, index)
  var anchors: List<Rect> = [face]
  for at, hole in holes {
    invariant region.none_empty(anchors)
    invariant every point: Point {
      region.has(anchors, point) == (face.has(point) and not region.has(holes[..at], point))
    }

    invariant region.none_nested(anchors)
    invariant every rect: Rect {
      if not rect.is_empty() {
        region.holds(anchors, rect)
          == (face.contains(rect) and every done in holes[..at] { not rect.overlaps(done) })
      }
    }

    anchors = region.maximal_without(anchors, hole)
  }

  prove every rect: Rect {
    rules.shows_all_of(controls, covers, index, rect)
      == (not rect.is_empty() and region.holds(anchors, rect))
  } by {
    prove rect.is_empty() or (rect.has(rect.corner()) and rect.has(rect.far_corner()))
    region.overlap_has_point(rect, holes)
  }

  anchors
}
