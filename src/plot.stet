// The room that each control may grow in, before any of it is shared out.

import ./geometry { Point, Rect, Side }
import ./nearness
import ./region
import ./rules
import ./scene { Control, Cover, Layout }

// The side of the square that a finger needs. Targets grow a pixel at a time, so the upper limit,
// which is wider than any screen, bounds the work.
pub type MinimumSize = Int where 1 <= it <= 65_535

pub data Plot {
  face: Rect,           // The control's bounds, within its clip.
  anchors: List<Rect>,  // The maximal visible rectangles. The target has to contain one.
  reach: Rect,          // The target stays inside this.
  walls: List<Rect>,    // The target stays out of these.
  shunned: List<Rect>,  // Each pixel of the target is nearer to that anchor than to any of these.
  is_risky: Bool,
} where every anchor in anchors { not anchor.is_empty() }

pub fn Plot.is_in_full_view(self) -> Bool {
  not @anchors.is_empty() and @anchors.all(anchor => anchor == @face)
}

pub fn Plot.allows(self, target: Rect) -> Bool {
  @reach.contains(target)
    and not @walls.any(wall => wall.overlaps(target))
    and (@shunned.is_empty()
      or @anchors.any(
        anchor => target.contains(anchor) and nearness.is_clear(target, anchor, @shunned)
      ))
}

// Moves one side of a target out by a pixel, or returns none if it can't or needn't move.
pub fn Plot.nudged(self, target: Rect, side: Side, minimum: MinimumSize) -> Rect? {
  if target.length(side) >= minimum { return none }

  wider = target.widened(1, @reach)
  grown = match side {
    :left => Rect { ..target, left: wider.left }
    :right => Rect { ..target, right: wider.right }
    :top => Rect { ..target, top: wider.top }
    :bottom => Rect { ..target, bottom: wider.bottom }
  }

  if grown != target and @allows(grown) { grown } else { none }
}

// Whether no target that fits would be better than the best anchor.
pub spec fn Plot.is_stuck(self, minimum: Int) -> Bool {
  opaque

  @anchors.is_empty() or every rect: Rect {
    if @fits(rect) {
      any anchor in @anchors {
        rules.comfort(rect, minimum) <= rules.comfort(anchor, minimum)
      }
    }
  }
}

// Whether a control is too small, and would have some room if no other control grew.
pub fn Plot.can_grow(self, minimum: MinimumSize) -> Bool {
  claim if result { not @anchors.is_empty() } else { @is_stuck(minimum) }

  prove every anchor in @anchors {
    every rect: Rect {
      if @fits(rect)
          and rect.contains(anchor)
          and nearness.keeps_clear(rect, anchor, @shunned)
          and rules.comfort(anchor, minimum) < rules.comfort(rect, minimum) {
        Side.all.any(side => @nudged(anchor, side, minimum) is not none)
      }
    }
  } by {
    first_pixel_is_allowed(self, anchor, rect, minimum)
  }

  @anchors.all(anchor => min(anchor.width(), anchor.height()) < minimum)
    and @anchors.any(anchor => Side.all.any(side => @nudged(anchor, side, minimum) is not none))
}

// If there's room for a better target, there's room for the first pixel on the way to it.
proof fn first_pixel_is_allowed(own: Plot, anchor: Rect, rect: Rect, minimum: MinimumSize) {
  require own.anchors.has(anchor), own.fits(rect), rect.contains(anchor)
  require nearness.keeps_clear(rect, anchor, own.shunned)
  require rules.comfort(anchor, minimum) < rules.comfort(rect, minimum)

  claim Side.all.any(side => own.nudged(anchor, side, minimum) is not none)

  prove own.is_open(rect.corner()) and own.is_open(rect.far_corner())

  region.overlap_has_point(rect, own.walls)
}

pub spec fn Plot.is_open(self, point: Point) -> Bool {
  @reach.has(point) and not region.has(@walls, point)
}

// Whether a target is joined to the control, takes no near miss, and is all open. A hidden
// control's target isn't used.
pub spec fn Plot.fits(self, target: Rect) -> Bool {
  (@anchors.is_empty() or any anchor in @anchors {
    target.contains(anchor) and nearness.keeps_clear(target, anchor, @shunned)
  })
    and every point: Point {
      if target.has(point) { @is_open(point) }
    }
}

pub spec fn Plot.has_room_for_anchors(self) -> Bool {
  every anchor in @anchors {
    @reach.contains(anchor) and nearness.keeps_clear(anchor, anchor, @shunned)
  }
}

pub spec fn Plot.reaches_far_enough(self, control: Control, minimum: MinimumSize) -> Bool {
  @reach
    == if @anchors.is_empty() {
      geometry.nowhere
    } else {
      control.clipped_bounds().widened(minimum, control.clip)
    }
}

// The anchors are exactly the control's visible part, which is all open. Within reach, the walls
// and the shunned pieces rule out just the points that the control mustn't have.
pub spec fn Plot.is_right_for(self, controls: [Control], covers: [Cover], index: Int) -> Bool {
  scene.is_visible_part(@anchors, controls, covers, index)
    and (every point: Point {
      if region.has(@anchors, point) { @is_open(point) }
    })
    and (every point: Point {
      @is_open(point)
        == (@reach.has(point) and rules.is_in_the_open(controls, covers, index, point))
    })
    and @has_room_for_anchors()
    and shuns_near_misses(@shunned, @anchors, @reach, controls, covers, index)
}

pub spec fn shuns_near_misses(
  shunned: [Rect],
  anchors: [Rect],
  reach: Rect,
  controls: [Control],
  covers: [Cover],
  index: Int,
) -> Bool {
  every anchor in anchors {
    every point: Point {
      if reach.has(point) {
        nearness.is_shunned(point, anchor, shunned)
          == rules.must_avoid(controls, covers, index, anchor, point)
      }
    }
  }
}

pub spec fn Plot.is_survey_of(
  self,
  controls: [Control],
  covers: [Cover],
  index: Int,
  minimum: MinimumSize,
) -> Bool {
  0 <= index < controls.size
    and @is_right_for(controls, covers, index)
    and are_views(@anchors, controls, covers, index)
    and @reaches_far_enough(controls[index], minimum)
    and @face == controls[index].clipped_bounds()
    and @is_risky == controls[index].is_risky
    and (@is_risky or @shunned.is_empty())
}

// Returns one control's plot, given the visible part of every control.
pub fn survey(
  layout: Layout,
  visible_parts: [List<Rect>],
  index: Size,
  minimum: MinimumSize,
) -> Plot {
  require index < layout.controls.size, visible_parts.size == layout.controls.size
  proved require scene.are_visible_parts(visible_parts, layout.controls, layout.covers)

  claim result.is_survey_of(layout.controls, layout.covers, index, minimum)
  claim result.anchors.is_empty() == visible_parts[index].is_empty()

  Layout { controls, covers, .. } = layout
  control = controls[index]
  face = control.clipped_bounds()
  if visible_parts[index].is_empty() {
    prove every rect: Rect { not rules.shows_all_of(controls, covers, index, rect) } by {
      prove not rules.shows(controls, covers, index, rect.corner())
    }

    return Plot {
      face,
      anchors: [],
      reach: geometry.nowhere,
      walls: [],
      shunned: [],
      is_risky: control.is_risky,
    }
  }

  prove rules.shows(controls, covers, index, visible_parts[index][0].corner())
  reach = face.widened(minimum, control.clip)
  anchors = anchors_of(controls, covers, index)

  walls = walls_of(layout, visible_parts, index, reach)
  shunned = shunned_by(layout, index, anchors, reach)
  Plot { face, anchors, reach, walls, shunned, is_risky: control.is_risky }
}

// Returns the covers, the other controls and the backings that are in a control's way.
fn walls_of(layout: Layout, visible_parts: [List<Rect>], index: Size, reach: Rect) -> List<Rect> {
  require index < layout.controls.size, visible_parts.size == layout.controls.size
  proved require scene.are_visible_parts(visible_parts, layout.controls, layout.covers)
  proved require layout.controls[index].clip.contains(reach)

  claim every point: Point {
    if reach.has(point) {
      region.has(result, point)
        == not rules.is_in_the_open(layout.controls, layout.covers, index, point)
    }
  }

  Layout { controls, covers, seen } = layout
  var walls = scene.covering(covers, controls[index], reach)
  for other in 0..controls.size {
    invariant every point: Point {
      if reach.has(point) {
        region.has(walls, point)
          == (rules.is_covered(controls[index], covers, point) or any done in 0..other {
            done != index and rules.is_blocked_by(controls, covers, index, done, point)
          })
      }
    }

    // Most controls are far away, and this finds that out with the least reading.
    if other == index or not seen[other].any(piece => piece.overlaps(reach)) { continue }
    pieces = if scene.may_grow_over(controls, index, other) {
      visible_parts[other]
    } else {
      seen[other]
    }

    walls.append(pieces.filter(piece => piece.overlaps(reach)))
  }

  walls
}

// Returns the pieces of safe controls and their backings whose near misses a risky one could reach.
// A near miss mustn't set off a risky control, even if the safe one is so large that it has no use
// for the space.
fn shunned_by(layout: Layout, index: Size, anchors: [Rect], reach: Rect) -> List<Rect> {
  require index < layout.controls.size
  proved require scene.is_visible_part(anchors, layout.controls, layout.covers, index)
  proved require every anchor in anchors { reach.contains(anchor) }

  claim layout.controls[index].is_risky or result.is_empty()
  claim shuns_near_misses(result, anchors, reach, layout.controls, layout.covers, index)
  claim every anchor in anchors { nearness.keeps_clear(anchor, anchor, result) } by {
    prove every point: Point {
      if anchor.has(point) {
        not rules.must_avoid(layout.controls, layout.covers, index, anchor, point)
      }
    }
  }

  Layout { controls, seen, .. } = layout
  var shunned = List<Rect>()
  if not controls[index].is_risky { return shunned }

  // A backing may have thousands of pieces, and those beyond this are quickly passed over.
  horizon = nearness.horizon(reach)
  for other, pieces in seen {
    invariant every anchor in anchors {
      every point: Point {
        if reach.has(point) {
          nearness.is_shunned(point, anchor, shunned) == any done in 0..other {
            not controls[done].is_risky and nearness.is_shunned(point, anchor, seen[done])
          }
        }
      }
    }

    if controls[other].is_risky { continue }
    shunned.append(
      pieces.filter(
        piece => piece.overlaps(horizon)
          and not anchors.all(anchor => nearness.is_nearer(reach, anchor, piece))
      )
    )
  }

  shunned
}

// The anchors are the control's views, and between them they hold each of its visible rectangles.
pub spec fn are_views(anchors: [Rect], controls: [Control], covers: [Cover], index: Int) -> Bool {
  opaque

  (every anchor in anchors { rules.is_view(controls, covers, index, anchor) })
    and every rect: Rect {
      if rules.shows_all_of(controls, covers, index, rect) { region.holds(anchors, rect) }
    }
}

fn anchors_of(controls: [Control], covers: [Cover], index: Size) -> List<Rect> {
  require index < controls.size
  proved require not controls[index].clipped_bounds().is_empty()

  claim scene.is_visible_part(result, controls, covers, index)
  claim are_views(result, controls, covers, index)

  face = controls[index].clipped_bounds()
  holes = scene.in_front_of(controls, covers, index, face)
  anchors = region.maximal_without_all(face, holes)
  prove every rect: Rect {
    rules.shows_all_of(controls, covers, index, rect)
      == (not rect.is_empty() and region.holds(anchors, rect))
  } by {
    prove rect.is_empty() or (rect.has(rect.corner()) and rect.has(rect.far_corner()))
    region.overlap_has_point(rect, holes)
  }

  anchors
}
