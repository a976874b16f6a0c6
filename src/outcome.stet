// Lemmas that turn what's proved of plots and targets into the words of the rules.

import ./fit
import ./geometry { Point, Rect }
import ./growth
import ./nearness
import ./plot { MinimumSize, Plot }
import ./rules
import ./scene { Control, Cover }

// A target that fits keeps the rules at each of its points, and so does the visible part.
pub proof fn keeps_rules(
  own: Plot,
  target: Rect,
  controls: [Control],
  covers: [Cover],
  index: Int,
  point: Point,
) {
  require own.is_right_for(controls, covers, index), own.fits(target), not own.anchors.is_empty()
  require target.has(point) or rules.shows(controls, covers, index, point)

  claim rules.may_take(controls, covers, index, point)
  claim if controls[index].is_risky { rules.beats_safe_controls(controls, covers, index, point) }

  anchor = own.anchors.first_where(anchor => anchor.has(point))
    else own.anchors.first_where(
      anchor => target.contains(anchor) and nearness.keeps_clear(target, anchor, own.shunned)
    )
    else never
  prove own.reach.has(point) and not nearness.is_shunned(point, anchor, own.shunned)
  avoiding_is_enough(controls, covers, index, anchor, point)
}

proof fn avoiding_is_enough(
  controls: [Control],
  covers: [Cover],
  index: Int,
  anchor: Rect,
  point: Point,
) {
  require rules.is_in_the_open(controls, covers, index, point), not anchor.is_empty()
  require not rules.must_avoid(controls, covers, index, anchor, point)
  require every own: Point {
    if anchor.has(own) { rules.shows(controls, covers, index, own) }
  }

  claim rules.may_take(controls, covers, index, point)
  claim if controls[index].is_risky { rules.beats_safe_controls(controls, covers, index, point) }

  prove rules.shows(controls, covers, index, anchor.corner())
  prove rules.shows(controls, covers, index, anchor.far_corner())
  prove rules.shows(controls, covers, index, rules.nearest_in(anchor, point))
  prove every safe: Point {
    if rules.is_on_safe_side(point, safe, controls[index]) {
      rules.is_near_miss(point, safe, anchor)
    }
  } by {
    nearness.safe_side_is_near_miss(point, safe, controls[index], anchor)
  }
}

pub proof fn shows_in_target(
  own: Plot,
  target: Rect,
  controls: [Control],
  covers: [Cover],
  index: Int,
) {
  require own.is_right_for(controls, covers, index), own.fits(target)

  claim own.anchors.is_empty() or rules.shows_within(controls, covers, index, target)

  if own.anchors.first_where(anchor => target.contains(anchor)) is some(inside) {
    prove target.has(inside.corner()) and rules.shows(controls, covers, index, inside.corner())
  }
}

// A target that's well sized for the anchors is so for all that can be seen of the control.
pub proof fn sized_by_views(
  own: Plot,
  target: Rect,
  controls: [Control],
  covers: [Cover],
  index: Int,
  minimum: MinimumSize,
) {
  require plot.are_views(own.anchors, controls, covers, index), not own.anchors.is_empty()
  require fit.is_well_sized(target, own, minimum)

  claim rules.is_well_sized(controls, covers, index, target, minimum)

  prove every rect: Rect {
    if rules.shows_all_of(controls, covers, index, rect) {
      rules.comfort(rect, minimum) <= rules.comfort(target, minimum)
    }
  } by {
    anchor = own.anchors.first_where(anchor => anchor.contains(rect)) else never
    rules.comfort_rises(rect, anchor, minimum)
  }
}

// A target that's settled in its plot is the best that the rules leave room for. It was settled
// against `standing`, and each pixel that another control had there has to be out of bounds.
pub proof fn has_no_more_room(
  own: Plot,
  standing: [Rect],
  targets: [Rect?],
  controls: [Control],
  covers: [Cover],
  index: Int,
  minimum: MinimumSize,
) {
  require 0 <= index < controls.size, standing.size == controls.size, targets.size == controls.size
  require own.is_survey_of(controls, covers, index, minimum)
  require growth.is_settled(own, standing, index, minimum)
  require every at, other in standing {
    every point: Point {
      if at != index and other.has(point) {
        rules.shows(controls, covers, at, point) or rules.is_held(controls, targets, index, point)
      }
    }
  }

  claim rules.had_no_more_room(controls, covers, targets, index, standing[index], minimum)

  prove every view: Rect {
    every rect: Rect {
      if rules.could_have(controls, covers, targets, index, view, rect)
          and (not controls[index].is_risky or rect.width() >= minimum) {
        rules.comfort(rect, minimum) <= rules.comfort(standing[index], minimum)
      }
    }
  } by {
    prove rules.shows_all_of(controls, covers, index, view)
    anchor = own.anchors.first_where(anchor => anchor.contains(view)) else never
    prove rules.shows_all_of(controls, covers, index, anchor)
    prove anchor == view
    prove rules.shows(controls, covers, index, view.corner())
      and rules.shows(controls, covers, index, view.far_corner())
    prove rules.is_in_the_open(controls, covers, index, rect.corner())
      and rules.is_in_the_open(controls, covers, index, rect.far_corner())
    near = rect.intersection(own.reach)
    prove fit.is_free(near, view, own, [])
    prove growth.is_vacant(near, standing, index)
    rules.comfort_rises(rect, near, minimum)
  }

  prove every rect: Rect {
    if rect.width() >= minimum
        and rect.height() >= minimum
        and min(standing[index].width(), standing[index].height()) < minimum {
      rules.comfort(standing[index], minimum) < rules.comfort(rect, minimum)
    }
  } by {
    rules.comfort_rises(standing[index], rect, minimum)
  }
}
