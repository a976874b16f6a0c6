// Lemmas that turn what's proved of plots and targets into the words of the rules.

import ../fit
import ../gaps
import ../geometry { Point, Rect }
import ../growth
import ../nearness
import ../plot { MinimumSize, Plot }
import ../rules
import ../scene { Control, Cover }

// A target that fits keeps the rules at each of its points, and so does the visible part.
pub proof fn keeps_rules(
  own: Plot,
  target: Rect,
  controls: [Control],
  covers: [Cover],
  index: Int,
  point: Point,
) {
  require own.is_right_for(controls, covers, index), own.fits(target), not own.anchors.is_empty()
  require target.has(point) or rules.shows(controls, covers, index, point)

  claim rules.may_take(controls, covers, index, point)
  claim if controls[index].is_risky { rules.beats_safe_controls(controls, covers, index, point) }

  anchor = own.anchors.first_where(anchor => anchor.has(point))
    else own.anchors.first_where(
      anchor => target.contains(anchor) and nearness.keeps_clear(target, anchor, own.shunned)
    )
    else never
  avoiding_is_enough(controls, covers, index, anchor, point)
}

proof fn avoiding_is_enough(
  controls: [Control],
  covers: [Cover],
  index: Int,
  anchor: Rect,
  point: Point,
) {
  require rules.is_in_the_open(controls, covers, index, point), not anchor.is_empty()
  require not rules.must_avoid(controls, covers, index, anchor, point)
  require every own: Point {
    if anchor.has(own) { rules.shows(controls, covers, index, own) }
  }

  claim rules.may_take(controls, covers, index, point)
  claim if controls[index].is_risky { rules.beats_safe_controls(controls, covers, index, point) }

  prove rules.shows(controls, covers, index, anchor.corner())
  prove rules.shows(controls, covers, index, anchor.far_corner())

  // The safe half of a gap is all near misses, so the rule about gaps follows.
  prove every safe: Point {
    if rules.is_on_safe_side(point, safe, controls[index]) {
      rules.is_near_miss(point, safe, anchor)
    }
  }
}

proof fn shows_in_target(
  own: Plot,
  target: Rect,
  controls: [Control],
  covers: [Cover],
  index: Int,
) {
  require own.is_right_for(controls, covers, index), own.fits(target)

  claim own.anchors.is_empty() or rules.shows_within(controls, covers, index, target)

  if own.anchors.first_where(anchor => target.contains(anchor)) is some(inside) {
    prove target.has(inside.corner()) and rules.shows(controls, covers, index, inside.corner())
  }
}

// A target that's well sized for the anchors is so for all that can be seen of the control.
proof fn sized_by_views(
  own: Plot,
  target: Rect,
  controls: [Control],
  covers: [Cover],
  index: Int,
  minimum: MinimumSize,
) {
  require plot.are_views(own.anchors, controls, covers, index), not own.anchors.is_empty()
  require fit.is_well_sized(target, own, minimum)

  claim rules.is_well_sized(controls, covers, index, target, minimum)

  prove every rect: Rect {
    if rules.shows_all_of(controls, covers, index, rect) {
      rules.comfort(rect, minimum) <= rules.comfort(target, minimum)
    }
  } by {
    anchor = own.anchors.first_where(anchor => anchor.contains(rect)) else never
    rules.comfort_rises(rect, anchor, minimum)
  }
}

// The part of an open rectangle that's in a control's reach is free, and is just as comfortable.
proof fn is_free_within_reach(
  own: Plot,
  view: Rect,
  rect: Rect,
  controls: [Control],
  covers: [Cover],
  index: Int,
  minimum: MinimumSize,
) {
  require own.is_survey_of(controls, covers, index, minimum)
  require rules.is_view(controls, covers, index, view), rect.contains(view)
  require every point: Point {
    if rect.has(point) {
      rules.is_in_the_open(controls, covers, index, point)
        and not rules.must_avoid(controls, covers, index, view, point)
    }
  }

  claim own.anchors.has(view) and rect.intersection(own.reach).contains(view)
  claim fit.is_free(rect.intersection(own.reach), view, own, [])
  claim rules.comfort(rect, minimum) <= rules.comfort(rect.intersection(own.reach), minimum)

  anchor = own.anchors.first_where(anchor => anchor.contains(view)) else never
  prove rules.shows_all_of(controls, covers, index, anchor)
  prove anchor == view
  prove rules.shows(controls, covers, index, view.corner())
    and rules.shows(controls, covers, index, view.far_corner())
  prove rules.is_in_the_open(controls, covers, index, rect.corner())
    and rules.is_in_the_open(controls, covers, index, rect.far_corner())
}

// Whether each pixel that the others had, when a control came to rest, is out of bounds for it.
spec fn are_out_of_bounds(
  standing: [Rect],
  targets: [Rect?],
  controls: [Control],
  covers: [Cover],
  index: Int,
) -> Bool {
  every at, other in standing {
    every point: Point {
      if at != index and other.has(point) {
        rules.shows(controls, covers, at, point) or rules.is_held(controls, targets, index, point)
      }
    }
  }
}

// A target that's settled in its plot is the best that the rules leave room for.
proof fn has_no_more_room(
  own: Plot,
  standing: [Rect],
  targets: [Rect?],
  controls: [Control],
  covers: [Cover],
  index: Int,
  minimum: MinimumSize,
) {
  require 0 <= index < controls.size, standing.size == controls.size, targets.size == controls.size
  require own.is_survey_of(controls, covers, index, minimum)
  require growth.is_settled(own, standing, index, minimum)
  require are_out_of_bounds(standing, targets, controls, covers, index)

  claim rules.had_no_more_room(controls, covers, targets, index, standing[index], minimum)

  prove every view: Rect {
    every rect: Rect {
      if rules.could_have(controls, covers, targets, index, view, rect) {
        rules.comfort(rect, minimum) <= rules.comfort(standing[index], minimum)
      }
    }
  } by {
    is_free_within_reach(own, view, rect, controls, covers, index, minimum)
    prove growth.is_vacant(rect.intersection(own.reach), standing, index)
  }
}

proof fn is_centered_on_screen(
  own: Plot,
  standing: [Rect],
  targets: [Rect?],
  controls: [Control],
  covers: [Cover],
  index: Int,
  minimum: MinimumSize,
) {
  require 0 <= index < controls.size, standing.size == controls.size, targets.size == controls.size
  require own.is_survey_of(controls, covers, index, minimum)
  require growth.is_centered(own, standing, index, minimum)
  require are_out_of_bounds(standing, targets, controls, covers, index)

  claim rules.is_centered_if_free(controls, covers, targets, index, standing[index], minimum)

  prove every rect: Rect {
    if rules.is_centered_on(rect, own.face, minimum)
        and rules.could_have(controls, covers, targets, index, own.face, rect) {
      standing[index] == rect
    }
  } by {
    is_free_within_reach(own, own.face, rect, controls, covers, index, minimum)
    prove rules.is_in_the_open(controls, covers, index, rect.corner())
      and rules.is_in_the_open(controls, covers, index, rect.far_corner())
    prove every anchor in own.anchors { anchor == own.face } by {
      prove rules.is_view(controls, covers, index, anchor)
      prove rules.shows(controls, covers, index, anchor.corner())
        and rules.shows(controls, covers, index, anchor.far_corner())
    }

    prove growth.is_vacant(rect, standing, index)
  }
}

// What a control could move to on the screen, it could move to in its plot.
proof fn moves_are_available(
  plots: [Plot],
  standing: [Rect],
  targets: [Rect?],
  controls: [Control],
  covers: [Cover],
  index: Int,
  moving: Int,
  minimum: MinimumSize,
) {
  require 0 <= index < plots.size, 0 <= moving < plots.size, plots.size == controls.size
  require growth.is_division(plots, standing),
    plots[index].is_survey_of(controls, covers, index, minimum)
  require are_out_of_bounds(standing, targets, controls, covers, index)

  spec own = plots[index]

  claim every view: Rect {
    every rect: Rect {
      if rules.could_move_to(controls, covers, targets, index, view, rect, standing[moving]) {
        growth.is_available(rect.intersection(own.reach), own, standing, index, moving)
          and rules.comfort(rect, minimum) <= rules.comfort(rect.intersection(own.reach), minimum)
      }
    }
  } by {
    is_free_within_reach(own, view, rect, controls, covers, index, minimum)
    prove every at, other in standing {
      if rect.overlaps(other) { at == index or at == moving }
    } by {
      geometry.overlap_shares_pixel(rect, other)
    }
  }
}

// A control that's owed nothing among the plots has nothing to get back on the screen.
proof fn gets_all_back(
  plots: [Plot],
  standing: [Rect],
  targets: [Rect?],
  controls: [Control],
  covers: [Cover],
  index: Int,
  minimum: MinimumSize,
) {
  require 0 <= index < controls.size, plots.size == controls.size, targets.size == controls.size
  require growth.is_division(plots, standing), growth.is_at_rest(plots, standing, index, minimum)
  require not plots[index].anchors.is_empty()
  require every at, own in plots {
    own.is_survey_of(controls, covers, at, minimum)
      and if own.is_risky == plots[index].is_risky and targets[at] is some(target) {
        target == standing[at]
          and (own.can_grow(minimum) or own.anchors.has(target))
          and are_out_of_bounds(standing, targets, controls, covers, at)
      }
  }

  claim rules.has_nothing_to_get_back(controls, covers, targets, index, standing[index], minimum)

  prove every rival in 0..controls.size {
    every rect: Rect {
      every moved: Rect {
        if rules.could_get_back(controls, covers, targets, index, rect, rival, moved, minimum) {
          rules.comfort(rect, minimum) <= rules.comfort(standing[index], minimum)
        }
      }
    }
  } by {
    own = plots[index]
    other = plots[rival]
    held = standing[rival]
    near = rect.intersection(own.reach)
    moves_are_available(plots, standing, targets, controls, covers, index, rival, minimum)
    prove growth.is_available(near, own, standing, index, rival)
    if near.overlaps(held) {
      moves_are_available(plots, standing, targets, controls, covers, rival, index, minimum)
      prove other.can_grow(minimum) by { geometry.overlap_shares_pixel(rect, held) }

      kept = gaps.kept_half(held, other.face, own.face, standing[index])
      prove own.face == rules.face(controls[index]) and other.face == rules.face(controls[rival])
      prove not rect.overlaps(kept) by { geometry.overlap_shares_pixel(rect, kept) }

      prove not rect.overlaps(moved) by { geometry.overlap_shares_pixel(rect, moved) }

      prove growth.is_available(moved.intersection(other.reach), other, standing, rival, index)
      prove growth.withholds_nothing(plots, standing, index, rival, minimum)
    } else {
      prove growth.is_vacant(near, standing, index)
      prove any anchor in own.anchors { fit.is_free(near, anchor, own, []) }
    }
  }
}

// When one control began to grow, each other had only some of what shows of it. But when a risky
// one began, the safe ones had their final targets.
spec fn are_starts_for(
  index: Int,
  starts: [Rect],
  plots: [Plot],
  targets: [Rect?],
  controls: [Control],
  covers: [Cover],
) -> Bool {
  0 <= index < controls.size
    and plots.size == controls.size
    and starts.size == controls.size
    and targets.size == controls.size
    and every at, own in plots {
      own.is_risky == controls[at].is_risky
        and if own.anchors.is_empty() {
          starts[at].is_empty()
        } else if controls[index].is_risky and not own.is_risky {
          targets[at] == some(starts[at])
        } else {
          rules.is_view(controls, covers, at, starts[at])
        }
    }
}

// A target that got its share among the plots got it on the screen.
proof fn gets_own_share(
  plots: [Plot],
  starts: [Rect],
  target: Rect,
  targets: [Rect?],
  controls: [Control],
  covers: [Cover],
  index: Int,
  minimum: MinimumSize,
) {
  require 0 <= index < controls.size, plots.size == controls.size
  require starts.size == controls.size, targets.size == controls.size
  require plots[index].is_survey_of(controls, covers, index, minimum)
  require plots[index].anchors.has(starts[index])
  require growth.has_share(target, plots, starts, index, minimum)
  require are_starts_for(index, starts, plots, targets, controls, covers)

  claim rules.got_half_of_every_gap(controls, covers, targets, index, target, minimum)

  own = plots[index]
  prove every view: Rect {
    every share: Rect {
      if rules.is_own_share(controls, covers, targets, index, view, share) {
        rules.comfort(share, minimum) <= rules.comfort(target, minimum)
      }
    }
  } by {
    near = share.intersection(own.reach)
    is_free_within_reach(own, view, share, controls, covers, index, minimum)
    prove every other in 0..plots.size {
      other == index or growth.leaves_alone(near, plots, starts, index, other, minimum)
    } by {
      if growth.is_growing_rival(plots, index, other, minimum) {
        prove rules.is_on_own_half(near.corner(), starts[index], starts[other])
        prove rules.is_on_own_half(near.far_corner(), starts[index], starts[other])
      } else if near.overlaps(starts[other]) {
        geometry.overlap_shares_pixel(near, starts[other])
      }
    }
  }
}

pub spec fn is_good_target(
  controls: [Control],
  covers: [Cover],
  targets: [Rect?],
  index: Int,
  target: Rect,
  minimum: Int,
) -> Bool {
  rules.shows_within(controls, covers, index, target)
    and rules.is_well_sized(controls, covers, index, target, minimum)
    and rules.had_no_more_room(controls, covers, targets, index, target, minimum)
    and rules.got_half_of_every_gap(controls, covers, targets, index, target, minimum)
    and rules.has_nothing_to_get_back(controls, covers, targets, index, target, minimum)
    and rules.is_centered_if_free(controls, covers, targets, index, target, minimum)
}

// The three lists of targets are from the start, from before the risky controls grew, and from the
// end.
pub proof fn target_is_good(
  plots: [Plot],
  first: [Rect],
  before: [Rect],
  last: [Rect],
  targets: [Rect?],
  controls: [Control],
  covers: [Cover],
  index: Int,
  minimum: MinimumSize,
) {
  require 0 <= index < controls.size, plots.size == controls.size, targets.size == controls.size
  require growth.are_first_targets(plots, first, minimum),
    growth.is_unopposed(plots, before, minimum),
    growth.is_division(plots, last)
  require growth.is_fully_grown(plots, first, before, last, minimum)
  require every at, own in plots {
    own.is_survey_of(controls, covers, at, minimum)
      and targets[at] == if own.anchors.is_empty() { none } else { some(last[at]) }
  }

  require not plots[index].anchors.is_empty()

  claim is_good_target(controls, covers, targets, index, last[index], minimum)

  own = plots[index]
  shows_in_target(own, last[index], controls, covers, index)
  sized_by_views(own, last[index], controls, covers, index, minimum)
  starts = if own.is_risky { before } else { first }
  standing = if own.is_risky { last } else { before }
  prove every at, other in plots {
    if other.is_risky == own.is_risky { are_out_of_bounds(standing, targets, controls, covers, at) }
  }

  has_no_more_room(own, standing, targets, controls, covers, index, minimum)
  is_centered_on_screen(own, standing, targets, controls, covers, index, minimum)
  gets_all_back(plots, standing, targets, controls, covers, index, minimum)
  gets_own_share(plots, starts, last[index], targets, controls, covers, index, minimum)
}
