// The words in which growth says what it needs and what it achieves. Only claims use them.
// src/proofs/target_lemmas.stet turns them into the words of the rules.

part of growth

// Each plot's anchors fit that plot, and aren't open in any other.
pub spec fn are_anchors_reserved(plots: [Plot]) -> Bool {
  every index, own in plots {
    own.has_room_for_anchors() and every at, other in plots {
      every point: Point {
        if region.has(own.anchors, point) { other.is_open(point) == (at == index) }
      }
    }
  }
}

// Each target fits its plot, and no pixel is in two.
pub spec fn is_division(plots: [Plot], targets: [Rect]) -> Bool {
  targets.size == plots.size
    and (every index, own in plots { own.fits(targets[index]) })
    and every index, target in targets {
      every at, other in targets {
        every point: Point {
          if target.has(point) and other.has(point) { at == index }
        }
      }
    }
}

pub spec fn are_first_targets(plots: [Plot], targets: [Rect], minimum: Int) -> Bool {
  targets.size == plots.size and every index, own in plots {
    if own.anchors.is_empty() {
      targets[index].is_empty()
    } else {
      own.anchors.has(targets[index]) and fit.is_well_sized(targets[index], own, minimum)
    }
  }
}

// The safe controls are at rest, and each risky one has only what can be seen of it.
pub spec fn is_unopposed(plots: [Plot], targets: [Rect], minimum: MinimumSize) -> Bool {
  is_division(plots, targets) and every index, own in plots {
    if own.anchors.is_empty() {
      targets[index].is_empty()
    } else if own.is_risky {
      own.anchors.has(targets[index])
    } else {
      is_at_rest(plots, targets, index, minimum)
    }
  }
}

// Whether the last targets are all that they should be, given the first ones and those from before
// any risky control had grown.
pub spec fn is_fully_grown(
  plots: [Plot],
  first: [Rect],
  before: [Rect],
  last: [Rect],
  minimum: MinimumSize,
) -> Bool {
  first.size == plots.size
    and before.size == plots.size
    and last.size == plots.size
    and every index, own in plots {
      fit.is_well_sized(last[index], own, minimum)
        and (own.can_grow(minimum) or last[index] == first[index])
        and if own.is_risky {
          own.anchors.is_empty()
            or (is_at_rest(plots, last, index, minimum)
              and has_share(last[index], plots, before, index, minimum))
        } else {
          // Growing the risky controls changed no safe one's target.
          last[index] == before[index]
            and (own.anchors.is_empty() or has_share(last[index], plots, first, index, minimum))
        }
    }
}

// Whether no move is left for a control to make.
pub spec fn is_at_rest(plots: [Plot], targets: [Rect], index: Int, minimum: MinimumSize) -> Bool {
  opaque

  is_owed_nothing(plots, targets, index, minimum)
    and is_settled(plots[index], targets, index, minimum)
    and is_centered(plots[index], targets, index, minimum)
}

// Whether a rectangle has no pixel of another control's target.
pub spec fn is_vacant(rect: Rect, targets: [Rect], index: Int) -> Bool {
  every at, other in targets {
    every point: Point {
      if rect.has(point) and other.has(point) { at == index }
    }
  }
}

// Whether a control's target is as comfortable as any that it could move to.
pub spec fn is_settled(own: Plot, targets: [Rect], index: Int, minimum: Int) -> Bool {
  opaque

  0 <= index < targets.size and every anchor in own.anchors {
    every rect: Rect {
      if fit.is_free(rect, anchor, own, []) and is_vacant(rect, targets, index) {
        rules.comfort(rect, minimum) <= rules.comfort(targets[index], minimum)
      }
    }
  }
}

// Whether a target is as comfortable as any that's on its own half of every gap.
pub spec fn has_share(
  target: Rect,
  plots: [Plot],
  starts: [Rect],
  index: Int,
  minimum: MinimumSize,
) -> Bool {
  opaque

  0 <= index < plots.size and starts.size == plots.size and every anchor in plots[index].anchors {
    every rect: Rect {
      if fit.is_free(rect, anchor, plots[index], [])
          and is_own_side(rect, plots, starts, index, minimum) {
        rules.comfort(rect, minimum) <= rules.comfort(target, minimum)
      }
    }
  }
}

// Whether a rectangle leaves alone each of a control's neighbors.
pub spec fn is_own_side(
  rect: Rect,
  plots: [Plot],
  starts: [Rect],
  index: Int,
  minimum: MinimumSize,
) -> Bool {
  opaque

  0 <= index < plots.size and every other, neighbor in plots {
    other == index
      or not neighbor.reach.overlaps(plots[index].reach)
      or leaves_alone(rect, plots, starts, index, other, minimum)
  }
}

pub spec fn is_growing_rival(plots: [Plot], index: Int, other: Int, minimum: MinimumSize) -> Bool {
  0 <= index < plots.size
    and 0 <= other < plots.size
    and plots[other].is_risky == plots[index].is_risky
    and plots[other].can_grow(minimum)
}

// A growing rival has a right to its half of the gap, and any other control to its start.
pub spec fn leaves_alone(
  rect: Rect,
  plots: [Plot],
  starts: [Rect],
  index: Int,
  other: Int,
  minimum: MinimumSize,
) -> Bool {
  0 <= index < plots.size
    and 0 <= other < plots.size
    and starts.size == plots.size
    and if is_growing_rival(plots, index, other, minimum) {
      gaps.assured_half(starts[index], starts[other]).contains(rect)
    } else {
      not rect.overlaps(starts[other])
    }
}

// Whether a control could have a rectangle, if one other moved away.
pub spec fn is_available(rect: Rect, own: Plot, targets: [Rect], index: Int, moving: Int) -> Bool {
  opaque

  own.fits(rect)
    and every at, other in targets { at == index or at == moving or not rect.overlaps(other) }
}

// Whether a rival has nothing past the middle that a control could use, and that it could spare.
pub spec fn withholds_nothing(
  plots: [Plot],
  targets: [Rect],
  index: Int,
  rival: Int,
  minimum: Int,
) -> Bool {
  opaque

  if not (0 <= index < plots.size and 0 <= rival < plots.size and targets.size == plots.size) {
    return false
  }

  kept = gaps.kept_half(targets[rival], plots[rival].face, plots[index].face, targets[index])
  every better: Rect {
    every moved: Rect {
      if is_available(better, plots[index], targets, index, rival)
          and is_available(moved, plots[rival], targets, rival, index)
          and not better.overlaps(moved)
          and better.overlaps(targets[rival])
          and not better.overlaps(kept)
          and rules.comfort(moved, minimum) >= rules.comfort(targets[rival], minimum) {
        rules.comfort(better, minimum) <= rules.comfort(targets[index], minimum)
      }
    }
  }
}

pub spec fn is_owed_nothing(
  plots: [Plot],
  targets: [Rect],
  index: Int,
  minimum: MinimumSize,
) -> Bool {
  0 <= index < plots.size and every rival in 0..plots.size {
    if rival != index and is_growing_rival(plots, index, rival, minimum) {
      withholds_nothing(plots, targets, index, rival, minimum)
    }
  }
}

// Whether a control in full view has its centered target, unless there's no room for that.
pub spec fn is_centered(own: Plot, targets: [Rect], index: Int, minimum: MinimumSize) -> Bool {
  opaque

  centered = fit.centered(own.face, geometry.everywhere, minimum)
  0 <= index < targets.size
    and if own.is_in_full_view() and own.fits(centered) and is_vacant(centered, targets, index) {
      targets[index] == centered
    }
}
