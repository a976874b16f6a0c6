// Grows a rectangle for each control, which is called its target, and shares out the space that
// several of them want.

part proofs/growth

import ./fit
import ./geometry { Length, Point, Rect }
import ./nearness
import ./plot { MinimumSize, Plot }
import ./region
import ./rules

type Side = left | right | top | bottom
type Edge = (Size, Side)  // A control, and one side of its target.

// Each list has an item for each control.
type Board {
  minimum: MinimumSize,
  plots: [Plot],
  rivals: List<List<Size>>,  // The other controls that can reach some of the same pixels.
  targets: List<Rect>,
} where rivals.size == plots.size and targets.size == plots.size
  claim are_anchors_reserved(@plots)
  claim is_division(@plots, @targets)
  claim every index, own in @plots { fit.is_well_sized(@targets[index], own, @minimum) }
  claim every index, listed in @rivals { has_every_rival(listed, @plots, index) }

// Each target fits its plot, and no pixel is in two.
pub spec fn is_division(plots: [Plot], targets: [Rect]) -> Bool {
  targets.size == plots.size
    and (every index, own in plots { own.fits(targets[index]) })
    and every index, target in targets {
      every at, other in targets {
        every point: Point {
          if target.has(point) and other.has(point) { at == index }
        }
      }
    }
}

// Each plot's anchors fit that plot, and aren't open in any other.
pub spec fn are_anchors_reserved(plots: [Plot]) -> Bool {
  every index, own in plots {
    own.has_room_for_anchors() and every at, other in plots {
      every point: Point {
        if region.has(own.anchors, point) { other.is_open(point) == (at == index) }
      }
    }
  }
}

spec fn has_every_rival(listed: [Size], plots: [Plot], index: Int) -> Bool {
  0 <= index < plots.size
    and (every at in listed { at < plots.size and at != index })
    and every at, other in plots {
      if at != index and other.reach.overlaps(plots[index].reach) { listed.has(at) }
    }
}

spec fn shows(plots: [Plot], index: Int) -> Bool {
  0 <= index < plots.size and not plots[index].anchors.is_empty()
}

// Visible controls that are all safe or all risky, with none listed twice.
spec fn is_group(growers: [Size], plots: [Plot]) -> Bool {
  are_distinct(growers)
    and (every index in growers { shows(plots, index) })
    and every index in growers {
      every other in growers { plots[index].is_risky == plots[other].is_risky }
    }
}

// Whether a rectangle has no pixel of another control's target.
pub spec fn is_vacant(rect: Rect, targets: [Rect], index: Int) -> Bool {
  every at, other in targets {
    every point: Point {
      if rect.has(point) and other.has(point) { at == index }
    }
  }
}

// Whether a control's target is as comfortable as any that it could move to.
pub spec fn is_settled(own: Plot, targets: [Rect], index: Int, minimum: Int) -> Bool {
  opaque

  0 <= index < targets.size and every anchor in own.anchors {
    every rect: Rect {
      if fit.is_free(rect, anchor, own, []) and is_vacant(rect, targets, index) {
        rules.comfort(rect, minimum) <= rules.comfort(targets[index], minimum)
      }
    }
  }
}

// The comfort that a control is sure of, if its own kind are at least two margins away and
// nothing else is within one.
pub spec fn has_share(
  target: Rect,
  plots: [Plot],
  starts: [Rect],
  index: Int,
  minimum: Int,
) -> Bool {
  opaque

  0 <= index < plots.size and starts.size == plots.size and every margin: Length {
    if has_elbow_room(plots, starts, index, margin) {
      rules.comfort(starts[index].widened(margin, plots[index].reach), minimum)
        <= rules.comfort(target, minimum)
    }
  }
}

pub spec fn has_elbow_room(plots: [Plot], starts: [Rect], index: Int, margin: Length) -> Bool {
  opaque

  if not (0 <= index < plots.size and starts.size == plots.size) { return false }
  own = plots[index]
  start = starts[index]
  share = start.widened(margin, own.reach)
  (any anchor in own.anchors {
    start.contains(anchor) and fit.is_free(share, anchor, own, [])
  })
    and every at, other in starts {
      at == index
        or other.is_empty()
        or if plots[at].is_risky == own.is_risky {
          nearness.gap(start, other) >= 2 * margin
        } else {
          not other.overlaps(share)
        }
    }
}

// Only the growers' targets have changed, and none for the worse.
spec fn Board.keeps_the_rest(self, before: Board, growers: [Size]) -> Bool {
  identical(@plots, before.plots)
    and @minimum == before.minimum
    and every index, target in @targets {
      (growers.has(index) or target == before.targets[index])
        and rules.comfort(before.targets[index], @minimum) <= rules.comfort(target, @minimum)
    }
}

// Whether the last targets are all that they should be, given the first ones and those from before
// any risky control had grown.
pub spec fn is_fully_grown(
  plots: [Plot],
  first: [Rect],
  before: [Rect],
  last: [Rect],
  minimum: Int,
) -> Bool {
  before.size == plots.size and last.size == plots.size and every index, own in plots {
    fit.is_well_sized(last[index], own, minimum)
      and if own.is_risky {
        own.anchors.is_empty()
          or (is_settled(own, last, index, minimum)
            and has_share(last[index], plots, before, index, minimum))
      } else {
        // Growing the risky controls changed no safe one's target.
        last[index] == before[index]
          and (own.anchors.is_empty() or has_share(last[index], plots, first, index, minimum))
      }
  }
}

// Returns each plot's target, which is empty if the plot has no anchors.
pub fn grow(plots: [Plot], minimum: MinimumSize) -> List<Rect> {
  proved require are_anchors_reserved(plots)

  claim is_division(plots, result)
  claim is_fully_grown(
    plots,
    first_targets(plots, minimum),
    without_risky_growth(plots, minimum),
    result,
    minimum,
  )

  var board = before_risky(plots, minimum)
  board.grow_group(is_risky: true)
  board.targets
}

// The safe controls are settled, and each risky one has only what can be seen of it.
pub spec fn is_unopposed(plots: [Plot], targets: [Rect], minimum: Int) -> Bool {
  targets.size == plots.size and every index, own in plots {
    if own.anchors.is_empty() {
      targets[index].is_empty()
    } else if own.is_risky {
      own.anchors.has(targets[index])
    } else {
      is_settled(own, targets, index, minimum)
    }
  }
}

// Only claims call this.
pub fn without_risky_growth(plots: [Plot], minimum: MinimumSize) -> List<Rect> {
  proved require are_anchors_reserved(plots)

  claim is_unopposed(plots, result, minimum)

  before_risky(plots, minimum).targets
}

// Grows the safe controls, while each risky one has only what can be seen of it.
fn before_risky(plots: [Plot], minimum: MinimumSize) -> Board {
  proved require are_anchors_reserved(plots)

  claim identical(result.plots, plots) and result.minimum == minimum
  claim is_unopposed(plots, result.targets, minimum)
  claim every index, own in plots {
    own.anchors.is_empty()
      or own.is_risky
      or has_share(result.targets[index], plots, first_targets(plots, minimum), index, minimum)
  }

  var board = Board {
    minimum,
    plots,
    rivals: List.filled_by(plots.size, index => rivals_of(plots, index)),
    targets: first_targets(plots, minimum),
  }

  board.grow_group(is_risky: false)
  board
}

pub spec fn are_first_targets(plots: [Plot], targets: [Rect], minimum: Int) -> Bool {
  targets.size == plots.size and every index, own in plots {
    if own.anchors.is_empty() {
      targets[index].is_empty()
    } else {
      own.anchors.has(targets[index]) and fit.is_well_sized(targets[index], own, minimum)
    }
  }
}

// Each control starts from its most comfortable anchor.
pub fn first_targets(plots: [Plot], minimum: MinimumSize) -> List<Rect> {
  claim are_first_targets(plots, result, minimum)

  plots.map(own => fit.best_anchor(own, minimum) else geometry.nowhere)
}

// Grows either the safe controls or the risky ones.
fn Board.grow_group(edit self, is_risky: Bool) {
  claim identical(@plots, old @plots) and @minimum == old @minimum
  claim every index, own in @plots {
    if own.is_risky == is_risky and not own.anchors.is_empty() {
      is_settled(own, @targets, index, @minimum)
        and has_share(@targets[index], @plots, old @targets, index, @minimum)
    } else {
      @targets[index] == (old @targets)[index]
    }
  }

  growers = @growers(is_risky)
  _ = @inflate(growers)
  @settle(growers)
}

// Returns the safe or the risky controls that can be seen, in reading order.
fn Board.growers(self, is_risky: Bool) -> List<Size> {
  claim is_group(result, @plots) and every index in result { @plots[index].is_risky == is_risky }
  claim every index, own in @plots {
    own.anchors.is_empty() or own.is_risky != is_risky or result.has(index)
  }

  var growers = List<Size>()
  for index, own in @plots {
    invariant are_distinct(growers)
    invariant every grower in growers {
      grower < index and shows(@plots, grower) and @plots[grower].is_risky == is_risky
    }

    if own.is_risky == is_risky and not own.anchors.is_empty() { growers.push(index) }
  }

  growers.sort_by(index => fit.reading_order(@targets[index]))
  growers
}

fn rivals_of(plots: [Plot], index: Size) -> List<Size> {
  require index < plots.size

  claim has_every_rival(result, plots, index)

  reach = plots[index].reach
  var rivals = List<Size>()
  if reach.is_empty() { return rivals }

  for at, other in plots {
    if other.reach.overlaps(reach) and at != index { rivals.push(at) }
  }

  rivals
}

// Moves every edge outward at the same speed, until it's blocked or its target is large enough.
// So rivals meet in the middle of a gap, and a free edge makes up for a blocked one.
//
// All the left edges move, then all the right ones, and so on. Two edges that face the same way
// can't want the same pixel, so the order of the controls makes no difference.
//
// Returns whether any edge moved.
fn Board.inflate(edit self, growers: [Size]) -> Bool {
  proved require is_group(growers, @plots)

  claim if result { @shortfall() < (old self).shortfall() } else { identical(self, old self) }
  claim @keeps_the_rest(old self, growers)
  claim every index in growers {
    has_share(@targets[index], @plots, old @targets, index, @minimum)
  } by {
    stopped_late_enough(self, old @targets, index)
  }

  var edges = edges_of(growers), has_grown = false
  for round in 0..@minimum {
    invariant @is_within(old @targets, round) and are_distinct(edges)
    invariant every edge in edges { @headway(old @targets, edge) == round }
    invariant every index in growers {
      every side: Side {
        edges.has((index, side)) or @has_stopped(old @targets, (index, side))
      }
    }

    invariant @keeps_the_rest(old self, growers) and every edge in edges { growers.has(edge.0) }

    spec before = self
    var still_moving = List<Edge>()
    for at, (index, side) in edges {
      invariant @is_within(old @targets, round + 1) and are_distinct(still_moving)
      invariant every edge in edges[at..] { @headway(old @targets, edge) == round }
      invariant every edge in still_moving {
        @headway(old @targets, edge) == round + 1 and edges[..at].has(edge)
      }

      invariant every grower in growers {
        every facing: Side {
          edges[at..].has((grower, facing))
            or still_moving.has((grower, facing))
            or @has_stopped(old @targets, (grower, facing))
        }
      }

      invariant if still_moving.is_empty() {
        identical(self, before)
      } else {
        @shortfall() < before.shortfall()
      }

      invariant @keeps_the_rest(old self, growers)
        and every edge in still_moving { growers.has(edge.0) }

      if @advance(index, side) {
        still_moving.push((index, side))
      } else {
        proof stuck_for_a_reason(self, old self, growers, index, side, round)
      }
    }

    if still_moving.is_empty() { break }
    edges = still_moving
    has_grown = true
  }

  has_grown
}

// All the left edges, then all the right ones, and so on.
fn edges_of(growers: [Size]) -> List<Edge> {
  claim every edge in result { growers.has(edge.0) }
  claim every index in growers {
    every side: Side { result.has((index, side)) }
  }

  claim if are_distinct(growers) { are_distinct(result) }

  growers.map(index => (index, Side.left))
    + growers.map(index => (index, Side.right))
    + growers.map(index => (index, Side.top))
    + growers.map(index => (index, Side.bottom))
}

// Moves one edge out by a pixel, or returns false if it can't or needn't move.
fn Board.advance(edit self, index: Size, side: Side) -> Bool {
  require index < @plots.size
  proved require shows(@plots, index)

  claim if result { @shortfall() < (old self).shortfall() } else { identical(self, old self) }
  claim @keeps_the_rest(old self, [index])
  claim if result {
    @targets[index] == nudged((old @targets)[index], side, @plots[index].reach)
      and @targets[index] != (old @targets)[index]
  } else {
    @is_stuck(index, side)
  }

  target = @targets[index]
  if length(target, side) >= @minimum { return false }

  grown = nudged(target, side, @plots[index].reach)
  if grown == target or not @is_free(index, grown) { return false }
  proof rules.comfort_rises(target, grown, @minimum)
  @targets[index] = grown
  true
}

// The width or the height, whichever a side adds to.
fn length(target: Rect, side: Side) -> Length {
  if side is :left | :right { target.width() } else { target.height() }
}

fn nudged(target: Rect, side: Side, reach: Rect) -> Rect {
  wider = target.widened(1, reach)
  match side {
    :left => Rect { ..target, left: wider.left }
    :right => Rect { ..target, right: wider.right }
    :top => Rect { ..target, top: wider.top }
    :bottom => Rect { ..target, bottom: wider.bottom }
  }
}

// Inflating can wedge a target in a narrow slot, when there's more room beside it. So this moves
// targets to better places until none is left. One that moves may free some room for another.
fn Board.settle(edit self, growers: [Size]) {
  proved require is_group(growers, @plots)

  claim @keeps_the_rest(old self, growers)
  claim every index in growers { is_settled(@plots[index], @targets, index, @minimum) }

  loop {
    decreases @shortfall()

    spec before = self
    var has_changed = false
    for at, index in growers {
      invariant if has_changed {
        @shortfall() < before.shortfall()
      } else {
        identical(self, before)
      }

      invariant has_changed
        or every done in growers[..at] { is_settled(@plots[done], @targets, done, @minimum) }

      if @improve(index) { has_changed = true }
    }

    if not has_changed { return }
  }
}

// How much comfort the targets lack in all.
spec fn Board.shortfall(self) -> Int {
  claim result >= 0

  @targets.sum(target => @minimum * @minimum - fit.comfort(target, @minimum))
}

// Gives one control a more comfortable target, or returns false if there's no room for one.
fn Board.improve(edit self, index: Size) -> Bool {
  require index < @plots.size
  proved require shows(@plots, index)

  claim if result { @shortfall() < (old self).shortfall() } else { identical(self, old self) }
  claim @keeps_the_rest(old self, [index])
  claim result or is_settled(@plots[index], @targets, index, @minimum)

  comfort = fit.comfort(@targets[index], @minimum)
  if comfort == @minimum * @minimum { return false }

  taken = @rivals[index].map(rival => @targets[rival])

  // The present target is free, so the search always finds one.
  prove any anchor in @plots[index].anchors {
    fit.is_free(@targets[index], anchor, @plots[index], taken)
  }

  best = fit.best_target(@plots[index], taken, @minimum) else panic("its present target fits")
  if fit.comfort(best, @minimum) <= comfort { return false }
  @targets[index] = best
  true
}

fn Board.is_free(self, index: Size, target: Rect) -> Bool {
  require index < @plots.size

  @plots[index].allows(target) and not @rivals[index].any(rival => @targets[rival].overlaps(target))
}
