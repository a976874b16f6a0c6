// Grows a rectangle for each control, which is called its target, and shares out the space that
// several of them want.

part adjusting, proofs/growth

import ./fit
import ./gaps
import ./geometry { Point, Rect, Side }
import ./giving { Party }
import ./plot { MinimumSize, Plot }
import ./region
import ./rules

type Edge = (Size, Side)  // A control, and one side of its target.

// Each list has an item for each control.
type Board {
  minimum: MinimumSize,
  plots: [Plot],
  neighbors: List<List<Size>>,  // The other controls that can reach some of the same pixels.
  targets: List<Rect>,
} where neighbors.size == plots.size and targets.size == plots.size
  claim are_anchors_reserved(@plots)
  claim is_division(@plots, @targets)
  claim every index, own in @plots { fit.is_well_sized(@targets[index], own, @minimum) }
  claim every index, listed in @neighbors { has_every_neighbor(listed, @plots, index) }

// Each target fits its plot, and no pixel is in two.
pub spec fn is_division(plots: [Plot], targets: [Rect]) -> Bool {
  targets.size == plots.size
    and (every index, own in plots { own.fits(targets[index]) })
    and every index, target in targets {
      every at, other in targets {
        every point: Point {
          if target.has(point) and other.has(point) { at == index }
        }
      }
    }
}

// Each plot's anchors fit that plot, and aren't open in any other.
pub spec fn are_anchors_reserved(plots: [Plot]) -> Bool {
  every index, own in plots {
    own.has_room_for_anchors() and every at, other in plots {
      every point: Point {
        if region.has(own.anchors, point) { other.is_open(point) == (at == index) }
      }
    }
  }
}

pub spec fn all_grow_unless_stuck(plots: [Plot], minimum: Int) -> Bool {
  every own in plots { own.can_grow or own.is_stuck(minimum) }
}

spec fn has_every_neighbor(listed: [Size], plots: [Plot], index: Int) -> Bool {
  0 <= index < plots.size
    and (every at in listed {
      at < plots.size and at != index and plots[at].reach.overlaps(plots[index].reach)
    })
    and every at, other in plots {
      if at != index and other.reach.overlaps(plots[index].reach) { listed.has(at) }
    }
}

spec fn shows(plots: [Plot], index: Int) -> Bool {
  0 <= index < plots.size and not plots[index].anchors.is_empty()
}

spec fn all_show(growers: [Size], plots: [Plot]) -> Bool {
  every index in growers { shows(plots, index) }
}

// Whether a rectangle has no pixel of another control's target.
pub spec fn is_vacant(rect: Rect, targets: [Rect], index: Int) -> Bool {
  every at, other in targets {
    every point: Point {
      if rect.has(point) and other.has(point) { at == index }
    }
  }
}

// Whether a control's target is as comfortable as any that it could move to.
pub spec fn is_settled(own: Plot, targets: [Rect], index: Int, minimum: Int) -> Bool {
  opaque

  0 <= index < targets.size and every anchor in own.anchors {
    every rect: Rect {
      if fit.is_free(rect, anchor, own, []) and is_vacant(rect, targets, index) {
        rules.comfort(rect, minimum) <= rules.comfort(targets[index], minimum)
      }
    }
  }
}

// Whether `index` has to share a gap with `other`. A control's rivals are the others of its kind,
// safe or risky, but one that never grows has no use for its half. So this isn't symmetric.
pub fn is_growing_rival(plots: [Plot], index: Size, other: Size) -> Bool {
  require index < plots.size, other < plots.size

  plots[other].is_risky == plots[index].is_risky and plots[other].can_grow
}

// Whether a target is as comfortable as any that's on its own half of every gap.
pub spec fn has_share(
  target: Rect,
  plots: [Plot],
  starts: [Rect],
  index: Int,
  minimum: Int,
) -> Bool {
  opaque

  0 <= index < plots.size and starts.size == plots.size and every anchor in plots[index].anchors {
    every rect: Rect {
      if fit.is_free(rect, anchor, plots[index], []) and is_own_side(rect, plots, starts, index) {
        rules.comfort(rect, minimum) <= rules.comfort(target, minimum)
      }
    }
  }
}

// Whether a rectangle leaves alone each of a control's neighbors.
pub spec fn is_own_side(rect: Rect, plots: [Plot], starts: [Rect], index: Int) -> Bool {
  opaque

  0 <= index < plots.size and every other, neighbor in plots {
    other == index
      or not neighbor.reach.overlaps(plots[index].reach)
      or leaves_alone(rect, plots, starts, index, other)
  }
}

// A growing rival has a right to its half of the gap, and any other control to its start.
pub spec fn leaves_alone(
  rect: Rect,
  plots: [Plot],
  starts: [Rect],
  index: Int,
  other: Int,
) -> Bool {
  0 <= index < plots.size
    and 0 <= other < plots.size
    and starts.size == plots.size
    and if is_growing_rival(plots, index, other) {
      gaps.assured_half(starts[index], starts[other]).contains(rect)
    } else {
      not rect.overlaps(starts[other])
    }
}

// Whether a control is one of the safe ones or the risky ones, and can grow.
spec fn is_grower(plots: [Plot], index: Int, is_risky: Bool) -> Bool {
  shows(plots, index) and plots[index].is_risky == is_risky and plots[index].can_grow
}

// Each safe control, or else each risky one, started from an anchor, and the rest haven't moved.
spec fn Board.grew_from(self, starts: [Rect], is_risky: Bool) -> Bool {
  starts.size == @plots.size and every index, own in @plots {
    if is_grower(@plots, index, is_risky) {
      own.anchors.has(starts[index]) and fit.is_well_sized(starts[index], own, @minimum)
    } else {
      @targets[index] == starts[index]
        and (own.can_grow or own.anchors.is_empty() or own.anchors.has(starts[index]))
    }
  }
}

// Only the growers' targets have changed, and none for the worse.
spec fn Board.keeps_the_rest(self, before: Board, growers: [Size]) -> Bool {
  identical(@plots, before.plots)
    and @minimum == before.minimum
    and every index, target in @targets {
      (growers.has(index) or target == before.targets[index])
        and rules.comfort(before.targets[index], @minimum) <= rules.comfort(target, @minimum)
    }
}

// Whether the last targets are all that they should be, given the first ones and those from before
// any risky control had grown.
pub spec fn is_fully_grown(
  plots: [Plot],
  first: [Rect],
  before: [Rect],
  last: [Rect],
  minimum: MinimumSize,
) -> Bool {
  first.size == plots.size
    and before.size == plots.size
    and last.size == plots.size
    and every index, own in plots {
      fit.is_well_sized(last[index], own, minimum)
        and (own.can_grow or last[index] == first[index])
        and if own.is_risky {
          own.anchors.is_empty()
            or (is_at_rest(plots, last, index, minimum)
              and has_share(last[index], plots, before, index, minimum))
        } else {
          // Growing the risky controls changed no safe one's target.
          last[index] == before[index]
            and (own.anchors.is_empty() or has_share(last[index], plots, first, index, minimum))
        }
    }
}

// Returns each plot's target, which is empty if the plot has no anchors.
pub fn grow(plots: [Plot], minimum: MinimumSize) -> List<Rect> {
  proved require are_anchors_reserved(plots), all_grow_unless_stuck(plots, minimum)

  claim is_division(plots, result)
  claim is_fully_grown(
    plots,
    first_targets(plots, minimum),
    without_risky_growth(plots, minimum),
    result,
    minimum,
  )

  var board = before_risky(plots, minimum)
  board.grow_group(is_risky: true)
  board.targets
}

// The safe controls are at rest, and each risky one has only what can be seen of it.
pub spec fn is_unopposed(plots: [Plot], targets: [Rect], minimum: MinimumSize) -> Bool {
  is_division(plots, targets) and every index, own in plots {
    if own.anchors.is_empty() {
      targets[index].is_empty()
    } else if own.is_risky {
      own.anchors.has(targets[index])
    } else {
      is_at_rest(plots, targets, index, minimum)
    }
  }
}

// Only claims call this.
pub fn without_risky_growth(plots: [Plot], minimum: MinimumSize) -> List<Rect> {
  proved require are_anchors_reserved(plots), all_grow_unless_stuck(plots, minimum)

  claim is_unopposed(plots, result, minimum)

  before_risky(plots, minimum).targets
}

// Grows the safe controls, while each risky one has only what can be seen of it.
fn before_risky(plots: [Plot], minimum: MinimumSize) -> Board {
  proved require are_anchors_reserved(plots), all_grow_unless_stuck(plots, minimum)

  claim identical(result.plots, plots) and result.minimum == minimum
  claim is_unopposed(plots, result.targets, minimum)
  claim every index, own in plots {
    own.anchors.is_empty()
      or own.is_risky
      or has_share(result.targets[index], plots, first_targets(plots, minimum), index, minimum)
  }

  claim every index, own in plots {
    own.can_grow or result.targets[index] == first_targets(plots, minimum)[index]
  }

  var board = Board {
    minimum,
    plots,
    neighbors: List.filled_by(plots.size, index => neighbors_of(plots, index)),
    targets: first_targets(plots, minimum),
  }

  board.grow_group(is_risky: false)
  board
}

pub spec fn are_first_targets(plots: [Plot], targets: [Rect], minimum: Int) -> Bool {
  targets.size == plots.size and every index, own in plots {
    if own.anchors.is_empty() {
      targets[index].is_empty()
    } else {
      own.anchors.has(targets[index]) and fit.is_well_sized(targets[index], own, minimum)
    }
  }
}

// Each control starts from its most comfortable anchor.
pub fn first_targets(plots: [Plot], minimum: MinimumSize) -> List<Rect> {
  claim are_first_targets(plots, result, minimum)

  plots.map(own => fit.best_anchor(own, minimum) else geometry.nowhere)
}

// Grows either the safe controls or the risky ones.
fn Board.grow_group(edit self, is_risky: Bool) {
  proved require @grew_from(@targets, is_risky), all_grow_unless_stuck(@plots, @minimum)

  claim identical(@plots, old @plots) and @minimum == old @minimum
  claim every index, own in @plots {
    if own.is_risky == is_risky and not own.anchors.is_empty() {
      is_at_rest(@plots, @targets, index, @minimum)
        and has_share(@targets[index], @plots, old @targets, index, @minimum)
    }
  } by {
    if not own.can_grow { stuck_is_at_rest(self, old @targets, index) }
  }

  claim @grew_from(old @targets, is_risky)

  starts = @targets
  growers = @growers(is_risky)
  @inflate(growers)
  @settle(growers)
  if @enforce_shares(growers, starts, is_risky) {
    @inflate(growers)
    @settle(growers)
  }

  @come_to_rest(growers)
}

// Returns the safe or the risky controls that can grow, in reading order.
fn Board.growers(self, is_risky: Bool) -> List<Size> {
  claim every index in result { is_grower(@plots, index, is_risky) }
  claim every index in 0..@plots.size {
    if is_grower(@plots, index, is_risky) { result.has(index) }
  }

  var growers = List<Size>()
  for index, own in @plots {
    if own.is_risky == is_risky and own.can_grow { growers.push(index) }
  }

  growers.sort_by(index => fit.reading_order(@targets[index]))
  growers
}

fn neighbors_of(plots: [Plot], index: Size) -> List<Size> {
  require index < plots.size

  claim has_every_neighbor(result, plots, index)

  reach = plots[index].reach
  var neighbors = List<Size>()
  if reach.is_empty() { return neighbors }

  for at, other in plots {
    if other.reach.overlaps(reach) and at != index { neighbors.push(at) }
  }

  neighbors
}

// Moves every edge outward at the same speed, until it's blocked or its target is large enough.
// So rivals meet in the middle of a gap, and a free edge makes up for a blocked one.
//
// All the left edges move, then all the right ones, and so on. Two edges that face the same way
// can't want the same pixel, so the order of the controls makes no difference.
fn Board.inflate(edit self, growers: [Size]) {
  proved require all_show(growers, @plots)

  claim @keeps_the_rest(old self, growers)

  var edges = edges_of(growers)
  for _ in 0..@minimum {
    invariant @keeps_the_rest(old self, growers) and every edge in edges { growers.has(edge.0) }

    var still_moving = List<Edge>()
    for (index, side) in edges {
      invariant @keeps_the_rest(old self, growers)
        and every edge in still_moving { growers.has(edge.0) }

      if @advance(index, side) { still_moving.push((index, side)) }
    }

    if still_moving.is_empty() { return }
    edges = still_moving
  }
}

// All the left edges, then all the right ones, and so on.
fn edges_of(growers: [Size]) -> List<Edge> {
  claim every edge in result { growers.has(edge.0) }

  growers.map(index => (index, Side.left))
    + growers.map(index => (index, Side.right))
    + growers.map(index => (index, Side.top))
    + growers.map(index => (index, Side.bottom))
}

// Moves one edge out by a pixel, or returns false if it can't or needn't move.
fn Board.advance(edit self, index: Size, side: Side) -> Bool {
  require index < @plots.size
  proved require shows(@plots, index)

  claim @keeps_the_rest(old self, [index])

  target = @targets[index]
  grown = @plots[index].nudged(target, side, @minimum) else return false
  if @is_taken(index, grown) { return false }
  proof rules.comfort_rises(target, grown, @minimum)
  @targets[index] = grown
  true
}

// Inflating can wedge a target in a narrow slot, when there's more room beside it. So this moves
// targets to better places until none is left. One that moves may free some room for another.
fn Board.settle(edit self, growers: [Size]) {
  proved require all_show(growers, @plots)

  claim @keeps_the_rest(old self, growers)
  claim every index in growers { is_settled(@plots[index], @targets, index, @minimum) }
  claim identical(self, old self) or @shortfall() < (old self).shortfall()

  loop {
    decreases @shortfall()

    spec before = self
    var has_changed = false
    for at, index in growers {
      invariant if has_changed {
        @shortfall() < before.shortfall()
      } else {
        identical(self, before)
      }

      invariant has_changed
        or every done in growers[..at] { is_settled(@plots[done], @targets, done, @minimum) }

      if @improve(index) { has_changed = true }
    }

    if not has_changed { return }
  }
}

// How much comfort the targets lack in all.
spec fn Board.shortfall(self) -> Int {
  claim result >= 0

  @targets.sum(target => @minimum * @minimum - fit.comfort(target, @minimum))
}

// Gives one control a more comfortable target, or returns false if there's no room for one.
fn Board.improve(edit self, index: Size) -> Bool {
  require index < @plots.size
  proved require shows(@plots, index)

  claim if result { @shortfall() < (old self).shortfall() } else { identical(self, old self) }
  claim @keeps_the_rest(old self, [index])
  claim result or is_settled(@plots[index], @targets, index, @minimum)

  comfort = fit.comfort(@targets[index], @minimum)
  if comfort == @minimum * @minimum { return false }

  taken = @neighbors[index].map(neighbor => @targets[neighbor])
  @targets[index] = fit.best_target(@plots[index], taken, comfort + 1, @minimum) else return false
  true
}

// A target can spread past the middle of a gap while the rival on the other side is held up
// elsewhere. If that leaves the rival worse off than it would be on its own half, it takes its half
// back. Whoever was there starts again, and takes its own half too.
//
// Returns whether any target changed.
fn Board.enforce_shares(edit self, growers: [Size], starts: [Rect], is_risky: Bool) -> Bool {
  proved require @grew_from(starts, is_risky)
  proved require every index in growers { is_grower(@plots, index, is_risky) }

  claim identical(@plots, old @plots) and @minimum == old @minimum
  claim @grew_from(starts, is_risky) and (result or identical(self, old self))
  claim every index in growers { has_share(@targets[index], @plots, starts, index, @minimum) }

  // One that has had to start again keeps to its own side, so it won't have to a second time.
  spec var may_trespass = List.filled(@plots.size, true)
  var waiting = copy growers, has_changed = false
  loop {
    decreases waiting.size + may_trespass.count(may => may)
    invariant every other in waiting { is_grower(@plots, other, is_risky) }
    invariant every other in growers {
      waiting.has(other) or has_share(@targets[other], @plots, starts, other, @minimum)
    }

    index = waiting.pop() else return has_changed
    share = @better_share(index, starts, is_risky) else continue
    spec work = waiting.size + may_trespass.count(may => may)
    neighbors = @neighbors[index]
    for at, neighbor in neighbors {
      invariant waiting.size + may_trespass.count(may => may) <= work
      invariant @grew_from(starts, is_risky) and @keeps_to_own_sides(may_trespass, starts)
      invariant every other in growers {
        other == index
          or waiting.has(other)
          or has_share(@targets[other], @plots, starts, other, @minimum)
      }

      invariant every done in neighbors[..at] { not @targets[done].overlaps(share) }

      if not @targets[neighbor].overlaps(share) { continue }

      // The lemma shows first that this is a trespassing rival, and then that it's out of the way.
      proof only_trespassers_overlap(self, starts, is_risky, index, neighbor, share)
      proof start_is_free(self, starts, is_risky, neighbor)
      @place(neighbor, starts[neighbor])
      proof only_trespassers_overlap(self, starts, is_risky, index, neighbor, share)
      spec may_trespass[neighbor] = false
      waiting.push(neighbor)
    }

    @place(index, share)
    has_changed = true
  }
}

// Returns the best target on a control's own half of every gap, if that beats the one that it has.
fn Board.better_share(self, index: Size, starts: [Rect], is_risky: Bool) -> Rect? {
  proved require @grew_from(starts, is_risky), is_grower(@plots, index, is_risky)

  claim has_share(result else @targets[index], @plots, starts, index, @minimum)
  claim if result is some(share) {
    @plots[index].fits(share)
      and fit.is_well_sized(share, @plots[index], @minimum)
      and is_own_side(share, @plots, starts, index)
  }

  comfort = fit.comfort(@targets[index], @minimum)
  if comfort == @minimum * @minimum { return none }

  fit.best_target(@plots[index], @ceded(index, starts), comfort + 1, @minimum)
}

// Returns what a control has to leave to others, given where they all started.
fn Board.ceded(self, index: Size, starts: [Rect]) -> List<Rect> {
  require index < @plots.size, starts.size == @plots.size

  claim every rect: Rect {
    if not rect.is_empty() {
      is_own_side(rect, @plots, starts, index) == every point: Point {
        if rect.has(point) { not region.has(result, point) }
      }
    }
  } by {
    region.overlap_has_point(rect, result)
    prove rect.has(rect.corner()) and rect.has(rect.far_corner())
  }

  var own_side = geometry.everywhere, ceded = List<Rect>()
  for at, neighbor in @neighbors[index] {
    invariant every rect: Rect {
      if not rect.is_empty() {
        (own_side.contains(rect) and every piece in ceded { not rect.overlaps(piece) })
          == every done in @neighbors[index][..at] {
            leaves_alone(rect, @plots, starts, index, done)
          }
      }
    }

    if is_growing_rival(@plots, index, neighbor) {
      own_side = own_side.intersection(gaps.assured_half(starts[index], starts[neighbor]))
    } else {
      ceded.push(starts[neighbor])
    }
  }

  ceded + region.without([geometry.everywhere], own_side)
}

// Gives a control a target that no other is in the way of.
fn Board.place(edit self, index: Size, target: Rect) {
  require index < @plots.size
  proved require @plots[index].fits(target), fit.is_well_sized(target, @plots[index], @minimum)
  proved require every neighbor in @neighbors[index] { not @targets[neighbor].overlaps(target) }

  claim identical(@plots, old @plots) and @minimum == old @minimum and @neighbors == old @neighbors
  claim every at, now in @targets {
    now == if at == index { target } else { (old @targets)[at] }
  }

  @targets[index] = target
}

// Whether another control's target overlaps a rectangle in this one's reach.
fn Board.is_taken(self, index: Size, rect: Rect) -> Bool {
  require index < @plots.size

  @neighbors[index].any(neighbor => @targets[neighbor].overlaps(rect))
}
