// Grows a rectangle for each control, which is called its target, and shares out the space that
// several of them want. This file has the order of the steps, which are numbered as in README.md,
// and growth/ has a file for each of the first five.

part growth/board
part growth/inflating, growth/settling, growth/sharing, growth/reclaiming, growth/centering
part growth/promises, growth/invariants, proofs/growth

import ./fit
import ./gaps
import ./geometry { Point, Rect, Side }
import ./giving { Party }
import ./plot { MinimumSize, Plot }
import ./region
import ./rules

// Returns each plot's target, which is empty if the plot has no anchors.
pub fn grow(plots: [Plot], minimum: MinimumSize) -> List<Rect> {
  proved require are_anchors_reserved(plots)

  claim is_division(plots, result)
  claim is_fully_grown(
    plots,
    first_targets(plots, minimum),
    without_risky_growth(plots, minimum),
    result,
    minimum,
  )

  var board = before_risky(plots, minimum)
  board.grow_group(is_risky: true)  // Step 6.
  board.targets
}

// Only claims call this.
pub fn without_risky_growth(plots: [Plot], minimum: MinimumSize) -> List<Rect> {
  proved require are_anchors_reserved(plots)

  claim is_unopposed(plots, result, minimum)

  before_risky(plots, minimum).targets
}

// Grows the safe controls, while each risky one has only what can be seen of it.
fn before_risky(plots: [Plot], minimum: MinimumSize) -> Board {
  proved require are_anchors_reserved(plots)

  claim identical(result.plots, plots) and result.minimum == minimum
  claim is_unopposed(plots, result.targets, minimum)
  claim every index, own in plots {
    own.anchors.is_empty()
      or own.is_risky
      or has_share(result.targets[index], plots, first_targets(plots, minimum), index, minimum)
  }

  claim every index, own in plots {
    own.can_grow(minimum) or result.targets[index] == first_targets(plots, minimum)[index]
  }

  var board = Board {
    minimum,
    plots,
    can_grow: plots.map(own => own.can_grow(minimum)),
    neighbors: List.filled_by(plots.size, index => neighbors_of(plots, index)),
    targets: first_targets(plots, minimum),
  }

  board.grow_group(is_risky: false)
  board
}

// Takes either the safe controls or the risky ones through steps 1 to 5.
fn Board.grow_group(edit self, is_risky: Bool) {
  proved require @grew_from(@targets, is_risky)

  claim identical(@plots, old @plots) and @minimum == old @minimum
  claim every index, own in @plots {
    if own.is_risky == is_risky and not own.anchors.is_empty() {
      is_at_rest(@plots, @targets, index, @minimum)
        and has_share(@targets[index], @plots, old @targets, index, @minimum)
    }
  } by {
    if not @can_grow[index] { stuck_is_at_rest(self, old @targets, index) }
  }

  claim @grew_from(old @targets, is_risky)

  starts = @targets
  growers = @growers(is_risky)
  @inflate(growers)
  @settle(growers)
  if @enforce_shares(growers, starts, is_risky) {
    @inflate(growers)
    @settle(growers)
  }

  @come_to_rest(growers)
}

// Repeats steps 2, 4 and 5 until no move is left, since each move may lead to others.
fn Board.come_to_rest(edit self, growers: [Size]) {
  proved require is_group(growers, @plots, @minimum)
  proved require every index in growers { is_settled(@plots[index], @targets, index, @minimum) }

  claim @keeps_the_rest(old self, growers)
  claim every index in growers { is_at_rest(@plots, @targets, index, @minimum) }

  loop {
    decreases (@shortfall(), @off_center())

    if not @adjust(growers) { return }
    @settle(growers)
  }
}

// Makes one round of the moves that leave no control worse off, and returns whether there were any.
fn Board.adjust(edit self, growers: [Size]) -> Bool {
  proved require is_group(growers, @plots, @minimum)

  claim @keeps_the_rest(old self, growers)
  claim if result { @is_ahead_of(old self) } else { identical(self, old self) }
  claim result or every index in growers {
    is_centered(@plots[index], @targets, index, @minimum)
      and is_owed_nothing(@plots, @targets, index, @minimum)
  }

  var has_changed = false
  for at, index in growers {
    // Every move makes progress, which is why the rounds come to an end.
    invariant if has_changed { @is_ahead_of(old self) } else { identical(self, old self) }
    invariant has_changed or every done in growers[..at] {
      is_centered(@plots[done], @targets, done, @minimum)
        and is_owed_nothing(@plots, @targets, done, @minimum)
    }

    if @center(index) or @reclaim(index) { has_changed = true }
  }

  has_changed
}
