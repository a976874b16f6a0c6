// Lemmas about a board.

part of growth

// Taking back halves of gaps comes to an end, since a control starts on its own side, and two that
// keep to their own sides are never in each other's way.
spec fn Board.keeps_to_own_sides(self, may_trespass: [Bool], starts: [Rect]) -> Bool {
  may_trespass.size == @plots.size and every index, target in @targets {
    may_trespass[index] or is_own_side(target, @plots, starts, index, @minimum)
  }
}

proof fn start_is_free(board: Board, starts: [Rect], is_risky: Bool, index: Size) {
  require board.grew_from(starts, is_risky), is_grower(board.plots, index, is_risky, board.minimum)

  claim board.plots[index].fits(starts[index])
    and is_own_side(starts[index], board.plots, starts, index, board.minimum)
  claim every other, target in board.targets {
    other == index or not target.overlaps(starts[index])
  } by {
    geometry.overlap_shares_pixel(starts[index], target)
  }

  prove every other in 0..board.plots.size {
    other == index or leaves_alone(starts[index], board.plots, starts, index, other, board.minimum)
  } by {
    starts_are_apart(board, starts, is_risky, index, other)
  }
}

proof fn starts_are_apart(board: Board, starts: [Rect], is_risky: Bool, index: Size, other: Size) {
  require board.grew_from(starts, is_risky), is_grower(board.plots, index, is_risky, board.minimum)
  require other < board.plots.size

  claim other == index or not starts[index].overlaps(starts[other])

  if starts[index].overlaps(starts[other]) {
    geometry.overlap_shares_pixel(starts[index], starts[other])
  }
}

proof fn only_trespassers_overlap(
  board: Board,
  starts: [Rect],
  is_risky: Bool,
  index: Size,
  neighbor: Size,
  share: Rect,
) {
  require board.grew_from(starts, is_risky), is_grower(board.plots, index, is_risky, board.minimum)
  require board.neighbors[index].has(neighbor),
    is_own_side(share, board.plots, starts, index, board.minimum)

  claim if board.targets[neighbor].overlaps(share) {
    is_grower(board.plots, neighbor, is_risky, board.minimum)
      and not is_own_side(board.targets[neighbor], board.plots, starts, neighbor, board.minimum)
  }

  starts_are_apart(board, starts, is_risky, index, neighbor)
}

proof fn only_neighbors_overlap(board: Board, index: Size) {
  require index < board.plots.size

  claim every rect: Rect {
    every other, target in board.targets {
      if board.plots[index].fits(rect) and rect.overlaps(target) and other != index {
        board.neighbors[index].has(other)
      }
    }
  } by {
    geometry.overlap_shares_pixel(rect, target)
  }
}

proof fn free_is_allowed(board: Board, index: Size, rect: Rect) {
  require index < board.plots.size, board.plots[index].anchors.any(anchor => rect.contains(anchor))

  spec own = board.plots[index]

  claim own.allows(rect) == own.fits(rect) by {
    region.overlap_has_point(rect, own.walls)
    prove not own.fits(rect) or (own.is_open(rect.corner()) and own.is_open(rect.far_corner()))
  }

  claim every other, target in board.targets {
    if is_vacant(rect, board.targets, index) and target.overlaps(rect) { other == index }
  } by {
    geometry.overlap_shares_pixel(rect, target)
  }
}

// A control that never grows has all that it could ask for.
proof fn stuck_is_at_rest(board: Board, starts: [Rect], index: Size) {
  require has_anchors(board.plots, index), starts.size == board.plots.size
  require board.plots[index].is_stuck(board.minimum),
    board.plots[index].anchors.has(board.targets[index])

  claim is_at_rest(board.plots, board.targets, index, board.minimum)
  claim has_share(board.targets[index], board.plots, starts, index, board.minimum)

  own = board.plots[index]
  prove every rect: Rect {
    if own.fits(rect) {
      rules.comfort(rect, board.minimum) <= rules.comfort(board.targets[index], board.minimum)
    }
  }

  prove is_centered(own, board.targets, index, board.minimum) by {
    rules.comfort_rises(
      own.face,
      fit.centered(own.face, geometry.everywhere, board.minimum),
      board.minimum,
    )
  }
}
