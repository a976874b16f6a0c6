// Why taking back halves of gaps comes to an end. A control starts on its own side, and two that
// keep to their own sides are never in each other's way.

part of growth

spec fn Board.keeps_to_own_sides(self, may_trespass: [Bool], starts: [Rect]) -> Bool {
  may_trespass.size == @plots.size and every index, target in @targets {
    may_trespass[index] or is_own_side(target, @plots, starts, index)
  }
}

proof fn start_is_free(board: Board, starts: [Rect], is_risky: Bool, index: Size) {
  require board.grew_from(starts, is_risky), is_grower(board.plots, index, is_risky)

  claim board.plots[index].fits(starts[index])
    and is_own_side(starts[index], board.plots, starts, index)
  claim every other, target in board.targets {
    other == index or not target.overlaps(starts[index])
  } by {
    prove not target.overlaps(starts[index])
      or board.plots[other].is_open(starts[index].intersection(target).corner())
  }

  prove every other in 0..board.plots.size {
    other == index or leaves_alone(starts[index], board.plots, starts, index, other)
  } by {
    starts_are_apart(board, starts, is_risky, index, other)
  }
}

proof fn starts_are_apart(board: Board, starts: [Rect], is_risky: Bool, index: Size, other: Size) {
  require board.grew_from(starts, is_risky), is_grower(board.plots, index, is_risky)
  require other < board.plots.size

  claim other == index or not starts[index].overlaps(starts[other])

  if starts[index].overlaps(starts[other]) {
    point = starts[index].intersection(starts[other]).corner()
    prove region.has(board.plots[index].anchors, point) and board.plots[other].is_open(point)
  }
}

proof fn only_trespassers_overlap(
  board: Board,
  starts: [Rect],
  is_risky: Bool,
  index: Size,
  rival: Size,
  share: Rect,
) {
  require board.grew_from(starts, is_risky), is_grower(board.plots, index, is_risky)
  require board.rivals[index].has(rival), is_own_side(share, board.plots, starts, index)

  claim if board.targets[rival].overlaps(share) {
    is_grower(board.plots, rival, is_risky)
      and not is_own_side(board.targets[rival], board.plots, starts, rival)
  }

  starts_are_apart(board, starts, is_risky, index, rival)
}
