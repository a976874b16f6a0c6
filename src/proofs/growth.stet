// Why inflating shares gaps evenly. Every edge moves a pixel a round, so in round n nothing is
// more than n pixels from where it started. An edge that stops then was within 2n pixels of a
// rival, or within n of something else.

part of growth

spec fn are_distinct<T: Exact>(items: [T]) -> Bool {
  every at, item in items {
    every other_at, other in items { not identical(item, other) or at == other_at }
  }
}

spec fn moved(start: Rect, target: Rect, side: Side) -> Int {
  match side {
    :left => start.left - target.left
    :right => target.right - start.right
    :top => start.top - target.top
    :bottom => target.bottom - start.bottom
  }
}

// How far an edge has come.
spec fn Board.headway(self, starts: [Rect], edge: Edge) -> Int {
  start = starts.get(edge.0) else return 0
  target = @targets.get(edge.0) else return 0
  moved(start, target, edge.1)
}

spec fn Board.is_within(self, starts: [Rect], margin: Int) -> Bool {
  starts.size == @targets.size and every index, target in @targets {
    target.contains(starts[index])
      and starts[index].left - target.left <= margin
      and target.right - starts[index].right <= margin
      and starts[index].top - target.top <= margin
      and target.bottom - starts[index].bottom <= margin
  }
}

spec fn Board.is_stuck(self, index: Size, side: Side) -> Bool {
  if index >= @plots.size { return false }
  target = @targets[index]
  grown = nudged(target, side, @plots[index].reach)
  length(target, side) >= @minimum or grown == target or not @is_free(index, grown)
}

spec fn is_cramped(plots: [Plot], starts: [Rect], index: Int, headway: Int) -> Bool {
  opaque

  every margin: Length {
    margin <= headway or not has_elbow_room(plots, starts, index, margin)
  }
}

// An edge has gone at least as far as its control has elbow room, unless it had no need or reach.
spec fn Board.has_stopped(self, starts: [Rect], edge: Edge) -> Bool {
  (index, side) = edge
  index < @plots.size
    and (length(@targets[index], side) >= @minimum
      or moved(@targets[index], @plots[index].reach, side) <= 0
      or is_cramped(@plots, starts, index, @headway(starts, edge)))
}

proof fn stuck_for_a_reason(
  board: Board,
  first: Board,
  growers: [Size],
  index: Size,
  side: Side,
  round: Int,
) {
  require is_group(growers, board.plots), growers.has(index), board.keeps_the_rest(first, growers)
  require board.is_within(first.targets, round + 1),
    board.headway(first.targets, (index, side)) == round
  require board.is_stuck(index, side)

  claim board.has_stopped(first.targets, (index, side))

  own = board.plots[index]
  grown = nudged(board.targets[index], side, own.reach)
  prove every margin: Length {
    if margin > round and has_elbow_room(board.plots, first.targets, index, margin) {
      board.is_free(index, grown)
    }
  } by {
    share = first.targets[index].widened(margin, own.reach)
    prove board.targets[index].has(board.targets[index].corner())
      and board.targets[index].has(board.targets[index].far_corner())
    prove own.reach.contains(grown) and share.contains(grown)
    prove own.fits(grown)
    region.overlap_has_point(grown, own.walls)
    prove every at, other in board.targets { at == index or not other.overlaps(grown) }
  }
}

proof fn stopped_late_enough(board: Board, starts: [Rect], index: Size) {
  require index < board.plots.size,
    starts.size == board.plots.size,
    board.targets[index].contains(starts[index])
  require every side: Side {
    board.has_stopped(starts, (index, side))
      or board.headway(starts, (index, side)) >= board.minimum
  }

  claim has_share(board.targets[index], board.plots, starts, index, board.minimum)

  prove every margin: Length {
    if has_elbow_room(board.plots, starts, index, margin) {
      rules.comfort(starts[index].widened(margin, board.plots[index].reach), board.minimum)
        <= rules.comfort(board.targets[index], board.minimum)
    }
  } by {
    rules.comfort_rises(
      starts[index].widened(margin, board.plots[index].reach),
      board.targets[index],
      board.minimum,
    )
  }
}
