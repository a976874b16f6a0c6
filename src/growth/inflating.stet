// Step 1: targets grow at the same speed on all sides.

part of growth

type Edge = (Size, Side)  // A control, and one side of its target.

// Moves every edge outward at the same speed, until it's blocked or its target is large enough.
// So rivals meet in the middle of a gap, and a free edge makes up for a blocked one.
//
// All the left edges move, then all the right ones, and so on. Two edges that face the same way
// can't want the same pixel, so the order of the controls makes no difference.
fn Board.inflate(edit self, growers: [Size]) {
  proved require all_have_anchors(growers, @plots)

  claim @keeps_the_rest(old self, growers)

  var edges = edges_of(growers)
  for _ in 0..@minimum {
    invariant @keeps_the_rest(old self, growers) and every edge in edges { growers.has(edge.0) }

    var still_moving = List<Edge>()
    for (index, side) in edges {
      invariant @keeps_the_rest(old self, growers)
        and every edge in still_moving { growers.has(edge.0) }

      if @advance(index, side) { still_moving.push((index, side)) }
    }

    if still_moving.is_empty() { return }
    edges = still_moving
  }
}

// All the left edges, then all the right ones, and so on.
fn edges_of(growers: [Size]) -> List<Edge> {
  claim every edge in result { growers.has(edge.0) }

  growers.map(index => (index, Side.left))
    + growers.map(index => (index, Side.right))
    + growers.map(index => (index, Side.top))
    + growers.map(index => (index, Side.bottom))
}

// Moves one edge out by a pixel, or returns false if it can't or needn't move.
fn Board.advance(edit self, index: Size, side: Side) -> Bool {
  require index < @plots.size
  proved require has_anchors(@plots, index)

  claim @keeps_the_rest(old self, [index])

  target = @targets[index]
  grown = @plots[index].nudged(target, side, @minimum) else return false
  if @is_taken(index, grown) { return false }
  proof rules.comfort_rises(target, grown, @minimum)
  @targets[index] = grown
  true
}
