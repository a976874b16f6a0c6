// Finds how a control can give back space that's past the middle of a gap, at no cost to itself.

import ./fit
import ./geometry { Coordinate, Rect, Side }
import ./nearness
import ./plot { MinimumSize, Plot }

// One of two rivals, while every other control stands still.
pub data Party {
  plot: read Plot,
  target: Rect,
  taken: List<Rect>,  // What it has to stay out of, wherever the other one moves.
}

// Returns the part of a control's target that isn't past the middle of its gap to a rival. One
// that's off a corner lies in two directions. In each, the gap that counts is the one on that axis
// if their targets meet there, and otherwise the larger one. The odd pixel goes right, or down.
pub fn kept(target: Rect, own: Rect, rival: Rect, rival_target: Rect) -> Rect {
  larger = nearness.gap(own, rival)
  var half = geometry.everywhere
  if rival.right <= own.left {
    gap = if rival_target.right <= target.left { own.left - rival.right } else { larger }
    half.left = max(half.left, own.left - (gap + 1) / 2)
  } else if own.right <= rival.left {
    gap = if target.right <= rival_target.left { rival.left - own.right } else { larger }
    half.right = min(half.right, own.right + gap / 2)
  }

  if rival.bottom <= own.top {
    gap = if rival_target.bottom <= target.top { own.top - rival.bottom } else { larger }
    half.top = max(half.top, own.top - (gap + 1) / 2)
  } else if own.bottom <= rival.top {
    gap = if target.bottom <= rival_target.top { rival.top - own.bottom } else { larger }
    half.bottom = min(half.bottom, own.bottom + gap / 2)
  }

  target.intersection(half)
}

// Returns a better target for a control, and one for its rival that's no worse, if both can fit.
//
// Two rectangles that don't overlap have a line between them. So it's enough to try the rival as
// far back as it can go in each of the four directions.
pub fn make_room(own: Party, rival: Party, minimum: MinimumSize) -> (Rect, Rect)? {
  for side in Side.all {
    if not lies_beyond(own.plot, rival.plot, side) { continue }
    better = own.best_beside(rival.drawn_back(side, minimum), minimum, gain: 1) else continue
    moved = rival.best_beside(better, minimum) else panic("it fits where it drew back to")
    return (better, moved)
  }

  none
}

// Whether some anchor of a control is wholly on one side of some anchor of its rival.
fn lies_beyond(own: Plot, rival: Plot, side: Side) -> Bool {
  rival.anchors.any(other => own.anchors.any(anchor => is_beyond(anchor, other, side)))
}

fn is_beyond(rect: Rect, other: Rect, side: Side) -> Bool {
  outside(inset(other, side), side).contains(rect)
}

// Returns its best target that avoids an obstacle, or none if that doesn't gain it so much comfort.
fn Party.best_beside(self, obstacle: Rect, minimum: MinimumSize, gain: Size = 0) -> Rect? {
  fit.best_target(@plot, [obstacle] + @taken, fit.comfort(@target, minimum) + gain, minimum)
}

// Of the targets that are as good as its present one, returns one with a side farthest in.
fn Party.drawn_back(self, side: Side, minimum: MinimumSize) -> Rect {
  // In a crowd, most sides can't move by even a pixel.
  var farthest = @best_beside(outside(inset(@target, side) + 1, side), minimum) else return @target
  var too_far = inset(@plot.reach, side) + @plot.reach.length(side)
  while too_far - inset(farthest, side) > 1 {
    line = inset(farthest, side) + (too_far - inset(farthest, side)) / 2
    if @best_beside(outside(line, side), minimum) is some(best) {
      farthest = best
    } else {
      too_far = line
    }
  }

  farthest
}

// Where a side is, as a number that rises as the side moves in.
fn inset(rect: Rect, side: Side) -> Coordinate {
  match side {
    :left => rect.left
    :right => -rect.right
    :top => rect.top
    :bottom => -rect.bottom
  }
}

// All that's beyond a side with this inset.
fn outside(line: Coordinate, side: Side) -> Rect {
  match side {
    :left => Rect { ..geometry.everywhere, right: line }
    :right => Rect { ..geometry.everywhere, left: -line }
    :top => Rect { ..geometry.everywhere, bottom: line }
    :bottom => Rect { ..geometry.everywhere, top: -line }
  }
}
