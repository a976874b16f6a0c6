// Finds how a control can give back space that's past the middle of a gap, at no cost to itself.

import ./fit
import ./geometry { Coordinate, Rect, Side }
import ./plot { MinimumSize, Plot }
import ./region
import ./rules

// One of two rivals, while every other control stands still.
pub data Party {
  plot: read Plot,
  target: Rect,
  taken: List<Rect>,  // What it has to stay out of, wherever the other one moves.
}

// Whether it could have a rectangle as its target, if the other one were out of the way.
pub spec fn Party.could_have(self, rect: Rect) -> Bool {
  not @plot.anchors.is_empty()
    and @plot.fits(rect)
    and every other in @taken { not rect.overlaps(other) }
}

// The same, and it would gain at least so much comfort.
pub spec fn Party.would_gain(self, rect: Rect, gain: Int, minimum: Int) -> Bool {
  opaque

  @could_have(rect) and rules.comfort(rect, minimum) >= rules.comfort(@target, minimum) + gain
}

pub spec fn Party.may_move_to(self, rect: Rect, gain: Int, minimum: Int) -> Bool {
  @would_gain(rect, gain, minimum)
    and any anchor in @plot.anchors { rules.is_grown_from(rect, anchor, minimum) }
}

// Returns a better target for a control, and one for its rival that's no worse, if both can fit.
//
// Two rectangles that don't overlap have a line between them. So it's enough to try the rival as
// far back as it can go in each of the four directions.
pub fn make_room(own: Party, rival: Party, minimum: MinimumSize) -> (Rect, Rect)? {
  proved require own.plot.has_room_for_anchors(), rival.plot.has_room_for_anchors()
  proved require rival.could_have(rival.target)

  claim if result is some((better, moved)) {
    own.may_move_to(better, 1, minimum)
      and rival.may_move_to(moved, 0, minimum)
      and not better.overlaps(moved)
  }

  claim every better: Rect {
    every moved: Rect {
      if result is none
          and own.would_gain(better, 1, minimum)
          and rival.would_gain(moved, 0, minimum) {
        better.overlaps(moved)
      }
    }
  }

  for at, side in Side.all {
    invariant every done in Side.all[..at] {
      every better: Rect {
        every moved: Rect {
          if own.would_gain(better, 1, minimum) and rival.would_gain(moved, 0, minimum) {
            not is_beyond(better, moved, done)
          }
        }
      }
    }

    if not lies_beyond(own.plot, rival.plot, side) { continue }
    better = own.best_beside(rival.drawn_back(side, minimum), minimum, gain: 1) else continue
    moved = rival.best_beside(better, minimum) else panic("it fits where it drew back to")
    return (better, moved)
  }

  none
}

// Whether some anchor of a control is wholly on one side of some anchor of its rival.
fn lies_beyond(own: Plot, rival: Plot, side: Side) -> Bool {
  rival.anchors.any(other => own.anchors.any(anchor => is_beyond(anchor, other, side)))
}

fn is_beyond(rect: Rect, other: Rect, side: Side) -> Bool {
  outside(inset(other, side), side).contains(rect)
}

// Returns its best target that avoids an obstacle, or none if that doesn't gain it so much comfort.
fn Party.best_beside(self, obstacle: Rect, minimum: MinimumSize, gain: Size = 0) -> Rect? {
  proved require @plot.has_room_for_anchors()

  claim if result is some(best) {
    @may_move_to(best, gain, minimum) and not best.overlaps(obstacle)
  } by {
    region.overlap_has_point(result else never, [obstacle] + @taken)
  }

  claim every rect: Rect {
    if @would_gain(rect, gain, minimum) and not rect.overlaps(obstacle) { result is not none }
  }

  fit.best_target(@plot, [obstacle] + @taken, fit.comfort(@target, minimum) + gain, minimum)
}

// Of the targets that are as good as its present one, returns one with a side farthest in.
fn Party.drawn_back(self, side: Side, minimum: MinimumSize) -> Rect {
  proved require @plot.has_room_for_anchors(), @could_have(@target)

  claim @would_gain(result, 0, minimum)
  claim every rect: Rect {
    if @would_gain(rect, 0, minimum) { inset(rect, side) <= inset(result, side) }
  }

  // In a crowd, most sides can't move by even a pixel.
  var farthest = @best_beside(outside(inset(@target, side) + 1, side), minimum) else return @target
  var too_far = inset(@plot.reach, side) + @plot.reach.length(side)
  while too_far - inset(farthest, side) > 1 {
    decreases too_far - inset(farthest, side)
    invariant @would_gain(farthest, 0, minimum) and every rect: Rect {
      if @would_gain(rect, 0, minimum) { inset(rect, side) < too_far }
    }

    line = inset(farthest, side) + (too_far - inset(farthest, side)) / 2
    if @best_beside(outside(line, side), minimum) is some(best) {
      farthest = best
    } else {
      too_far = line
    }
  }

  farthest
}

// Where a side is, as a number that rises as the side moves in.
fn inset(rect: Rect, side: Side) -> Coordinate {
  match side {
    :left => rect.left
    :right => -rect.right
    :top => rect.top
    :bottom => -rect.bottom
  }
}

// All that's beyond a side with this inset.
fn outside(line: Coordinate, side: Side) -> Rect {
  match side {
    :left => Rect { ..geometry.everywhere, right: line }
    :right => Rect { ..geometry.everywhere, left: -line }
    :top => Rect { ..geometry.everywhere, bottom: line }
    :bottom => Rect { ..geometry.everywhere, top: -line }
  }
}
