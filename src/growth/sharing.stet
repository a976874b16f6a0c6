// Step 3: a control that would do better on its own half of every gap takes that, as its share.

part of growth

// A target can spread past the middle of a gap while the rival on the other side is held up
// elsewhere. If that leaves the rival worse off than it would be on its own half, it takes its half
// back. Whoever was there starts again, and takes its own half too.
//
// Returns whether any target changed.
fn Board.enforce_shares(edit self, growers: [Size], starts: [Rect], is_risky: Bool) -> Bool {
  proved require @grew_from(starts, is_risky)
  proved require every index in growers { is_grower(@plots, index, is_risky, @minimum) }

  claim identical(@plots, old @plots) and @minimum == old @minimum
  claim @grew_from(starts, is_risky) and (result or identical(self, old self))
  claim every index in growers { has_share(@targets[index], @plots, starts, index, @minimum) }

  // One that has had to start again keeps to its own side, so it won't have to a second time.
  spec var may_trespass = List.filled(@plots.size, true)
  var waiting = copy growers, has_changed = false
  loop {
    decreases waiting.size + may_trespass.count(may => may)
    invariant every other in waiting { is_grower(@plots, other, is_risky, @minimum) }
    invariant every other in growers {
      waiting.has(other) or has_share(@targets[other], @plots, starts, other, @minimum)
    }

    index = waiting.pop() else return has_changed
    share = @better_share(index, starts, is_risky) else continue
    spec work = waiting.size + may_trespass.count(may => may)
    neighbors = @neighbors[index]
    for at, neighbor in neighbors {
      invariant waiting.size + may_trespass.count(may => may) <= work
      invariant @grew_from(starts, is_risky) and @keeps_to_own_sides(may_trespass, starts)
      invariant every other in growers {
        other == index
          or waiting.has(other)
          or has_share(@targets[other], @plots, starts, other, @minimum)
      }

      invariant every done in neighbors[..at] { not @targets[done].overlaps(share) }

      if not @targets[neighbor].overlaps(share) { continue }

      // The lemma shows first that this is a trespassing rival, and then that it's out of the way.
      proof only_trespassers_overlap(self, starts, is_risky, index, neighbor, share)
      proof start_is_free(self, starts, is_risky, neighbor)
      @place(neighbor, starts[neighbor])
      proof only_trespassers_overlap(self, starts, is_risky, index, neighbor, share)
      spec may_trespass[neighbor] = false
      waiting.push(neighbor)
    }

    @place(index, share)
    has_changed = true
  }
}

// Returns the best target on a control's own half of every gap, if that beats the one that it has.
fn Board.better_share(self, index: Size, starts: [Rect], is_risky: Bool) -> Rect? {
  proved require @grew_from(starts, is_risky), is_grower(@plots, index, is_risky, @minimum)

  claim has_share(result else @targets[index], @plots, starts, index, @minimum)
  claim if result is some(share) {
    @plots[index].fits(share)
      and fit.is_well_sized(share, @plots[index], @minimum)
      and is_own_side(share, @plots, starts, index, @minimum)
  }

  least = @better_comfort(index) else return none
  fit.best_target(@plots[index], @ceded(index, starts), least, @minimum)
}

// Returns what a control has to leave to others, given where they all started.
fn Board.ceded(self, index: Size, starts: [Rect]) -> List<Rect> {
  require index < @plots.size, starts.size == @plots.size

  claim every rect: Rect {
    if not rect.is_empty() {
      is_own_side(rect, @plots, starts, index, @minimum) == every point: Point {
        if rect.has(point) { not region.has(result, point) }
      }
    }
  } by {
    region.overlap_has_point(rect, result)
    prove rect.has(rect.corner()) and rect.has(rect.far_corner())
  }

  var own_side = geometry.everywhere, ceded = List<Rect>()
  for at, neighbor in @neighbors[index] {
    invariant every rect: Rect {
      if not rect.is_empty() {
        (own_side.contains(rect) and every piece in ceded { not rect.overlaps(piece) })
          == every done in @neighbors[index][..at] {
            leaves_alone(rect, @plots, starts, index, done, @minimum)
          }
      }
    }

    if @is_growing_rival(index, neighbor) {
      own_side = own_side.intersection(gaps.assured_half(starts[index], starts[neighbor]))
    } else {
      ceded.push(starts[neighbor])
    }
  }

  ceded + region.without([geometry.everywhere], own_side)
}
