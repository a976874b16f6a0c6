// The last moves of growth, which leave no control worse off. A target goes back to center, or a
// rival gives back space that's past the middle of a gap.

part of growth

// Whether a control in full view has its centered target, unless there's no room for that.
pub spec fn is_centered(own: Plot, targets: [Rect], index: Int, minimum: MinimumSize) -> Bool {
  opaque

  centered = fit.centered(own.face, geometry.everywhere, minimum)
  0 <= index < targets.size
    and if own.is_in_full_view() and own.fits(centered) and is_vacant(centered, targets, index) {
      targets[index] == centered
    }
}

// Whether a control could have a rectangle, if one other moved away.
pub spec fn is_available(rect: Rect, own: Plot, targets: [Rect], index: Int, moving: Int) -> Bool {
  opaque

  own.fits(rect)
    and every at, other in targets { at == index or at == moving or not rect.overlaps(other) }
}

// Whether a rival has nothing past the middle that a control could use, and that it could spare.
pub spec fn withholds_nothing(
  plots: [Plot],
  targets: [Rect],
  index: Int,
  rival: Int,
  minimum: Int,
) -> Bool {
  opaque

  if not (0 <= index < plots.size and 0 <= rival < plots.size and targets.size == plots.size) {
    return false
  }

  kept = gaps.kept_half(targets[rival], plots[rival].face, plots[index].face, targets[index])
  every better: Rect {
    every moved: Rect {
      if is_available(better, plots[index], targets, index, rival)
          and is_available(moved, plots[rival], targets, rival, index)
          and not better.overlaps(moved)
          and better.overlaps(targets[rival])
          and not better.overlaps(kept)
          and rules.comfort(moved, minimum) >= rules.comfort(targets[rival], minimum) {
        rules.comfort(better, minimum) <= rules.comfort(targets[index], minimum)
      }
    }
  }
}

pub spec fn is_owed_nothing(plots: [Plot], targets: [Rect], index: Int, minimum: Int) -> Bool {
  0 <= index < plots.size and every rival, other in plots {
    if rival != index and other.is_risky == plots[index].is_risky and other.can_grow {
      withholds_nothing(plots, targets, index, rival, minimum)
    }
  }
}

// Whether no move is left for a control to make.
pub spec fn is_at_rest(plots: [Plot], targets: [Rect], index: Int, minimum: MinimumSize) -> Bool {
  opaque

  is_owed_nothing(plots, targets, index, minimum)
    and is_settled(plots[index], targets, index, minimum)
    and is_centered(plots[index], targets, index, minimum)
}

// Centers targets and has rivals give space back, until no move is left. Each may lead to others.
fn Board.come_to_rest(edit self, growers: [Size]) {
  proved require is_group(growers, @plots)
  proved require every index in growers { is_settled(@plots[index], @targets, index, @minimum) }

  claim @keeps_the_rest(old self, growers)
  claim every index in growers { is_at_rest(@plots, @targets, index, @minimum) }

  loop {
    decreases (@shortfall(), @off_center())

    if not @adjust(growers) { return }
    @settle(growers)
  }
}

spec fn Board.off_center(self) -> Int {
  claim result >= 0

  range_list(0, @plots.size)
    .count(at => @targets[at] != fit.centered(@plots[at].face, geometry.everywhere, @minimum))
}

// Whether a move gained some comfort, or lost none and centered a target.
spec fn Board.is_ahead_of(self, before: Board) -> Bool {
  (@shortfall(), @off_center()) < (before.shortfall(), before.off_center())
}

// Only one control's target and its growing rivals' have changed, and none for the worse.
spec fn Board.keeps_all_but_rivals(self, before: Board, index: Size) -> Bool {
  index < @plots.size
    and identical(@plots, before.plots)
    and @minimum == before.minimum
    and every at, target in @targets {
      (at == index or is_growing_rival(@plots, index, at) or target == before.targets[at])
        and rules.comfort(before.targets[at], @minimum) <= rules.comfort(target, @minimum)
    }
}

// Whether these all show, and include each one's growing rivals.
spec fn is_group(growers: [Size], plots: [Plot]) -> Bool {
  all_show(growers, plots) and every index in growers {
    every at, other in plots {
      if other.is_risky == plots[index].is_risky and other.can_grow { growers.has(at) }
    }
  }
}

// Makes one round of the moves that leave no control worse off, and returns whether there were any.
fn Board.adjust(edit self, growers: [Size]) -> Bool {
  proved require is_group(growers, @plots)

  claim @keeps_the_rest(old self, growers)
  claim if result { @is_ahead_of(old self) } else { identical(self, old self) }
  claim result or every index in growers {
    is_centered(@plots[index], @targets, index, @minimum)
      and is_owed_nothing(@plots, @targets, index, @minimum)
  }

  var has_changed = false
  for at, index in growers {
    // Every move makes progress, which is why the rounds come to an end.
    invariant if has_changed { @is_ahead_of(old self) } else { identical(self, old self) }
    invariant has_changed or every done in growers[..at] {
      is_centered(@plots[done], @targets, done, @minimum)
        and is_owed_nothing(@plots, @targets, done, @minimum)
    }

    if @center(index) or @reclaim(index) { has_changed = true }
  }

  has_changed
}

// What pushed a target off center may have moved away since. This gives a control in full view its
// centered target, or returns false if it has that already or there's no room.
fn Board.center(edit self, index: Size) -> Bool {
  require index < @plots.size

  claim @keeps_the_rest(old self, [index])
  claim if result { @is_ahead_of(old self) } else { identical(self, old self) }
  claim result or is_centered(@plots[index], @targets, index, @minimum)

  own = @plots[index]
  centered = fit.centered(own.face, geometry.everywhere, @minimum)
  if centered == @targets[index] or not own.is_in_full_view() { return false }
  proof free_is_allowed(self, index, centered)
  if @is_taken(index, centered) or not own.allows(centered) { return false }
  proof rules.comfort_rises(@targets[index], centered, @minimum)
  @targets[index] = centered
  true
}

// Gives a small control a better target, with space from a rival that's past the middle of their
// gap and can do as well elsewhere. Returns false if there's no such rival.
fn Board.reclaim(edit self, index: Size) -> Bool {
  require index < @plots.size
  proved require shows(@plots, index)

  claim @keeps_all_but_rivals(old self, index)
  claim if result { @shortfall() < (old self).shortfall() } else { identical(self, old self) }
  claim result or is_owed_nothing(@plots, @targets, index, @minimum)

  trespassers = @trespassers(index)
  for at, rival in trespassers {
    invariant identical(self, old self)
    invariant every done in trespassers[..at] {
      withholds_nothing(@plots, @targets, index, done, @minimum)
    }

    if @reclaim_from(index, rival) { return true }
  }

  false
}

// Returns the rivals that may hold space that a control could use, in reading order. There are
// seldom any, so this saves a search for each.
fn Board.trespassers(self, index: Size) -> List<Size> {
  require index < @plots.size
  proved require shows(@plots, index)

  claim every rival in result {
    rival < @plots.size and rival != index and is_growing_rival(@plots, index, rival)
  }

  claim every rival in 0..@plots.size {
    if rival != index and is_growing_rival(@plots, index, rival) and not result.has(rival) {
      withholds_nothing(@plots, @targets, index, rival, @minimum)
    }
  }

  rooms = @better_rooms(index)
  var found = List<Size>()
  for at, neighbor in @neighbors[index] {
    invariant every done in @neighbors[index][..at] {
      if is_growing_rival(@plots, index, done) and not found.has(done) {
        withholds_nothing(@plots, @targets, index, done, @minimum)
      }
    }

    if rooms.any(room => room.overlaps(@targets[neighbor]))
        and is_growing_rival(@plots, index, neighbor) {
      found.push(neighbor)
    }
  }

  found.sort_by(rival => fit.reading_order(@targets[rival]))
  prove every other in 0..@plots.size {
    other == index
      or @neighbors[index].has(other)
      or withholds_nothing(@plots, @targets, index, other, @minimum)
  } by {
    only_neighbors_overlap(self, index)
  }

  found
}

// Returns the rooms where a control would do better, if all of its rivals gave its halves back.
fn Board.better_rooms(self, index: Size) -> List<Rect> {
  require index < @plots.size
  proved require shows(@plots, index)

  claim every rival in 0..@plots.size {
    every better: Rect {
      if is_available(better, @plots[index], @targets, index, rival)
          and not better.overlaps(@kept(rival, index))
          and rules.comfort(better, @minimum) > rules.comfort(@targets[index], @minimum) {
        region.holds(result, better)
      }
    }
  }

  comfort = fit.comfort(@targets[index], @minimum)
  if comfort == @minimum * @minimum { return [] }

  own = @plots[index]
  kept = @neighbors[index].map(neighbor => @kept(neighbor, index))
  prove every rival in 0..@plots.size {
    every better: Rect {
      if is_available(better, own, @targets, index, rival)
          and not better.overlaps(@kept(rival, index)) {
        any anchor in own.anchors { fit.is_free(better, anchor, own, kept) }
      }
    }
  } by {
    prove every at, piece in kept { not better.overlaps(piece) } by {
      prove @targets[@neighbors[index][at]].contains(piece) or piece.is_empty()
    }

    region.overlap_has_point(better, kept)
  }

  fit.all_free_rooms(own, kept, comfort + 1, @minimum)
}

fn Board.reclaim_from(edit self, index: Size, rival: Size) -> Bool {
  require index < @plots.size, rival < @plots.size
  proved require shows(@plots, index),
    shows(@plots, rival),
    rival != index,
    is_growing_rival(@plots, index, rival)

  claim @keeps_the_rest(old self, [index, rival])
  claim if result { @shortfall() < (old self).shortfall() } else { identical(self, old self) }
  claim result or withholds_nothing(@plots, @targets, index, rival, @minimum)

  var own = @party(index, rival)
  own.taken.push(@kept(rival, index))
  (better, moved) = giving.make_room(own, @party(rival, index), @minimum) else return false
  prove is_available(better, @plots[index], @targets, index, rival)
  prove is_available(moved, @plots[rival], @targets, rival, index)
  @targets[index] = better
  @targets[rival] = moved
  true
}

// The part of a control's target that another can't ask for.
fn Board.kept(self, index: Size, other: Size) -> Rect {
  require index < @plots.size, other < @plots.size

  if not is_growing_rival(@plots, other, index) { return @targets[index] }

  gaps.kept_half(@targets[index], @plots[index].face, @plots[other].face, @targets[other])
}

fn Board.party(self, index: Size, moving: Size) -> Party {
  require index < @plots.size
  proved require shows(@plots, index)

  claim identical(result.plot, @plots[index]) and result.target == @targets[index]
  claim every rect: Rect {
    result.could_have(rect) == is_available(rect, @plots[index], @targets, index, moving)
  } by {
    only_neighbors_overlap(self, index)
  }

  claim result.could_have(result.target) by {
    prove every other in result.taken { not result.target.overlaps(other) } by {
      geometry.overlap_shares_pixel(result.target, other)
    }
  }

  taken =
    @neighbors[index].filter(neighbor => neighbor != moving).map(neighbor => @targets[neighbor])
  Party { plot: @plots[index], target: @targets[index], taken }
}
