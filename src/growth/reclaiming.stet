// Step 4: a rival gives back space that's past the middle of a gap, if that costs it nothing.

part of growth

// Gives a small control a better target, with space from a rival that's past the middle of their
// gap and can do as well elsewhere. Returns false if there's no such rival.
fn Board.reclaim(edit self, index: Size) -> Bool {
  require index < @plots.size
  proved require has_anchors(@plots, index)

  claim @keeps_the_rest(old self, with_growing_rivals(@plots, index, @minimum))
  claim if result { @shortfall() < (old self).shortfall() } else { identical(self, old self) }
  claim result or is_owed_nothing(@plots, @targets, index, @minimum)

  trespassers = @trespassers(index)
  for at, rival in trespassers {
    invariant every done in trespassers[..at] {
      withholds_nothing(@plots, @targets, index, done, @minimum)
    }

    if @reclaim_from(index, rival) { return true }
  }

  false
}

// Returns the rivals that may hold space that a control could use, in reading order. There are
// seldom any, so this saves a search for each.
fn Board.trespassers(self, index: Size) -> List<Size> {
  require index < @plots.size
  proved require has_anchors(@plots, index)

  claim every rival in result {
    rival < @plots.size and rival != index and @is_growing_rival(index, rival)
  }

  claim every rival in 0..@plots.size {
    if rival != index and @is_growing_rival(index, rival) and not result.has(rival) {
      withholds_nothing(@plots, @targets, index, rival, @minimum)
    }
  }

  rooms = @better_rooms(index)
  var found = List<Size>()
  for at, neighbor in @neighbors[index] {
    invariant every done in @neighbors[index][..at] {
      if @is_growing_rival(index, done) and not found.has(done) {
        withholds_nothing(@plots, @targets, index, done, @minimum)
      }
    }

    if rooms.any(room => room.overlaps(@targets[neighbor])) and @is_growing_rival(index, neighbor) {
      found.push(neighbor)
    }
  }

  found.sort_by(rival => fit.reading_order(@targets[rival]))
  prove every other in 0..@plots.size {
    other == index
      or @neighbors[index].has(other)
      or withholds_nothing(@plots, @targets, index, other, @minimum)
  } by {
    only_neighbors_overlap(self, index)
  }

  found
}

// Returns the rooms where a control would do better, if all of its rivals gave its halves back.
fn Board.better_rooms(self, index: Size) -> List<Rect> {
  require index < @plots.size
  proved require has_anchors(@plots, index)

  claim every rival in 0..@plots.size {
    every better: Rect {
      if is_available(better, @plots[index], @targets, index, rival)
          and not better.overlaps(@kept(rival, index))
          and rules.comfort(better, @minimum) > rules.comfort(@targets[index], @minimum) {
        region.holds(result, better)
      }
    }
  }

  least = @better_comfort(index) else return []
  own = @plots[index]
  kept = @neighbors[index].map(neighbor => @kept(neighbor, index))
  prove every rival in 0..@plots.size {
    every better: Rect {
      if is_available(better, own, @targets, index, rival)
          and not better.overlaps(@kept(rival, index)) {
        any anchor in own.anchors { fit.is_free(better, anchor, own, kept) }
      }
    }
  } by {
    prove every at, piece in kept { not better.overlaps(piece) } by {
      prove @targets[@neighbors[index][at]].contains(piece) or piece.is_empty()
    }

    region.overlap_has_point(better, kept)
  }

  fit.all_free_rooms(own, kept, least, @minimum)
}

fn Board.reclaim_from(edit self, index: Size, rival: Size) -> Bool {
  require index < @plots.size, rival < @plots.size
  proved require has_anchors(@plots, index),
    has_anchors(@plots, rival),
    rival != index,
    @is_growing_rival(index, rival)

  claim @keeps_the_rest(old self, [index, rival])
  claim if result { @shortfall() < (old self).shortfall() } else { identical(self, old self) }
  claim result or withholds_nothing(@plots, @targets, index, rival, @minimum)

  var own = @party(index, rival)
  own.taken.push(@kept(rival, index))
  (better, moved) = giving.make_room(own, @party(rival, index), @minimum) else return false
  prove is_available(better, @plots[index], @targets, index, rival)
  prove is_available(moved, @plots[rival], @targets, rival, index)
  @targets[index] = better
  @targets[rival] = moved
  true
}

// The part of a control's target that another can't ask for.
fn Board.kept(self, index: Size, other: Size) -> Rect {
  require index < @plots.size, other < @plots.size

  claim every point: Point {
    if result.has(point) { @targets[index].has(point) }
  }

  if not @is_growing_rival(other, index) { return @targets[index] }

  gaps.kept_half(@targets[index], @plots[index].face, @plots[other].face, @targets[other])
}

fn Board.party(self, index: Size, moving: Size) -> Party {
  require index < @plots.size
  proved require has_anchors(@plots, index)

  claim identical(result.plot, @plots[index]) and result.target == @targets[index]
  claim every rect: Rect {
    result.could_have(rect) == is_available(rect, @plots[index], @targets, index, moving)
  } by {
    only_neighbors_overlap(self, index)
  }

  claim result.could_have(result.target) by {
    prove every other in result.taken { not result.target.overlaps(other) } by {
      geometry.overlap_shares_pixel(result.target, other)
    }
  }

  taken =
    @neighbors[index].filter(neighbor => neighbor != moving).map(neighbor => @targets[neighbor])
  Party { plot: @plots[index], target: @targets[index], taken }
}
