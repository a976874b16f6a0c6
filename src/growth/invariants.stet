// The words in which the steps say what they leave alone, and why they end. Only claims use them.

part of growth

spec fn has_every_neighbor(listed: [Size], plots: [Plot], index: Int) -> Bool {
  0 <= index < plots.size
    and (every at in listed {
      at < plots.size and at != index and plots[at].reach.overlaps(plots[index].reach)
    })
    and every at, other in plots {
      if at != index and other.reach.overlaps(plots[index].reach) { listed.has(at) }
    }
}

spec fn has_anchors(plots: [Plot], index: Int) -> Bool {
  0 <= index < plots.size and not plots[index].anchors.is_empty()
}

spec fn all_have_anchors(growers: [Size], plots: [Plot]) -> Bool {
  every index in growers { has_anchors(plots, index) }
}

// Whether a control is one of the safe ones or the risky ones, and can grow.
spec fn is_grower(plots: [Plot], index: Int, is_risky: Bool, minimum: MinimumSize) -> Bool {
  has_anchors(plots, index) and plots[index].is_risky == is_risky and plots[index].can_grow(minimum)
}

// A control, and its rivals that can grow.
spec fn with_growing_rivals(plots: [Plot], index: Size, minimum: MinimumSize) -> [Int] {
  require index < plots.size

  range_list(0, plots.size).filter(at => at == index or is_growing_rival(plots, index, at, minimum))
}

// Whether these all have anchors, and include each one's growing rivals.
spec fn is_group(growers: [Size], plots: [Plot], minimum: MinimumSize) -> Bool {
  all_have_anchors(growers, plots) and every index in growers {
    every other in 0..plots.size {
      if is_growing_rival(plots, index, other, minimum) { growers.has(other) }
    }
  }
}

// Each safe control, or else each risky one, started from an anchor, and the rest haven't moved.
spec fn Board.grew_from(self, starts: [Rect], is_risky: Bool) -> Bool {
  starts.size == @plots.size and every index, own in @plots {
    if is_grower(@plots, index, is_risky, @minimum) {
      own.anchors.has(starts[index]) and fit.is_well_sized(starts[index], own, @minimum)
    } else {
      @targets[index] == starts[index]
        and (@can_grow[index] or own.anchors.is_empty() or own.anchors.has(starts[index]))
    }
  }
}

// Only the growers' targets have changed, and none for the worse.
spec fn Board.keeps_the_rest(self, before: Board, growers: [Int]) -> Bool {
  identical(@plots, before.plots)
    and @minimum == before.minimum
    and every index, target in @targets {
      (growers.has(index) or target == before.targets[index])
        and rules.comfort(before.targets[index], @minimum) <= rules.comfort(target, @minimum)
    }
}

// How much comfort the targets lack in all.
spec fn Board.shortfall(self) -> Int {
  claim result >= 0

  @targets.sum(target => @minimum * @minimum - fit.comfort(target, @minimum))
}

spec fn Board.off_center(self) -> Int {
  claim result >= 0

  range_list(0, @plots.size)
    .count(at => @targets[at] != fit.centered(@plots[at].face, geometry.everywhere, @minimum))
}

// Whether a move gained some comfort, or lost none and centered a target.
spec fn Board.is_ahead_of(self, before: Board) -> Bool {
  (@shortfall(), @off_center()) < (before.shortfall(), before.off_center())
}
