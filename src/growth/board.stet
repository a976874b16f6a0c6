// The targets while they grow, and what every step has to keep true of them.

part of growth

// Each list has an item for each control.
type Board {
  minimum: MinimumSize,
  plots: [Plot],
  can_grow: List<Bool>,         // Each plot's answer, which is slow to work out.
  neighbors: List<List<Size>>,  // The other controls that can reach some of the same pixels.
  targets: List<Rect>,
} where can_grow.size == plots.size and neighbors.size == plots.size and targets.size == plots.size
  claim are_anchors_reserved(@plots)
  claim every index, own in @plots { @can_grow[index] == own.can_grow(@minimum) }
  claim is_division(@plots, @targets)
  claim every index, own in @plots { fit.is_well_sized(@targets[index], own, @minimum) }
  claim every index, listed in @neighbors { has_every_neighbor(listed, @plots, index) }

// Each control starts from its most comfortable anchor.
pub fn first_targets(plots: [Plot], minimum: MinimumSize) -> List<Rect> {
  claim are_first_targets(plots, result, minimum)

  plots.map(own => fit.best_anchor(own, minimum) else geometry.nowhere)
}

fn neighbors_of(plots: [Plot], index: Size) -> List<Size> {
  require index < plots.size

  claim has_every_neighbor(result, plots, index)

  reach = plots[index].reach
  var neighbors = List<Size>()
  if reach.is_empty() { return neighbors }

  for at, other in plots {
    if other.reach.overlaps(reach) and at != index { neighbors.push(at) }
  }

  neighbors
}

// Returns the safe or the risky controls that can grow, in reading order.
fn Board.growers(self, is_risky: Bool) -> List<Size> {
  claim every index in result { is_grower(@plots, index, is_risky, @minimum) }
  claim every index in 0..@plots.size {
    if is_grower(@plots, index, is_risky, @minimum) { result.has(index) }
  }

  var growers = List<Size>()
  for index, own in @plots {
    if own.is_risky == is_risky and @can_grow[index] { growers.push(index) }
  }

  growers.sort_by(index => fit.reading_order(@targets[index]))
  growers
}

// Whether `index` has to share a gap with `other`. A control's rivals are the others of its kind,
// safe or risky, but one that never grows has no use for its half. So this isn't symmetric.
fn Board.is_growing_rival(self, index: Size, other: Size) -> Bool {
  require index < @plots.size, other < @plots.size

  claim result == is_growing_rival(@plots, index, other, @minimum)

  @plots[other].is_risky == @plots[index].is_risky and @can_grow[other]
}

// The least comfort that would beat a control's target, or none if that's already full size.
fn Board.better_comfort(self, index: Size) -> Int? {
  require index < @plots.size

  spec now = rules.comfort(@targets[index], @minimum)

  claim if result is some(least) {
    least == now + 1
  } else {
    every rect: Rect { rules.comfort(rect, @minimum) <= now }
  }

  comfort = fit.comfort(@targets[index], @minimum)
  if comfort == @minimum * @minimum { none } else { comfort + 1 }
}

// Gives a control a target that no other is in the way of.
fn Board.place(edit self, index: Size, target: Rect) {
  require index < @plots.size
  proved require @plots[index].fits(target), fit.is_well_sized(target, @plots[index], @minimum)
  proved require every neighbor in @neighbors[index] { not @targets[neighbor].overlaps(target) }

  claim identical(@plots, old @plots) and @minimum == old @minimum and @neighbors == old @neighbors
  claim every at, now in @targets {
    now == if at == index { target } else { (old @targets)[at] }
  }

  @targets[index] = target
}

// Whether another control's target overlaps a rectangle in this one's reach.
fn Board.is_taken(self, index: Size, rect: Rect) -> Bool {
  require index < @plots.size

  @neighbors[index].any(neighbor => @targets[neighbor].overlaps(rect))
}
