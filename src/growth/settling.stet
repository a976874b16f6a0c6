// Step 2: a target that's still too small moves to the best free rectangle.

part of growth

// Inflating can wedge a target in a narrow slot, when there's more room beside it. So this moves
// targets to better places until none is left. One that moves may free some room for another.
fn Board.settle(edit self, growers: [Size]) {
  proved require all_have_anchors(growers, @plots)

  claim @keeps_the_rest(old self, growers)
  claim every index in growers { is_settled(@plots[index], @targets, index, @minimum) }
  claim identical(self, old self) or @shortfall() < (old self).shortfall()

  loop {
    decreases @shortfall()

    spec before = self
    var has_changed = false
    for at, index in growers {
      invariant if has_changed {
        @shortfall() < before.shortfall()
      } else {
        identical(self, before)
      }

      invariant has_changed
        or every done in growers[..at] { is_settled(@plots[done], @targets, done, @minimum) }

      if @improve(index) { has_changed = true }
    }

    if not has_changed { return }
  }
}

// Gives one control a more comfortable target, or returns false if there's no room for one.
fn Board.improve(edit self, index: Size) -> Bool {
  require index < @plots.size
  proved require has_anchors(@plots, index)

  claim if result { @shortfall() < (old self).shortfall() } else { identical(self, old self) }
  claim @keeps_the_rest(old self, [index])
  claim result or is_settled(@plots[index], @targets, index, @minimum)

  least = @better_comfort(index) else return false
  taken = @neighbors[index].map(neighbor => @targets[neighbor])
  @targets[index] = fit.best_target(@plots[index], taken, least, @minimum) else return false
  true
}
