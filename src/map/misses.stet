// Searches for the control that gets a tap which missed every area.

part of touchtargets

fn HitMap.forgive(self, tap: Point, tolerance: Tolerance) -> Size? {
  require distance.is_measurable(tap)

  claim @is_winner(result, tap, tolerance, @areas.size)

  to_safe = forgiveness.distance_to_safe(@layout, tap)
  var winner: Size? = none, least = i128(0)
  for index, area in @areas {
    // The winner is the best so far, and least is its squared distance.
    invariant @is_winner(winner, tap, tolerance, index)
    invariant every pixel: Point {
      if winner is some(leader) and @may_forgive(leader, tap, tolerance, pixel) {
        least == rules.squared_distance(tap, pixel)
      }
    }

    miss = forgiveness.forgivable_miss(@layout, index, area.pieces, tap, tolerance, to_safe)
      else continue
    if winner is some(leader)
        and (least < miss
          or (least == miss and scene.is_in_front(@layout.controls, leader, index))) {
      continue
    }

    winner = index
    least = miss
  }

  winner
}

// Whether a miss goes to the nearest of the first few controls that may have it, and to the one in
// front if there's a tie.
spec fn HitMap.is_winner(self, winner: Size?, tap: Point, tolerance: Int, count: Int) -> Bool {
  index = winner else return every other in 0..count {
    every pixel: Point { not @may_forgive(other, tap, tolerance, pixel) }
  }

  index < count and any own: Point {
    @may_forgive(index, tap, tolerance, own) and every other in 0..count {
      every pixel: Point {
        if other != index and @may_forgive(other, tap, tolerance, pixel) {
          lead = rules.squared_distance(tap, pixel) - rules.squared_distance(tap, own)
          lead > 0 or (lead == 0 and rules.is_in_front(@layout.controls, index, other))
        }
      }
    }
  }
}

spec fn HitMap.may_forgive(self, index: Int, tap: Point, tolerance: Int, pixel: Point) -> Bool {
  0 <= index < @areas.size
    and rules.may_forgive(
      @layout.controls,
      @layout.covers,
      index,
      @areas[index].pieces,
      tap,
      tolerance,
      pixel,
    )
}
