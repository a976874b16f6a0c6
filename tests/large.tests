import random
import touchtargets { Control, Cover, HitMap, Rect, TooSmall }
import ./helpers { all_backing }
import /test/support/shapes { transposed }

fn grid(side: Int) -> List<Control> {
  List.filled_by(side * side, at => Control {
    bounds: Rect(at % side * 24, at / side * 24, 16, 16),
  })
}

test "in a large grid, each inner control gets its own cell, and only the corners have room" {
  map = HitMap(grid(40), 44)
  expect map.too_small().size == 40 * 40 - 4
  for row in 1..39 {
    for column in 1..39 {
      expect map.areas[row * 40 + column].target == Rect(column * 24 - 4, row * 24 - 4, 24, 24)
    }
  }
}

test "a backdrop keeps every pixel between the many controls on it" {
  screen = Rect(0, 0, 720, 720)
  map = HitMap([Control { bounds: screen, clip: screen }] + grid(30), 44)
  pixel_count = map.areas[0].pieces.sum(piece => piece.width() * piece.height())
  expect pixel_count == 720 * 720 - 30 * 30 * 16 * 16
}

test "a risky control moves clear of a safe one at the largest minimum" {
  safe = Control { bounds: Rect(-100_000, -100_000, 100_000, 100_000) }
  map = HitMap([safe, Control { bounds: Rect(2, 2, 20, 20), is_risky: true }], 65_535)
  expect map.areas[1].target == Rect(1, 1, 65_535, 65_535)
}

// Every width from 1 up is worth a try here, and can be placed anywhere along the diagonal.
test "a risky control between two safe ones finds its best target at the largest minimum" {
  set_time_limit(120s)
  dots = [Rect(-16_383, -16_383, 1, 1), Rect(16_383, 16_383, 1, 1)]
  delete = Control { bounds: Rect(0, 0, 1, 1), is_risky: true }
  map = HitMap([delete] + dots.map(bounds => Control { bounds, clip: bounds }), 65_535)
  expect map.areas[0].target == Rect(-8191, -8191, 16_383, 16_383)
}

test "a backing keeps every pixel between the targets of the many pins on it" {
  screen = Rect(-12, -12, 740, 740)
  map = HitMap([all_backing(screen)] + grid(30), 22)
  expect map.too_small() == [TooSmall { control: 0, width: 740, height: 13 }]
  pixel_count = map.areas[0].pieces.sum(piece => piece.width() * piece.height())
  expect pixel_count == 740 * 740 - 30 * 30 * 22 * 22
}

// Bars of unequal lengths, which stand, hang or float, and may be in order of length.
fn random_bars(edit rng: random.Rng, count: Int, chart: Rect) -> List<Rect> {
  var lengths = List.filled_by(count, _ => 1 + rng.below(chart.height() - 1))
  slope = rng.below(3) - 1
  lengths.sort_by(length => slope * length)
  footing = rng.below(3)
  List.filled_by(count, at => {
    spare = chart.height() - lengths[at]
    Rect(4 * at, [0, spare, rng.below(spare)][footing], 3, lengths[at])
  })
}

// Every neighbor reads through the pieces, so their number decides both time and memory.
test "whatever lies on a chart, it's cut into only a few pieces for each" (seed: u32) {
  var rng = random.new(seed)
  chart = Rect(0, 0, 400, 400)
  var bars = random_bars(edit rng, 100, chart)
  if rng.below(2) == 0 { bars = bars.map(transposed) }
  if rng.below(2) == 0 { bars.reverse() }
  under = each(Control { bounds: chart }, all_backing(chart))
  map = if each(false, true) {
    HitMap([under], 8, bars.map(bounds => Cover { bounds, layer: 1 }))
  } else {
    HitMap([under] + bars.map(bounds => Control { bounds }), 8)
  }

  // The bars are halved seven times, and each time may add two pieces for each.
  expect max(map.layout.seen[0].size, map.areas[0].pieces.size) < 14 * bars.size
}
