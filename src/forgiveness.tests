import ./scene { layout_of }

const square = Rect(0, 0, 10, 10)
const plain = Control { bounds: square }
const near = Point { x: 14, y: 5 }

fn miss_of(control: Control, covers: [Cover] = [], to_safe: i128? = none) -> i128? {
  forgivable_miss(layout_of([control], covers, [[square]]), 0, [square], near, 5, to_safe)
}

test "a miss isn't forgiven outside the clip" {
  expect miss_of(Control { ..plain, clip: Rect(0, 0, 15, 10) }) == 25
  expect miss_of(Control { ..plain, clip: Rect(0, 0, 14, 10) }) is none
}

test "a miss isn't forgiven under a higher cover, or beyond it" {
  bounds = Rect(each(10, 14), 0, 1, 10)
  expect miss_of(plain, [Cover { bounds, layer: 0 }]) == 25
  expect miss_of(plain, [Cover { bounds, layer: 1 }]) is none
}

test "a risky control has to be nearer than every safe one" {
  risky = Control { ..plain, is_risky: true }
  expect miss_of(risky) == 25 and miss_of(risky, to_safe: 26) == 25
  expect miss_of(risky, to_safe: 25) is none
  expect miss_of(plain, to_safe: 25) == 25
}

test "the distance to the safe controls leaves out the risky ones" {
  risky = Control { bounds: Rect(16, 0, 10, 10), is_risky: true }
  expect distance_to_safe(layout_of([risky], [], [[risky.bounds]]), near) is none
  expect distance_to_safe(layout_of([risky, plain], [], [[risky.bounds], [square]]), near) == 25
}
