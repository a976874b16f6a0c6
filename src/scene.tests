const square = Rect(0, 0, 20, 20)
const shifted = Rect(10, 0, 20, 20)

test "a control is seen only inside its clip" {
  expect visible_part([Control { bounds: square, clip: shifted }], [], 0) == [Rect(10, 0, 10, 20)]
  expect visible_part([Control { bounds: square, clip: Rect(0, 20, 50, 50) }], [], 0).is_empty()
}

test "a higher layer is in front, wherever it is in the list" {
  controls = [Control { bounds: square, layer: 1 }, Control { bounds: shifted }]
  expect visible_part(controls, [], 0) == [square]
  expect visible_part(controls, [], 1) == [Rect(20, 0, 10, 20)]
}

test "on one layer, the later control is in front" {
  controls = [Control { bounds: square }, Control { bounds: shifted, is_risky: each(false, true) }]
  expect visible_part(controls, [], 0) == [Rect(0, 0, 10, 20)]
  expect visible_part(controls, [], 1) == [shifted]
}

test "the part of a control that's clipped away hides nothing" {
  controls = [Control { bounds: square }, Control { bounds: shifted, clip: Rect(20, 0, 50, 50) }]
  expect visible_part(controls, [], 0) == [square]
}

test "a cover hides only lower layers" {
  controls = [Control { bounds: square, layer: 1 }]
  expect visible_part(controls, [Cover { bounds: shifted, layer: 2 }], 0) == [Rect(0, 0, 10, 20)]
  expect visible_part(controls, [Cover { bounds: shifted, layer: each(0, 1) }], 0) == [square]
}
