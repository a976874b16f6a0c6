const first = Rect(0, 0, 20, 20)

test "neither rival is assured of a gap's odd pixel, but the one on the right may keep it" {
  second = Rect(29, 0, 20, 20)
  expect assured_half(first, second).right == 24 and assured_half(second, first).left == 25
  expect kept_half(Rect(0, 0, 29, 20), first, second, second).right == 24
  expect kept_half(Rect(20, 0, 29, 20), second, first, first).left == 24
}

test "off a corner, the smaller gap counts only for a kept half, and only if targets meet in it" {
  second = Rect(28, 40, 20, 20)
  target = Rect(0, 0, 28, 30)
  expect assured_half(first, second).contains(target)
  expect kept_half(target, first, second, rival_target: Rect(10, 30, 44, 44)) == target
  expect kept_half(target, first, second, rival_target: Rect(28, 20, 44, 44)).right == 24
}
