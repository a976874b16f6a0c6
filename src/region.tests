test "a hole in the middle leaves a frame" {
  expect without([Rect(0, 0, 9, 9)], Rect(3, 3, 3, 3))
    == [Rect(0, 0, 9, 3), Rect(0, 3, 3, 3), Rect(6, 3, 3, 3), Rect(0, 6, 9, 3)]
}

test "each pixel outside the hole is left in exactly one piece" {
  whole = Rect(1, 1, 3, 3)
  hole = Rect(each(0..5), each(0..5), each(0..5), each(0..5))
  pieces = without([whole], hole)
  expect not pieces.any(piece => piece.is_empty())
  for x in 0..5 {
    for y in 0..5 {
      point = Point { x, y }
      expected = if whole.has(point) and not hole.has(point) { 1 } else { 0 }
      expect pieces.count(piece => piece.has(point)) == expected
    }
  }
}

test "an L has two maximal rectangles, and loses one when its arm is cut off" {
  arms = maximal_without([Rect(0, 0, 9, 9)], Rect(6, 0, 3, 3))
  expect arms == [Rect(0, 0, 6, 9), Rect(0, 3, 9, 6)]
  expect maximal_without(arms, Rect(6, 3, 3, 6)) == [Rect(0, 0, 6, 9)]
}
