test "a rectangle has its top left corner, but not its right or bottom edge" {
  rect = Rect(-5, 10, 20, 30)
  expect rect.width() == 20 and rect.height() == 30
  expect rect.has(Point { x: -5, y: 10 }) and rect.has(Point { x: 14, y: 39 })
  expect not rect.has(Point { x: 15, y: 10 }) and not rect.has(Point { x: -5, y: 40 })
}

test "rectangles that only touch don't overlap" {
  other = each(Rect(10, 0, 10, 10), Rect(0, 10, 10, 10), Rect(10, 10, 10, 10))
  expect not Rect(0, 0, 10, 10).overlaps(other)
}

expect not Rect(0, 0, 10, 10).overlaps(Rect(5, 2, 0, 5))
expect Rect(0, 0, 10, 10).intersection(Rect(6, -3, 10, 5)) == Rect(6, 0, 4, 2)

test "rectangles overlap just when something lies in both" (a: Rect, b: Rect) {
  both = a.intersection(b)
  expect a.overlaps(b) == not both.is_empty()
  expect both.is_empty() or (a.contains(both) and b.contains(both))
}
