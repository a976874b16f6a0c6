fn squared_distance_by_search(point: Point, rect: Rect) -> Int {
  var least = Int.max_value()
  for x in rect.left..rect.right {
    for y in rect.top..rect.bottom {
      least = min(least, (x - point.x).pow(2) + (y - point.y).pow(2))
    }
  }

  least
}

test "a rectangle is nearer just when each of its pixels is" {
  anchor = Rect(0, 0, 2, 3)
  rect = each(anchor, Rect(-3, 0, 5, 3), Rect(-1, -4, 4, 7), Rect(0, 0, 6, 6), Rect(-2, -2, 6, 7))
  size = each(1, 4, 12)
  for left in -12..9 {
    for top in -8..10 {
      other = Rect(left, top, size, 2)
      var are_all_nearer = true
      for x in rect.left..rect.right {
        for y in rect.top..rect.bottom {
          point = Point { x, y }
          if squared_distance_by_search(point, other) <= squared_distance_by_search(point, anchor) {
            are_all_nearer = false
          }
        }
      }

      expect is_nearer(rect, anchor, other) == are_all_nearer
    }
  }
}

test "distances are exact across the whole plane" {
  far = 1 << 59
  anchor = Rect(-far, -far, 1, 1)
  other = Rect(far - 1, far - 1, 1, 1)
  expect is_nearer(Rect(-far, -far, far, far), anchor, other)
  expect not is_nearer(Rect(-far, -far, far + 1, far), anchor, other)
}
