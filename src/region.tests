import random

test "a hole in the middle leaves a frame" {
  expect without([Rect(0, 0, 9, 9)], Rect(3, 3, 3, 3))
    == [Rect(0, 0, 9, 3), Rect(0, 3, 3, 3), Rect(6, 3, 3, 3), Rect(0, 6, 9, 3)]
}

test "each pixel outside the hole is left in exactly one piece" {
  whole = Rect(1, 1, 3, 3)
  hole = Rect(each(0..5), each(0..5), each(0..5), each(0..5))
  pieces = without([whole], hole)
  expect not pieces.any(piece => piece.is_empty())
  for x in 0..5 {
    for y in 0..5 {
      point = Point { x, y }
      expected = if whole.has(point) and not hole.has(point) { 1 } else { 0 }
      expect pieces.count(piece => piece.has(point)) == expected
    }
  }
}

test "an L has two maximal rectangles, and loses one when its arm is cut off" {
  arms = maximal_without([Rect(0, 0, 9, 9)], Rect(6, 0, 3, 3))
  expect arms == [Rect(0, 0, 6, 9), Rect(0, 3, 9, 6)]
  expect maximal_without(arms, Rect(6, 3, 3, 6)) == [Rect(0, 0, 6, 9)]
}

fn random_rects(edit rng: random.Rng, count: Int) -> List<Rect> {
  List.filled_by(count, _ => Rect(rng.below(14), rng.below(14), rng.below(7), rng.below(7)))
}

test "each pixel outside all the holes is left in exactly one piece" (seed: u32) {
  var rng = random.new(seed)
  whole = Rect(2, 2, rng.below(15), rng.below(15))
  count = rng.below(20)
  holes = random_rects(edit rng, count)
  pieces = without_all(whole, holes)
  expect not pieces.any(piece => piece.is_empty())
  for x in 0..20 {
    for y in 0..20 {
      point = Point { x, y }
      is_left = whole.has(point) and not holes.any(hole => hole.has(point))
      expect pieces.count(piece => piece.has(point)) == if is_left { 1 } else { 0 }
    }
  }
}

test "scattered holes leave only a few pieces each, in whatever order they come" {
  var rng = random.new(1)
  var holes = List.filled_by(1000, _ => Rect(rng.below(2000), rng.below(2000), 20, 20))
  (across, down) = each((0, 0), (1, 0), (0, 1))
  holes.sort_by(hole => across * hole.left + down * hole.top)
  expect without_all(Rect(0, 0, 2020, 2020), holes).size < 5 * holes.size
}

test "a region holds a square just if it has all the pixels of one" (seed: u32) {
  var rng = random.new(seed)
  count = rng.below(40)
  pieces = random_rects(edit rng, count)
  side = 1 + rng.below(9)
  var is_found = false
  for left in 0..20 {
    for top in 0..20 {
      var rest: List<Rect> = [Rect(left, top, side, side)]
      for piece in pieces { rest = without(rest, piece) }
      if rest.is_empty() { is_found = true }
    }
  }

  expect holds_square(pieces, side) == is_found
}

test "a square is found in each corner of the plane, but doesn't stick out of it" {
  plane = geometry.everywhere
  piece = Rect(each(plane.left, plane.right - 5), each(plane.top, plane.bottom - 5), 5, 5)
  expect holds_square([piece], 5) and not holds_square([piece], 6)
}
