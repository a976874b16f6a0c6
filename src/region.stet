// Shapes that are made of rectangles.

import ./geometry { Length, Point, Rect }

pub spec fn has(pieces: [Rect], point: Point) -> Bool {
  any piece in pieces { piece.has(point) }
}

pub spec fn none_empty(pieces: [Rect]) -> Bool {
  every piece in pieces { not piece.is_empty() }
}

// A rectangle that overlaps a region has a pixel in it.
pub proof fn overlap_has_point(rect: Rect, pieces: [Rect]) {
  claim (any piece in pieces { rect.overlaps(piece) })
    == any point: Point { rect.has(point) and has(pieces, point) }

  if pieces.first_where(piece => rect.overlaps(piece)) is some(piece) {
    geometry.overlap_shares_pixel(rect, piece)
  }
}

// No pixel is in two pieces.
pub spec fn are_apart(pieces: [Rect]) -> Bool {
  every index, piece in pieces {
    every at, other in pieces {
      every point: Point {
        if piece.has(point) and other.has(point) { at == index }
      }
    }
  }
}

// Returns the region with a hole cut out.
pub fn without(pieces: [Rect], hole: Rect) -> List<Rect> {
  claim every point: Point {
    has(result, point) == (has(pieces, point) and not hole.has(point))
  }

  claim if none_empty(pieces) { none_empty(result) }
  claim if are_apart(pieces) { are_apart(result) }

  var rest = List<Rect>()
  for piece in pieces {
    if piece.overlaps(hole) { rest.append(frame_around(piece, hole)) } else { rest.push(piece) }
  }

  rest
}

fn frame_around(piece: Rect, hole: Rect) -> List<Rect> {
  require piece.overlaps(hole)

  claim every point: Point {
    has(result, point) == (piece.has(point) and not hole.has(point))
  }

  claim none_empty(result) and are_apart(result)
  claim every part in result { piece.contains(part) }
  claim result.sum(part => area(part)) < area(piece)

  cut = piece.intersection(hole)
  var frame = List<Rect>()
  if piece.top < cut.top { frame.push(Rect { ..piece, bottom: cut.top }) }
  if piece.left < cut.left {
    frame.push(Rect { ..cut, left: piece.left, right: cut.left })
  }

  if cut.right < piece.right {
    frame.push(Rect { ..cut, left: cut.right, right: piece.right })
  }

  if cut.bottom < piece.bottom { frame.push(Rect { ..piece, top: cut.bottom }) }
  proof areas_add_up(piece, cut)
  prove frame.sum(part => area(part)) + area(cut) == area(piece)
  frame
}

proof fn areas_add_up(piece: Rect, cut: Rect) {
  require piece.contains(cut)

  claim area(piece)
    == area(cut)
      + area(Rect { ..piece, bottom: cut.top })
      + area(Rect { ..cut, left: piece.left, right: cut.left })
      + area(Rect { ..cut, left: cut.right, right: piece.right })
      + area(Rect { ..piece, top: cut.bottom })
}

// A rectangle, and the holes that are still to be cut out of it.
type Patch { rect: Rect, holes: List<Rect> }
  claim not @rect.is_empty() and every hole in @holes { @rect.overlaps(hole) }

spec fn Patch.has(self, point: Point) -> Bool { @rect.has(point) and not has(@holes, point) }

fn Patch.new(rect: Rect, holes: [Rect]) -> Patch {
  proved require not rect.is_empty()

  claim result.rect == rect and every point: Point {
    result.has(point) == (rect.has(point) and not has(holes, point))
  }

  Patch { rect, holes: holes.filter(hole => hole.overlaps(rect)) }
}

// No pixel is in two patches, or in a patch and a piece.
spec fn are_separate(patches: [Patch], pieces: [Rect]) -> Bool {
  every index, patch in patches {
    every point: Point {
      if patch.rect.has(point) {
        not has(pieces, point) and every at, other in patches {
          if other.rect.has(point) { at == index }
        }
      }
    }
  }
}

spec fn area(rect: Rect) -> Int {
  opaque

  claim result >= 0 and (result == 0) == rect.is_empty()

  rect.width() * rect.height()
}

// Cuts out the middle hole, or a larger one that contains it, and returns the parts around that.
fn Patch.cut(self) -> List<Patch> {
  require not @holes.is_empty()

  claim every point: Point {
    (any part in result { part.has(point) }) == @has(point)
  }

  claim are_separate(result, []) and every part in result { @rect.contains(part.rect) }
  claim result.sum(part => area(part.rect)) < area(@rect)

  var cut = @rect.intersection(@holes[@holes.size / 2])
  for hole in @holes {
    invariant not cut.is_empty() and any whole in @holes { cut == @rect.intersection(whole) }

    if hole.contains(cut) { cut = @rect.intersection(hole) }
  }

  frame_around(@rect, cut).map(part => Patch(part, @holes))
}

// Returns a rectangle with many holes cut out. Calling `without` for each would scan every piece
// every time, and could shred the rest into slivers. This halves the sorted holes at each cut.
pub fn without_all(rect: Rect, holes: [Rect]) -> List<Rect> {
  claim every point: Point {
    has(result, point) == (rect.has(point) and not has(holes, point))
  }

  claim none_empty(result) and are_apart(result)

  if rect.is_empty() { return [] }

  var whole = Patch(rect, holes)
  whole.holes.sort_by(hole => (hole.top, hole.left))
  var pieces = List<Rect>(), patches: List<Patch> = [whole]
  loop {
    decreases patches.sum(patch => area(patch.rect))
    invariant none_empty(pieces) and are_apart(pieces) and are_separate(patches, pieces)
    invariant every point: Point {
      (has(pieces, point) or any patch in patches { patch.has(point) })
        == (rect.has(point) and not has(holes, point))
    }

    patch = patches.pop() else return pieces
    if patch.holes.is_empty() { pieces.push(patch.rect) } else { patches.append(patch.cut()) }
  }
}

// Whether a region has every pixel of the square with this top left corner.
pub spec fn has_square_at(pieces: [Rect], corner: Point, side: Int) -> Bool {
  every point: Point {
    if corner.x <= point.x < corner.x + side and corner.y <= point.y < corner.y + side {
      has(pieces, point)
    }
  }
}

// Whether a square fits in a region, even across several of its pieces. Each gap in the region
// rules out some places for the square's top left corner, so this looks for a place that's left.
pub fn holds_square(pieces: [Rect], side: Length) -> Bool {
  require side > 0

  claim result == any corner: Point { has_square_at(pieces, corner, side) }

  plane = geometry.everywhere
  corners = Rect { ..plane, right: plane.right - side + 1, bottom: plane.bottom - side + 1 }
  gaps = without_all(plane, pieces)
  ruled_out = gaps.map(gap => Rect {
    ..gap,
    left: max(plane.left, gap.left - side + 1),
    top: max(plane.top, gap.top - side + 1),
  })

  places = without_all(corners, ruled_out)
  prove every corner: Point {
    if has(places, corner) { has_square_at(pieces, corner, side) }
  } by {
    prove every point: Point {
      if corner.x <= point.x < corner.x + side and corner.y <= point.y < corner.y + side {
        not has(gaps, point)
      }
    } by {
      if gaps.find_where(gap => gap.has(point)) is some(at) { prove ruled_out[at].has(corner) }
    }
  }

  prove every corner: Point {
    if has_square_at(pieces, corner, side) { has(places, corner) }
  } by {
    prove has(pieces, corner)
    prove has(pieces, Point { x: corner.x + side - 1, y: corner.y + side - 1 })
    if ruled_out.find_where(rect => rect.has(corner)) is some(at) {
      point = Point { x: max(corner.x, gaps[at].left), y: max(corner.y, gaps[at].top) }
      prove has(gaps, point) and has(pieces, point)
    }
  }

  prove places.is_empty() or has(places, places[0].corner())
  not places.is_empty()
}

// Whether one room alone contains a rectangle.
pub spec fn holds(rooms: [Rect], rect: Rect) -> Bool {
  any room in rooms { room.contains(rect) }
}

pub spec fn none_nested(rooms: [Rect]) -> Bool {
  every outer in rooms {
    every inner in rooms {
      if outer.contains(inner) { outer == inner }
    }
  }
}

// Takes the maximal rectangles of a shape, and returns those of the shape with a hole cut out.
// A rectangle is maximal if no larger one inside the shape contains it, so they often overlap.
pub fn maximal_without(rooms: [Rect], hole: Rect) -> List<Rect> {
  claim every point: Point {
    has(result, point) == (has(rooms, point) and not hole.has(point))
  }

  claim if none_empty(rooms) { none_empty(result) }

  // No room is lost, and none is kept that a larger one contains.
  claim every rect: Rect {
    if not rect.is_empty() {
      holds(result, rect) == (holds(rooms, rect) and not rect.overlaps(hole))
    }
  }

  claim if none_empty(rooms) and none_nested(rooms) { none_nested(result) }

  rim = hole.widened(1, geometry.everywhere)
  var distant = List<Rect>(), beside = List<Rect>(), parts = List<Rect>()
  for at, room in rooms {
    invariant every point: Point {
      (has(distant, point) or has(beside, point) or has(parts, point))
        == (has(rooms[..at], point) and not hole.has(point))
    }

    invariant every rect: Rect {
      if not rect.is_empty() {
        (holds(distant, rect) or holds(beside, rect) or holds(parts, rect))
          == (holds(rooms[..at], rect) and not rect.overlaps(hole))
      }
    }

    invariant every kept in distant {
      rooms.has(kept) and not kept.overlaps(rim) and not kept.overlaps(hole)
    }

    invariant every kept in beside { rooms.has(kept) and not kept.overlaps(hole) }
    invariant every part in parts { is_cut_from(part, rooms, hole) }

    if room.overlaps(hole) {
      parts.append(sides_around(room, hole))
    } else if room.overlaps(rim) {
      beside.push(room)
    } else {
      distant.push(room)
    }
  }

  // A part touches the hole, so no distant room contains it. With the largest first, it also comes
  // after any other part that does.
  parts.sort_by(part => -(part.width() + part.height()))
  for at, part in parts {
    invariant if none_empty(rooms) { none_empty(beside) }

    invariant every rect: Rect {
      if not rect.is_empty() {
        (holds(distant, rect) or holds(beside, rect) or holds(parts[at..], rect))
          == (holds(rooms, rect) and not rect.overlaps(hole))
      }
    }

    invariant every kept in beside {
      (rooms.has(kept) and not kept.overlaps(hole)) or parts[..at].has(kept)
    }

    invariant if none_empty(rooms) and none_nested(rooms) { none_nested(distant + beside) }

    if not beside.any(room => room.contains(part)) { beside.push(part) }
  }

  distant + beside
}

// Returns the maximal rectangles of a rectangle with many holes cut out.
pub fn maximal_without_all(whole: Rect, holes: [Rect]) -> List<Rect> {
  proved require not whole.is_empty()

  claim none_empty(result) and none_nested(result)
  claim every point: Point {
    has(result, point) == (whole.has(point) and not has(holes, point))
  }

  claim every rect: Rect {
    if not rect.is_empty() {
      holds(result, rect)
        == (whole.contains(rect) and every hole in holes { not rect.overlaps(hole) })
    }
  }

  var rooms: List<Rect> = [whole]
  for hole in holes { rooms = maximal_without(rooms, hole) }
  rooms
}

// Whether a rectangle has some pixels, and a region has them all.
pub spec fn has_all(pieces: [Rect], rect: Rect) -> Bool {
  opaque

  not rect.is_empty() and every point: Point {
    if rect.has(point) { has(pieces, point) }
  }
}

// Returns the maximal rectangles of a region, which may lie across several of its pieces.
pub fn maximal_in(pieces: [Rect]) -> List<Rect> {
  claim none_empty(result)
  claim every rect: Rect {
    has_all(pieces, rect) == (not rect.is_empty() and holds(result, rect))
  }

  gaps = without_all(geometry.everywhere, pieces)
  prove every rect: Rect {
    has_all(pieces, rect) == (not rect.is_empty() and every gap in gaps { not rect.overlaps(gap) })
  } by {
    overlap_has_point(rect, gaps)
  }

  maximal_without_all(geometry.everywhere, gaps)
}

// Whether a part touches a hole, and lies in one of the rooms that the hole cuts.
spec fn is_cut_from(part: Rect, rooms: [Rect], hole: Rect) -> Bool {
  part.overlaps(hole.widened(1, geometry.everywhere))
    and any room in rooms { room.overlaps(hole) and room.contains(part) }
}

// Unlike a frame's pieces, these overlap at the corners.
fn sides_around(room: Rect, hole: Rect) -> List<Rect> {
  require room.overlaps(hole)

  claim every point: Point {
    has(result, point) == (room.has(point) and not hole.has(point))
  }

  claim none_empty(result)
  claim every side in result {
    room.contains(side) and side.overlaps(hole.widened(1, geometry.everywhere))
  }

  claim every rect: Rect {
    if not rect.is_empty() {
      holds(result, rect) == (room.contains(rect) and not rect.overlaps(hole))
    }
  }

  var sides = List<Rect>()
  if room.top < hole.top { sides.push(Rect { ..room, bottom: hole.top }) }
  if room.left < hole.left { sides.push(Rect { ..room, right: hole.left }) }
  if hole.right < room.right { sides.push(Rect { ..room, left: hole.right }) }
  if hole.bottom < room.bottom { sides.push(Rect { ..room, top: hole.bottom }) }
  sides
}
