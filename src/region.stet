// Shapes that are made of rectangles.

import ./geometry { Rect }

// Returns the region with a hole cut out. If the pieces didn't overlap, they still don't.
pub fn without(pieces: [Rect], hole: Rect) -> List<Rect> {
  var rest = List<Rect>()
  for piece in pieces {
    if piece.overlaps(hole) { rest.append(frame_around(piece, hole)) } else { rest.push(piece) }
  }

  rest
}

fn frame_around(piece: Rect, hole: Rect) -> List<Rect> {
  require piece.overlaps(hole)

  cut = piece.intersection(hole)
  var frame = List<Rect>()
  if piece.top < cut.top { frame.push(Rect { ..piece, bottom: cut.top }) }
  if piece.left < cut.left {
    frame.push(Rect { ..cut, left: piece.left, right: cut.left })
  }

  if cut.right < piece.right {
    frame.push(Rect { ..cut, left: cut.right, right: piece.right })
  }

  if cut.bottom < piece.bottom { frame.push(Rect { ..piece, top: cut.bottom }) }
  frame
}
