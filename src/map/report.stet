// Measures the controls that are too small.

part of touchtargets

fn HitMap.is_too_small(self, index: Size) -> Bool {
  require index < @areas.size

  area = @areas[index]
  if area.target is some(target) {
    min(target.width(), target.height()) < @minimum_size
      and not (@has_backing[index] and region.holds_square(area.pieces, @minimum_size))
  } else {
    @is_all_backing(index) and not region.holds_square(area.pieces, @minimum_size)
  }
}

// Whether a control has empty bounds, and some of its backing shows.
fn HitMap.is_all_backing(self, index: Size) -> Bool {
  require index < @areas.size

  claim result == rules.is_all_backing(@layout.controls, @layout.covers, index) by {
    prove every piece in @layout.seen[index] {
      piece.is_empty() or region.has(@layout.seen[index], Point { x: piece.left, y: piece.top })
    }
  }

  @layout.controls[index].bounds.is_empty()
    and @layout.seen[index].any(piece => not piece.is_empty())
}

fn HitArea.roomiest(self, minimum: MinimumSize) -> Rect {
  claim @is_roomiest(result.width(), result.height(), minimum)

  rooms = region.maximal_in(@pieces)
  prove every room in rooms {
    every rect: Rect {
      if room.contains(rect) { rules.comfort(rect, minimum) <= rules.comfort(room, minimum) }
    }
  }

  rooms.max_by(room => (fit.comfort(room, minimum), room.width(), room.height()))
    else geometry.nowhere
}

// Whether this is the size of the rectangle in an area that holds most of a minimum-sized square,
// and of several, the widest and then the tallest. For an empty area, that's 0 by 0.
spec fn HitArea.is_roomiest(self, width: Int, height: Int, minimum: Int) -> Bool {
  opaque

  comfort = min(width, minimum) * min(height, minimum)
  ((width, height) == (0, 0) or any room: Rect {
    region.has_all(@pieces, room)
      and (room.right - room.left, room.bottom - room.top) == (width, height)
  })
    and every rect: Rect {
      if region.has_all(@pieces, rect) {
        (rules.comfort(rect, minimum), rect.right - rect.left, rect.bottom - rect.top)
          <= (comfort, width, height)
      }
    }
}

spec fn HitArea.holds_square(self, side: Int) -> Bool {
  any corner: Point { region.has_square_at(@pieces, corner, side) }
}
