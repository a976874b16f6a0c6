// Checks forgiven taps on random screens, against a model that works a pixel at a time.

import touchtargets { Control, Cover, HitMap, Point, Tolerance }
import ./screens {
  Screen, canvas, map_of, paint, pixels, random_screen, safe_pixels, squared_distance,
}

// A line passes through a pixel between its ends if the pixel has a corner on each side of it.
fn is_on_line(pixel: Point, start: Point, end: Point) -> Bool {
  if not (min(start.x, end.x) <= pixel.x <= max(start.x, end.x)) { return false }
  if not (min(start.y, end.y) <= pixel.y <= max(start.y, end.y)) { return false }

  sides = [(-1, -1), (-1, 1), (1, -1), (1, 1)].map(((x, y)) => {
    (end.x - start.x) * (2 * (pixel.y - start.y) + y)
      - (end.y - start.y) * (2 * (pixel.x - start.x) + x)
  })

  sides.any(side => side < 0) and sides.any(side => side > 0)
}

fn is_cut_off(screen: Screen, control: Control, tap: Point, own: Point) -> Bool {
  screen.covers.any(cover => {
    cover.layer > control.layer and pixels(cover.bounds).any(pixel => is_on_line(pixel, tap, own))
  })
}

test "a miss goes to the nearest control that may have it" (seed: u32) {
  screen = random_screen(seed)
  map = map_of(screen)
  picture = paint(screen)
  safe = safe_pixels(screen, picture)
  areas = map.areas.map(area => area.pieces.flat_map(pixels))
  visible = List.filled_by(areas.size, at => picture.keys().filter(point => picture[point] == at))
  tolerance = 1 + Int(seed) % 12
  for tap in pixels(canvas) {
    if map.control_at(tap) is some(hit) {
      expect map.control_at(tap, tolerance) == hit
      continue
    }

    var ranks = List<(Int, Int, Int)>()
    for index, control in screen.controls {
      miss = squared_distance(tap, areas[index])
      if miss > tolerance * tolerance or not control.clip.has(tap) { continue }
      if control.is_risky and squared_distance(tap, safe) <= squared_distance(tap, visible[index]) {
        continue
      }

      nearest = areas[index].filter(own => squared_distance(tap, [own]) == miss)
      if nearest.all(own => is_cut_off(screen, control, tap, own)) { continue }
      ranks.push((-miss, control.layer, index))
    }

    expect map.control_at(tap, tolerance) == ranks.max().map(rank => rank.2)
  }
}

test "at any coordinates, a tap goes only to an area within the tolerance" (
  controls: List<Control>,
  covers: List<Cover>,
  anywhere: Point,
  tolerance: Tolerance,
) {
  map = HitMap(controls, 44, covers)
  corners =
    map.areas.flat_map(area => area.pieces.map(piece => Point { x: piece.right, y: piece.bottom }))
  for tap in corners + [anywhere] {
    index = map.control_at(tap, tolerance) else continue
    expect map.areas[index].pieces.any(piece => {
      across = i128(max(0, max(piece.left - tap.x, tap.x - (piece.right - 1))))
      down = i128(max(0, max(piece.top - tap.y, tap.y - (piece.bottom - 1))))
      across * across + down * down <= tolerance * tolerance
    })
  }
}
