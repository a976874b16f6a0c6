// Checks the package's rules on random screens, a pixel at a time.

import touchtargets { Control, Cover, HitMap, Point, Rect, TooSmall }
import ./helpers { targets }
import ./screens {
  Screen, barred_pixels, canvas, comfort, map_of, paint, paint_backings, pixels, random_screen,
  safe_pixels, small_targets, squared_distance,
}

test "no pixel is in two pieces, and a tap goes to the area that has it" (seed: u32) {
  map = map_of(random_screen(seed))
  var owners = Map<Point, Int>()
  for index, area in map.areas {
    for point in area.pieces.flat_map(pixels) {
      expect not owners.has(point)
      owners[point] = index
    }
  }

  for point in pixels(canvas) { expect map.control_at(point) == owners.get(point) }
}

test "a tap on what can be seen of a control goes to it" (seed: u32) {
  screen = random_screen(seed)
  map = map_of(screen)
  for point, index in paint(screen) { expect map.control_at(point) == index }
}

test "no area lies outside its clip or under a cover" (seed: u32) {
  screen = random_screen(seed)
  for index, area in map_of(screen).areas {
    control = screen.controls[index]
    for point in area.pieces.flat_map(pixels) {
      expect control.clip.has(point)
      expect not screen.covers.any(cover => cover.layer > control.layer and cover.bounds.has(point))
    }
  }
}

// A rectangle that touches the control and has no covered pixel can't have crossed a cover.
test "an area is its visible part, one rectangle that overlaps that, and its backing" (seed: u32) {
  screen = random_screen(seed)
  picture = paint(screen)
  backings = paint_backings(screen)
  map = map_of(screen)
  for index, area in map.areas {
    expect (area.target is not none) == picture.values().has(index)
    in_target = area.target.map(pixels) else []
    expect area.target is none or in_target.any(point => picture.get(point) == index)
    expect in_target.all(point => map.control_at(point) == index)
    for point in area.pieces.flat_map(pixels) {
      expect picture.get(point) == index or in_target.has(point) or backings.get(point) == index
    }
  }
}

test "a tap on a backing that shows goes to its owner, or to a safe control on it" (seed: u32) {
  screen = random_screen(seed)
  map = map_of(screen)
  barred = List.filled_by(screen.controls.size, index => barred_pixels(screen, index))
  for point, _ in paint_backings(screen) {
    expect map.control_at(point) is some(index) and not barred[index].has(point)
  }
}

test "safe controls get just what they would if the risky ones couldn't grow" (seed: u32) {
  screen = random_screen(seed)
  pinned = screen.controls.map(control => if control.is_risky {
    Control { ..control, clip: control.clip.intersection(control.bounds) }
  } else {
    control
  })

  unopposed = map_of(Screen { ..screen, controls: pinned })
  for index, area in map_of(screen).areas {
    expect screen.controls[index].is_risky or area == unopposed.areas[index]
  }
}

test "a tap goes to a risky control only if it's nearer to that than to any safe one" (seed: u32) {
  screen = random_screen(seed)
  picture = paint(screen)
  for index, area in map_of(screen).areas {
    if not screen.controls[index].is_risky { continue }
    own = pixels(canvas).filter(point => picture.get(point) == index)
    safe = safe_pixels(screen, picture)
    for point in area.pieces.flat_map(pixels) {
      expect squared_distance(point, own) < squared_distance(point, safe)
    }
  }
}

test "a small target is reported, unless a backing gives its control room for a square" (
  seed: u32,
) {
  screen = random_screen(seed)
  map = map_of(screen)
  var expected = List<TooSmall>()
  for entry in small_targets(map) {
    own = Set.of(map.areas[entry.control].pieces.flat_map(pixels))
    has_square = own.any(corner => {
      pixels(Rect(corner.x, corner.y, screen.minimum, screen.minimum)).all(point => own.has(point))
    })

    if screen.controls[entry.control].backing is none or not has_square { expected.push(entry) }
  }

  expect map.too_small().filter(entry => not screen.controls[entry.control].bounds.is_empty())
    == expected
}

// The width and the height of each rectangle that's made of these pixels, and can't be wider.
fn sizes_in(points: Set<Point>) -> List<(Int, Int)> {
  var sizes = List<(Int, Int)>()
  for corner in points {
    var width = canvas.width(), height = 0
    while points.has(Point { ..corner, y: corner.y + height }) {
      var run = 0
      while points.has(Point { x: corner.x + run, y: corner.y + height }) { run += 1 }
      width = min(width, run)
      height += 1
      sizes.push((width, height))
    }
  }

  sizes
}

test "a control that's all backing is reported just if it shows, and holds no square" (seed: u32) {
  var screen = random_screen(seed)
  for index, edit control in screen.controls {
    if index % 2 == 0 { control.bounds.right = control.bounds.left }
  }

  map = map_of(screen)
  showing = paint_backings(screen).values()
  var expected = List<TooSmall>()
  for control, area in map.areas {
    if not screen.controls[control].bounds.is_empty() or not showing.has(control) { continue }
    (width, height) = sizes_in(Set.of(area.pieces.flat_map(pixels)))
        .max_by(size => (comfort(Rect(0, 0, size.0, size.1), screen.minimum), size))
      else (0, 0)
    if min(width, height) < screen.minimum { expected.push(TooSmall { control, width, height }) }
  }

  expect map.too_small().filter(entry => screen.controls[entry.control].bounds.is_empty())
    == expected
}

test "the order of the lists matters only for what's drawn in front" (seed: u32) {
  var screen = random_screen(seed)
  for index, edit control in screen.controls { control.layer = control.layer * 100 + index }
  for edit cover in screen.covers { cover.layer *= 100 }

  backward = HitMap(screen.controls.reversed(), screen.minimum, screen.covers.reversed())
  expect targets(backward).reversed() == targets(map_of(screen))
}

test "any coordinates and layers give areas that are apart" (
  controls: List<Control>,
  covers: List<Cover>,
  extra: u8,
) {
  pieces = HitMap(controls, 1 + Int(extra), covers).areas.flat_map(area => area.pieces)
  for piece in pieces { expect pieces.count(other => other.overlaps(piece)) == 1 }
}
