// Small, crowded screens for the tests, and a model that paints them a pixel at a time.

import random
import touchtargets { Control, Cover, HitMap, Point, Rect, TooSmall }

pub data Screen { controls: List<Control>, covers: List<Cover>, minimum: Int }

fn random_rect(edit rng: random.Rng, largest: Int) -> Rect {
  width = rng.below(largest + 1)
  height = rng.below(largest + 1)
  Rect(rng.below(20) - width / 2, rng.below(20) - height / 2, width, height)
}

pub fn random_screen(seed: u32) -> Screen {
  var rng = random.new(seed), controls = List<Control>(), covers = List<Cover>()
  for _ in 0..rng.below(12) {
    largest = if rng.below(8) == 0 { 16 } else { 6 }
    bounds = random_rect(edit rng, largest)
    var control = Control { bounds, layer: rng.below(3), is_risky: rng.below(4) == 0 }
    if rng.below(3) == 0 { control.clip = random_rect(edit rng, 36) }
    controls.push(control)
  }

  for _ in 0..rng.below(4) {
    covers.push(Cover { bounds: random_rect(edit rng, 10), layer: rng.below(4) })
  }

  minimum = 1 + rng.below(10)

  // Each screen is tried as it is, and with backings, which are mostly around their bounds.
  if each(false, true) {
    for edit control in controls {
      if control.is_risky or rng.below(2) == 0 { continue }
      around = padded(control.bounds, rng.below(5))
      control.backing = if rng.below(3) == 0 { random_rect(edit rng, 24) } else { around }
    }
  }

  Screen { controls, covers, minimum }
}

// Screens on which a few icons compete for a small clip. They're all safe, or all risky, or mixed.
pub fn crowded_screens(seed: u32, count: Int) -> List<Screen> {
  var rng = random.new(seed)
  List.filled_by(count, at => {
    controls = List.filled_by(3 + rng.below(3), _ => Control {
      bounds: Rect(rng.below(14), rng.below(14), 2 + rng.below(4), 2 + rng.below(4)),
      clip: Rect(0, 0, 20, 20),
      is_risky: rng.below(2) < at % 3,
    })

    Screen { controls, covers: [], minimum: 8 }
  })
}

pub fn map_of(screen: Screen) -> HitMap { HitMap(screen.controls, screen.minimum, screen.covers) }

// The targets that are below the minimum, including those that a backing keeps out of the report.
pub fn small_targets(map: HitMap) -> List<TooSmall> {
  var found = List<TooSmall>()
  for control, area in map.areas {
    if area.target is some(target) and min(target.width(), target.height()) < map.minimum_size {
      found.push(TooSmall { control, width: target.width(), height: target.height() })
    }
  }

  found
}

pub fn is_in_target(map: HitMap, index: Int, point: Point) -> Bool {
  map.areas[index].target is some(target) and target.has(point)
}

// No random screen has a hit area outside this.
pub const canvas = Rect(-12, -12, 44, 44)

pub fn pixels(rect: Rect) -> List<Point> {
  var points = List<Point>()
  for y in rect.top..rect.bottom {
    for x in rect.left..rect.right { points.push(Point { x, y }) }
  }

  points
}

pub fn padded(rect: Rect, margin: Int) -> Rect {
  Rect(rect.left - margin, rect.top - margin, rect.width() + 2 * margin, rect.height() + 2 * margin)
}

// How much of a minimum-sized square fits in a rectangle.
pub fn comfort(rect: Rect, minimum: Int) -> Int {
  min(rect.width(), minimum) * min(rect.height(), minimum)
}

type Ink = bounds(Int) | backing(Int)

// Paints the layers from the back, and returns what shows at each pixel.
fn inks(screen: Screen) -> Map<Point, Ink> {
  var picture = Map<Point, Ink>()
  for layer in 0..4 {
    for cover in screen.covers {
      if cover.layer != layer { continue }
      for point in pixels(cover.bounds) { _ = picture.swap_remove(point) }
    }

    for index, control in screen.controls {
      if control.layer != layer { continue }
      for point in control.backing.map(pixels) else [] {
        if control.clip.has(point) { picture[point] = :backing(index) }
      }

      for point in pixels(control.bounds) {
        if control.clip.has(point) { picture[point] = :bounds(index) }
      }
    }
  }

  picture
}

// The control whose visible part is at each pixel.
pub fn paint(screen: Screen) -> Map<Point, Int> {
  var picture = Map<Point, Int>()
  for point, ink in inks(screen) {
    if ink is :bounds(index) { picture[point] = index }
  }

  picture
}

// The control whose backing shows at each pixel.
pub fn paint_backings(screen: Screen) -> Map<Point, Int> {
  var picture = Map<Point, Int>()
  for point, ink in inks(screen) {
    if ink is :backing(index) { picture[point] = index }
  }

  picture
}

fn sits_on(screen: Screen, index: Int, owner: Int) -> Bool {
  control = screen.controls[index]
  under = screen.controls[owner]
  backing = under.backing else return false
  (control.layer > under.layer or (control.layer == under.layer and index > owner))
    and pixels(control.bounds).any(point => backing.has(point) and under.clip.has(point))
}

// The pixels at which a backing keeps a control from growing.
pub fn barred_pixels(screen: Screen, index: Int) -> Set<Point> {
  backings = paint_backings(screen)
  is_open = List.filled_by(screen.controls.size, owner => {
    owner == index or (not screen.controls[index].is_risky and sits_on(screen, index, owner))
  })

  Set.of(backings.keys().filter(point => not is_open[backings[point]]))
}

// The pixels at which a safe control or its backing shows.
pub fn safe_pixels(screen: Screen, picture: Map<Point, Int>) -> List<Point> {
  picture.keys().filter(point => not screen.controls[picture[point]].is_risky)
    + paint_backings(screen).keys()
}

// The square of the distance to the nearest of some pixels.
pub fn squared_distance(point: Point, others: [Point]) -> Int {
  others.map(other => (other.x - point.x).pow(2) + (other.y - point.y).pow(2)).min()
    else Int.max_value()
}
