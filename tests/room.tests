// Checks on random screens that a control is as large as it could be, by trying every rectangle.

import random
import touchtargets { Control, HitMap, Point, Rect }
import ./screens {
  Screen, barred_pixels, comfort, crowded_screens, is_in_target, map_of, padded, paint, pixels,
  random_screen, safe_pixels, small_targets, squared_distance,
}

fn face_of(control: Control) -> Rect { control.bounds.intersection(control.clip) }

// The rectangles that contain this one, and are no larger than a finger needs.
fn rects_around(rect: Rect, minimum: Int) -> List<Rect> {
  width = max(rect.width(), minimum)
  height = max(rect.height(), minimum)
  var rects = List<Rect>()
  for left in rect.right - width..=rect.left {
    for top in rect.bottom - height..=rect.top {
      for right in rect.right..=left + width {
        for bottom in rect.bottom..=top + height { rects.push(Rect { left, top, right, bottom }) }
      }
    }
  }

  rects
}

// Whether a rectangle has no pixel outside a set.
fn lies_in(rect: Rect, points: Set<Point>) -> Bool {
  for y in rect.top..rect.bottom {
    for x in rect.left..rect.right {
      if not points.has(Point { x, y }) { return false }
    }
  }

  true
}

// The rectangles of a control's visible part that can't be extended on any side.
fn views(picture: Map<Point, Int>, index: Int) -> List<Rect> {
  own = Set.of(picture.keys().filter(point => picture[point] == index))
  var found = List<Rect>()
  for first in own {
    for last in own {
      if last.x < first.x or last.y < first.y { continue }
      rect = Rect { left: first.x, top: first.y, right: last.x + 1, bottom: last.y + 1 }
      rims = [
        Rect(rect.left - 1, rect.top, 1, rect.height()),
        Rect(rect.right, rect.top, 1, rect.height()),
        Rect(rect.left, rect.top - 1, rect.width(), 1),
        Rect(rect.left, rect.bottom, rect.width(), 1),
      ]

      if not rims.any(rim => lies_in(rim, own)) and lies_in(rect, own) { found.push(rect) }
    }
  }

  found
}

// The pixels that a control could have, if it grew from one of its views, and no other of its own
// kind grew at all. To a safe control, what a risky one grew into is still open.
fn open_pixels(
  screen: Screen,
  picture: Map<Point, Int>,
  map: HitMap,
  index: Int,
  view: Rect,
) -> Set<Point> {
  control = screen.controls[index]
  own = pixels(view)
  safe = safe_pixels(screen, picture)
  barred = barred_pixels(screen, index)
  var open = Set<Point>()
  for point in pixels(padded(view, screen.minimum).intersection(control.clip)) {
    if barred.has(point) { continue }
    if screen.covers.any(cover => cover.layer > control.layer and cover.bounds.has(point)) {
      continue
    }

    if map.control_at(point) is some(owner) and owner != index {
      if (control.is_risky and not screen.controls[owner].is_risky) or picture.has(point) {
        continue
      }
    }

    if control.is_risky and squared_distance(point, safe) <= squared_distance(point, own) {
      continue
    }

    open.add(point)
  }

  open
}

fn is_rival(screen: Screen, index: Int, other: Int) -> Bool {
  other != index and screen.controls[other].is_risky == screen.controls[index].is_risky
}

// The open pixels that no rival did grow into, not counting one that's moving away.
fn free_pixels(
  screen: Screen,
  picture: Map<Point, Int>,
  map: HitMap,
  index: Int,
  view: Rect,
  moving: Int? = none,
) -> Set<Point> {
  var free = open_pixels(screen, picture, map, index, view)
  for other in 0..screen.controls.size {
    if is_rival(screen, index, other) and other != moving {
      free.retain(point => not is_in_target(map, other, point))
    }
  }

  free
}

test "a target holds a whole visible rectangle, and grows no more than it needs" (seed: u32) {
  screen = random_screen(seed)
  picture = paint(screen)
  for index, area in map_of(screen).areas {
    target = area.target else continue
    expect views(picture, index).any(
      view => target.contains(view)
        and target.width() <= max(view.width(), screen.minimum)
        and target.height() <= max(view.height(), screen.minimum)
    )
  }
}

test "a safe control in full view is reported only if no free square fits around it" (seed: u32) {
  screen = random_screen(seed)
  picture = paint(screen)
  map = map_of(screen)
  for entry in map.too_small() {
    control = screen.controls[entry.control]
    face = face_of(control)
    if control.is_risky
        or control.bounds.is_empty()
        or pixels(face).any(point => picture.get(point) != entry.control) {
      continue
    }

    free = free_pixels(screen, picture, map, entry.control, face)
    width = max(face.width(), screen.minimum)
    height = max(face.height(), screen.minimum)
    for x in face.right - width..=face.left {
      for y in face.bottom - height..=face.top {
        expect not lies_in(Rect(x, y, width, height), free)
      }
    }
  }
}

fn expect_best_targets(screen: Screen) {
  picture = paint(screen)
  map = map_of(screen)
  for entry in small_targets(map) {
    reached = comfort(Rect(0, 0, entry.width, entry.height), screen.minimum)
    for view in views(picture, entry.control) {
      free = free_pixels(screen, picture, map, entry.control, view)
      for rect in rects_around(view, screen.minimum) {
        expect comfort(rect, screen.minimum) <= reached or not lies_in(rect, free)
      }
    }
  }
}

test "a small target is the best that there was room for" (seed: u32) {
  expect_best_targets(random_screen(seed))
}

test "a risky control that near misses hem in has the best target that fits" (seed: u32) {
  var rng = random.new(seed), controls = List<Control>()
  for _ in 0..2 + rng.below(3) {
    bounds = Rect(rng.below(20), rng.below(20), 1 + rng.below(4), 1 + rng.below(4))
    controls.push(Control { bounds, clip: bounds })
  }

  bounds = Rect(9, 9, 1 + rng.below(3), 1 + rng.below(3))
  controls.push(Control { bounds, clip: Rect(0, 0, 20, 20), is_risky: true })
  expect_best_targets(Screen { controls, covers: [], minimum: 8 + rng.below(5) })
}

test "a small target can't gain a single row or column" (seed: u32) {
  screen = random_screen(seed)
  picture = paint(screen)
  map = map_of(screen)
  for entry in small_targets(map) {
    target = map.areas[entry.control].target else panic("a small control has a target")
    var larger = List<Rect>()
    if entry.width < screen.minimum {
      larger.extend([
        Rect { ..target, left: target.left - 1 },
        Rect { ..target, right: target.right + 1 },
      ])
    }

    if entry.height < screen.minimum {
      larger.extend([
        Rect { ..target, top: target.top - 1 },
        Rect { ..target, bottom: target.bottom + 1 },
      ])
    }

    for view in views(picture, entry.control).filter(view => target.contains(view)) {
      free = free_pixels(screen, picture, map, entry.control, view)
      expect not larger.any(rect => lies_in(rect, free))
    }
  }
}

// Whether a rectangle has grown toward a rival by no more than half of the gap.
fn keeps_to_half(rect: Rect, own: Rect, rival: Rect) -> Bool {
  // For each side, the space to the rival if it's that way, and how far the rectangle has grown.
  sides = [
    (own.left - rival.right, own.left - rect.left),
    (rival.left - own.right, rect.right - own.right),
    (own.top - rival.bottom, own.top - rect.top),
    (rival.top - own.bottom, rect.bottom - own.bottom),
  ]

  sides.all(((space, growth)) => space < 0 or sides.any(((gap, _)) => 2 * growth <= gap))
}

fn expect_own_halves(screen: Screen) {
  picture = paint(screen)
  map = map_of(screen)
  all_views = List.filled_by(screen.controls.size, index => views(picture, index))
  for entry in small_targets(map) {
    own = all_views[entry.control]
    var rivals = List<Rect>()
    for other, seen in all_views {
      if is_rival(screen, entry.control, other) { rivals.extend(seen) }
    }

    reached = comfort(Rect(0, 0, entry.width, entry.height), screen.minimum)
    for view in own {
      open = open_pixels(screen, picture, map, entry.control, view)
      for rect in rects_around(view, screen.minimum) {
        expect comfort(rect, screen.minimum) <= reached
          or not own.all(from => rivals.all(rival => keeps_to_half(rect, from, rival)))
          or not lies_in(rect, open)
      }
    }
  }
}

test "a small target is as good as any on its control's own half of every gap" (seed: u32) {
  expect_own_halves(random_screen(seed))
}

test "risky rivals that near misses push about would do no better on their own halves" (seed: u32) {
  var rng = random.new(seed), controls = List<Control>()
  for at in 0..6 {
    bounds = Rect(rng.below(20), rng.below(20), 1 + rng.below(6), 1 + rng.below(6))
    controls.push(Control { bounds, clip: Rect(0, 0, 24, 24), is_risky: at > 0 })
  }

  expect_own_halves(Screen { controls, covers: [], minimum: 8 + rng.below(3) })
}

// The pixels of a control's target that aren't past the middle of its gap to a rival.
fn own_half_of(target: Rect, own: Rect, rival: Rect, rival_target: Rect) -> List<Point> {
  pixels(target).filter(point => {
    // For each side, the space to the rival if it's that way, whether the targets meet there, and
    // the narrowest gap whose half would reach the pixel.
    sides = [
      (own.left - rival.right, rival_target.right <= target.left, 2 * (own.left - point.x) - 1),
      (rival.left - own.right, target.right <= rival_target.left, 2 * (point.x + 1 - own.right)),
      (own.top - rival.bottom, rival_target.bottom <= target.top, 2 * (own.top - point.y) - 1),
      (rival.top - own.bottom, target.bottom <= rival_target.top, 2 * (point.y + 1 - own.bottom)),
    ]

    sides.all(((space, meet, needed)) => {
      space < 0 or needed <= space or (not meet and sides.any(side => needed <= side.0))
    })
  })
}

// Tries every pair of rectangles for a small control and each rival, with the rest standing still.
fn expect_nothing_withheld(screen: Screen) {
  picture = paint(screen)
  map = map_of(screen)
  minimum = screen.minimum
  for index in small_targets(map).map(entry => entry.control) {
    target = map.areas[index].target else panic("a small control has a target")
    for rival, area in map.areas {
      held = area.target else continue
      if not is_rival(screen, index, rival) { continue }
      kept =
        own_half_of(held, face_of(screen.controls[rival]), face_of(screen.controls[index]), target)
      if kept == pixels(held) { continue }

      better = choices(screen, picture, map, index, rival, comfort(target, minimum) + 1)
        .filter(rect => not kept.any(point => rect.has(point)))
      expect better.is_empty()
        or choices(screen, picture, map, rival, index, comfort(held, minimum))
          .all(moved => better.all(rect => rect.overlaps(moved)))
    }
  }
}

// The targets of at least some comfort that a control could have, if one rival moved away.
fn choices(
  screen: Screen,
  picture: Map<Point, Int>,
  map: HitMap,
  index: Int,
  moving: Int,
  least: Int,
) -> List<Rect> {
  views(picture, index).flat_map(view => {
    free = free_pixels(screen, picture, map, index, view, moving)
    rects_around(view, screen.minimum)
      .filter(rect => comfort(rect, screen.minimum) >= least and lies_in(rect, free))
  })
}

test "no rival holds space past the middle that it could give to a small control" (seed: u32) {
  expect_nothing_withheld(random_screen(seed))
}

test "no icon in a crowd holds space past the middle that it could give to a small one" (
  seed: u32,
) {
  for screen in crowded_screens(seed, 15) { expect_nothing_withheld(screen) }
}

fn expect_centered_if_free(screen: Screen) {
  picture = paint(screen)
  map = map_of(screen)
  for index, control in screen.controls {
    face = face_of(control)
    if views(picture, index) != [face] { continue }

    // The odd pixel goes on the left, and above.
    var centered = copy face
    while min(centered.width(), centered.height()) < screen.minimum {
      if centered.width() < screen.minimum { centered.left -= 1 }
      if centered.width() < screen.minimum { centered.right += 1 }
      if centered.height() < screen.minimum { centered.top -= 1 }
      if centered.height() < screen.minimum { centered.bottom += 1 }
    }

    expect map.areas[index].target == centered
      or not lies_in(centered, free_pixels(screen, picture, map, index, face))
  }
}

test "a control in full view has its centered rectangle, if that's free" (seed: u32) {
  expect_centered_if_free(random_screen(seed))
}

test "an icon in a crowd has its centered rectangle, if that's free" (seed: u32) {
  for screen in crowded_screens(seed, 15) { expect_centered_if_free(screen) }
}
