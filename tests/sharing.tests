// Checks that gaps are shared evenly, among controls of unequal sizes.

import random
import touchtargets { Control, Cover, HitMap, Point, Rect, TooSmall }
import ./helpers { targets }
import ./screens { barred_pixels, comfort, map_of, padded, paint, random_screen }
import /test/support/shapes { transposed }

test "three rivals of unequal sizes halve both gaps, and the outer ones borrow" {
  row = [Rect(0, 0, 30, 12), Rect(40, -6, 8, 30), Rect(54, 2, 16, 16)]
  is_risky = each(false, true)
  expect targets(HitMap(row.map(bounds => Control { bounds, is_risky }), 44))
    == [Rect(-9, -16, 44, 44), Rect(35, -13, 16, 44), Rect(51, -12, 44, 44)]
}

test "three rivals that meet at one point halve all their gaps" {
  cluster = [Rect(0, 0, 20, 10), Rect(28, -4, 12, 14), Rect(6, 20, 30, 16)]
  is_risky = each(false, true)
  expect targets(HitMap(cluster.map(bounds => Control { bounds, is_risky }), 44))
    == [Rect(-20, -29, 44, 44), Rect(24, -29, 44, 44), Rect(-1, 15, 44, 44)]
}

// Rectangles from left to right, which all cross the line y = 0.
fn random_row(edit rng: random.Rng) -> List<Rect> {
  var row = List<Rect>(), left = rng.below(30)
  for _ in 0..2 + rng.below(5) {
    width = 1 + rng.below(50)
    height = 1 + rng.below(50)
    row.push(Rect(left, -rng.below(height), width, height))
    left += width + rng.below(40)
  }

  row
}

// In a row, each side of a control faces just one thing, so the result can be worked out from the
// gaps alone. Returns each target's left and right edges.
fn shared_out(row: [Rect], clip: Rect, minimum: Int) -> List<(Int, Int)> {
  var spans = row.map(rect => (Int(rect.left), Int(rect.right)))
  for _ in 0..minimum {
    for at in 0..spans.size {
      wall = if at == 0 { clip.left } else { spans[at - 1].1 }
      if spans[at].1 - spans[at].0 < minimum and wall < spans[at].0 { spans[at].0 -= 1 }
    }

    for at in 0..spans.size {
      wall = if at == spans.size - 1 { clip.right } else { spans[at + 1].0 }
      if spans[at].1 - spans[at].0 < minimum and spans[at].1 < wall { spans[at].1 += 1 }
    }
  }

  spans
}

test "in any row or column, a control that's still narrow has at least half of each gap" (
  seed: u32,
) {
  var rng = random.new(seed)
  row = random_row(edit rng)
  minimum = 20 + rng.below(45)
  clip = Rect(0, -200, row[row.size - 1].right + rng.below(30), 400)
  is_risky = each(false, true)
  found = if each(false, true) {
    targets(HitMap(row.map(bounds => Control { bounds, clip, is_risky }), minimum))
  } else {
    column = row.map(rect => Control { bounds: transposed(rect), clip: transposed(clip), is_risky })
    targets(HitMap(column, minimum)).map(target => target.map(transposed))
  }

  grown = found.map(target => target else panic("nothing in the row is hidden"))
  for at, target in grown {
    expect target.height() == max(row[at].height(), minimum)
    if target.width() >= minimum { continue }

    // It has used all the room on both sides, and no neighbor is past the middle.
    expect target.left == if at == 0 { clip.left } else { grown[at - 1].right }
    expect target.right == if at == row.size - 1 { clip.right } else { grown[at + 1].left }
    expect at == 0 or target.left <= (row[at - 1].right + row[at].left) / 2
    expect at == row.size - 1 or target.right >= (row[at].right + row[at + 1].left) / 2
  }

  expect grown.map(target => (Int(target.left), Int(target.right)))
    == shared_out(row, clip, minimum)
}

test "on any screen, a control gets at least what half of its tightest gap gives it" (seed: u32) {
  var screen = random_screen(seed)
  is_risky = each(false, true)
  for edit control in screen.controls {
    if is_risky { control.backing = none }
    control.is_risky = is_risky
  }

  picture = paint(screen)
  for index, area in map_of(screen).areas {
    target = area.target else continue
    control = screen.controls[index]
    face = control.bounds.intersection(control.clip)
    barred = barred_pixels(screen, index)
    for margin in 0..=screen.minimum {
      share = padded(face, margin).intersection(control.clip)
      is_crowded =
        picture.any((point, owner) => owner != index and padded(face, 2 * margin).has(point))
      is_covered =
        screen.covers.any(cover => cover.layer > control.layer and cover.bounds.overlaps(share))
      if is_crowded or is_covered or barred.any(point => share.has(point)) { break }
      expect comfort(target, screen.minimum) >= comfort(share, screen.minimum)
    }
  }
}

test "a risky control isn't left too small by a rival that's past the middle of their gap" {
  clip = Rect(0, 0, 120, 120)
  controls = [
    Control { bounds: Rect(6, 46, 28, 20), clip, is_risky: true },
    Control { bounds: Rect(30, 82, 36, 20), clip, is_risky: true },
    Control { bounds: Rect(72, 38, 40, 40), clip },
  ]

  expect HitMap(controls, 44).too_small() == []
}

// Each icon is first wedged in a slot, on its own side of an 84-pixel room.
test "two controls that move out of narrow slots halve the room between them" {
  jaws = [
    Rect(-52, -52, 50, 50),
    Rect(-52, 23, 50, 50),
    Rect(82, -52, 50, 50),
    Rect(82, 23, 50, 50),
  ]
  icons = [Control { bounds: Rect(0, 0, 20, 20) }, Control { bounds: Rect(60, 0, 20, 20) }]
  map = HitMap(icons, 44, jaws.map(bounds => Cover { bounds, layer: 1 }))
  expect map.areas[0].target == Rect(-2, -12, 42, 44)
  expect map.areas[1].target == Rect(40, -12, 42, 44)
}

test "an icon with a badge gets its half back from a rival that has room elsewhere" {
  icons = [Rect(16, 42, 24, 24), Rect(54, 54, 16, 30), Rect(34, 36, 12, 12)]
  map = HitMap(icons.map(bounds => Control { bounds, clip: Rect(0, 0, 390, 844) }), 44)
  expect map.too_small() == []
  expect map.control_at(Point { x: 40, y: 60 }) == 0
}

test "an icon gets its half back, though that means borrowing from a gap to a third icon" {
  icons = [Rect(34, 58, 12, 30), Rect(40, 22, 16, 12), Rect(8, 22, 20, 30)]
  is_risky = each(false, true)
  map = HitMap(icons.map(bounds => Control { bounds, clip: Rect(0, 0, 90, 90), is_risky }), 44)
  expect map.areas[0].target == Rect(34, 46, 44, 44)
  expect map.areas[1].target == Rect(34, 2, 44, 44)
  expect map.control_at(Point { x: 42, y: 45 }) == 1
  expect map.control_at(Point { x: 42, y: 46 }) == 0
  expect map.too_small() == [TooSmall { control: 2, width: 34, height: 44 }]
}

test "two icons halve the room between four cards, which never grow" {
  icons = [Rect(0, 0, 20, 20), Rect(60, 0, 20, 20)]
  cards = [(-52, -52), (-52, 23), (82, -52), (82, 23)].map(((x, y)) => Rect(x, y, 50, 50))
  map = HitMap((icons + cards).map(bounds => Control { bounds }), 44)
  expect map.areas[0].target == Rect(-2, -12, 42, 44)
  expect map.areas[1].target == Rect(40, -12, 42, 44)
  expect map.too_small().map(entry => entry.control) == [0, 1]
}

test "two icons beside cards meet in the middle of their gap, and both fit" {
  icons: List<Rect> = [Rect(12, 46, 12, 12), Rect(6, 8, 20, 20)]
  cards = [Rect(-6, -58, 50, 50), Rect(26, 32, 50, 50)]
  map = HitMap((icons + cards).map(bounds => Control { bounds }), 44)
  expect map.too_small() == []
  expect map.control_at(Point { x: 15, y: 36 }) == 1
  expect map.control_at(Point { x: 15, y: 37 }) == 0
}

// Squares that are just off some corners of the icons, and so wedge them in slots. None overlap.
fn random_jaws(edit rng: random.Rng, icons: [Rect], side: Int) -> List<Rect> {
  var jaws = List<Rect>()
  for icon in icons {
    for _ in 0..3 {
      x = if rng.below(2) == 0 {
        icon.left - side - rng.below(6)
      } else {
        icon.right + rng.below(6)
      }

      y = if rng.below(2) == 0 {
        icon.top - side - rng.below(6)
      } else {
        icon.bottom + rng.below(6)
      }

      jaw = Rect(x, y, side, side)
      if not jaws.any(other => other.overlaps(jaw)) { jaws.push(jaw) }
    }
  }

  jaws
}

test "a control that never grows affects its neighbors just as a cover does" (seed: u32) {
  var rng = random.new(seed)
  (side, is_pinned) = each((44, false), (30, true))
  is_risky = each(false, true)
  for _ in 0..10 {
    icons = List.filled_by(3, _ => Rect(rng.below(80), rng.below(80), 20, 20))
    jaws = random_jaws(edit rng, icons, side)
    controls = icons.map(bounds => Control { bounds, is_risky })
    var cards = jaws.map(bounds => Control { bounds, layer: 1, is_risky })
    if is_pinned {
      for edit card in cards { card.clip = card.bounds }
    }

    covers = jaws.map(bounds => Cover { bounds, layer: 1 })
    expect targets(HitMap(controls + cards, 44))[..icons.size]
      == targets(HitMap(controls, 44, covers))
  }
}

// The second icon is 8 pixels across from the first and 22 down, and their targets meet halfway
// down.
test "a rival off a corner doesn't step aside once it's on its own half" {
  squeezed = Control { bounds: Rect(43, 48, 22, 14), clip: Rect(0, 45, 200, 200) }
  map = HitMap([squeezed, Control { bounds: Rect(73, 84, 15, 18) }], 44)
  expect map.areas[0].target == Rect(32, 45, 44, 28)
  expect map.areas[1].target == Rect(58, 73, 44, 44)
}

test "a rival gives a half back at any scale, and in the far corners of the plane" {
  (scale, origin) = each((1400, 0), (1, -(1 << 59)), (1, (1 << 59) - 90))
  [a, b, c, clip] = [(34, 58, 12, 30), (40, 22, 16, 12), (8, 22, 20, 30), (0, 0, 90, 90)].map(
    ((x, y, width, height)) => Rect(
      origin + x * scale,
      origin + y * scale,
      width * scale,
      height * scale,
    )
  ) else panic("there are four")
  map = HitMap([a, b, c].map(bounds => Control { bounds, clip }), 44 * scale)
  expect map.too_small() == [TooSmall { control: 2, width: 34 * scale, height: 44 * scale }]
}
