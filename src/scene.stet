// What's on the screen, and how much of each control can be seen.

import ./geometry { Point, Rect }
import ./region
import ./rules

// Something that can be tapped. It's drawn over the controls on lower layers, and over those that
// come before it on its own layer.
pub data Control {
  bounds: Rect,
  layer: Int = 0,
  clip: Rect = geometry.everywhere,  // It's neither drawn nor tapped outside this.
  is_risky: Bool = false,
  // A tappable background, such as the control's row. It isn't part of the visible part.
  backing: Rect? = none,
} where not is_risky or backing is none, "a risky control can't have a backing"

// A surface, such as a sheet or a toolbar, that hides and blocks the controls on lower layers.
// The controls on its own layer sit on top of it.
pub data Cover { bounds: Rect, layer: Int }

// What a map remembers of its screen. With a private field, callers couldn't compare maps.
pub type Layout {
  pub readonly controls: List<Control>,
  pub readonly covers: List<Cover>,
  // For each control, its visible part and what shows of its backing.
  pub readonly seen: List<List<Rect>>,
} where seen.size == controls.size
  claim are_seen_parts(@seen, @controls, @covers)

spec fn are_seen_parts(seen: [List<Rect>], controls: [Control], covers: [Cover]) -> Bool {
  every index, pieces in seen {
    every point: Point {
      region.has(pieces, point) == rules.is_seen(controls, covers, index, point)
    }
  }
}

// Adds what shows of each control's backing to its visible part.
pub fn layout_of(controls: [Control], covers: [Cover], visible_parts: [List<Rect>]) -> Layout {
  require visible_parts.size == controls.size
  proved require are_visible_parts(visible_parts, controls, covers)

  claim identical(result.controls, controls) and identical(result.covers, covers)

  seen =
    List.filled_by(controls.size, at => visible_parts[at] + backing_part(controls, covers, at, []))
  Layout { controls, covers, seen }
}

// The rectangle that would be seen if nothing were in front of it.
internal fn Control.clipped_bounds(self) -> Rect { @bounds.intersection(@clip) }

// The same for its backing, which is empty if it has none.
internal fn Control.clipped_backing(self) -> Rect {
  (@backing else geometry.nowhere).intersection(@clip)
}

pub fn is_in_front(controls: [Control], index: Size, other: Size) -> Bool {
  require index < controls.size, other < controls.size

  (controls[index].layer, index) > (controls[other].layer, other)
}

// Whether a control may grow over a backing, which it may if it's the owner, or is safe and sits
// on it.
pub fn may_grow_over(controls: [Control], index: Size, owner: Size) -> Bool {
  require index < controls.size, owner < controls.size

  claim result == rules.may_grow_over(controls, index, owner) by {
    shared = controls[owner].clipped_backing().intersection(controls[index].bounds)
    prove shared.is_empty() or shared.has(shared.corner())
  }

  index == owner
    or (controls[owner].clipped_backing().overlaps(controls[index].bounds)
      and is_in_front(controls, index, owner)
      and not controls[index].is_risky)
}

// Returns the covers that are over a control's layer, and overlap a part of the screen.
pub fn covering(covers: [Cover], control: Control, extent: Rect) -> List<Rect> {
  claim every point: Point {
    if extent.has(point) {
      region.has(result, point) == rules.is_covered(control, covers, point)
    }
  }

  covers
    .filter(cover => cover.layer > control.layer and cover.bounds.overlaps(extent))
    .map(cover => cover.bounds)
}

// Returns the rectangles that hide some of a control's face, which is its bounds or its backing.
pub fn in_front_of(controls: [Control], covers: [Cover], index: Size, face: Rect) -> List<Rect> {
  require index < controls.size

  claim every point: Point {
    if face.has(point) {
      region.has(result, point)
        == (rules.is_covered(controls[index], covers, point)
          or rules.is_behind_another(controls, index, point))
    }
  }

  control = controls[index]
  var in_front = covering(covers, control, face)
  for at, other in controls {
    invariant every point: Point {
      if face.has(point) {
        region.has(in_front, point)
          == (rules.is_covered(control, covers, point) or any done in 0..at {
            (rules.is_drawn_at(controls[done], point) or rules.is_backed_at(controls[done], point))
              and rules.is_in_front(controls, done, index)
          })
      }
    }

    if other.bounds.overlaps(face) and is_in_front(controls, at, index) {
      in_front.push(other.clipped_bounds())
    }

    if other.backing is some(backing)
        and backing.overlaps(face)
        and is_in_front(controls, at, index) {
      in_front.push(other.clipped_backing())
    }
  }

  in_front
}

pub spec fn is_visible_part(
  pieces: [Rect],
  controls: [Control],
  covers: [Cover],
  index: Int,
) -> Bool {
  region.none_empty(pieces) and every point: Point {
    region.has(pieces, point) == rules.shows(controls, covers, index, point)
  }
}

pub spec fn are_visible_parts(visible: [List<Rect>], controls: [Control], covers: [Cover]) -> Bool {
  every index, pieces in visible { is_visible_part(pieces, controls, covers, index) }
}

// Returns what can be seen of a control, as rectangles that don't overlap.
pub fn visible_part(controls: [Control], covers: [Cover], index: Size) -> List<Rect> {
  require index < controls.size

  claim is_visible_part(result, controls, covers, index)
  claim region.are_apart(result)

  face = controls[index].clipped_bounds()
  if face.is_empty() { return [] }

  region.without_all(face, in_front_of(controls, covers, index, face))
}

pub spec fn is_in_backing_part(
  controls: [Control],
  covers: [Cover],
  index: Int,
  targets: [Rect],
  point: Point,
) -> Bool {
  rules.backing_shows(controls, covers, index, point) and not any at, target in targets {
    rules.may_grow_over(controls, at, index) and target.has(point)
  }
}

// Returns what shows of a control's backing, outside the targets that may have grown over it.
pub fn backing_part(
  controls: [Control],
  covers: [Cover],
  index: Size,
  targets: [Rect],
) -> List<Rect> {
  require index < controls.size, targets.size <= controls.size

  claim region.none_empty(result) and region.are_apart(result)
  claim every point: Point {
    region.has(result, point) == is_in_backing_part(controls, covers, index, targets, point)
  }

  face = controls[index].clipped_backing()
  if face.is_empty() { return [] }

  var holes = in_front_of(controls, covers, index, face)
  holes.push(controls[index].bounds)
  spec hidden = holes
  for at, target in targets {
    invariant every point: Point {
      region.has(holes, point)
        == (region.has(hidden, point) or any done in 0..at {
          rules.may_grow_over(controls, done, index) and targets[done].has(point)
        })
    }

    if may_grow_over(controls, at, index) { holes.push(target) }
  }

  region.without_all(face, holes)
}
