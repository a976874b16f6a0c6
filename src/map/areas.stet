// Puts each hit area together, once the targets have grown. That includes step 7 of README.md.

part of touchtargets

// Gives each control its target, the rest of its visible part, and what's left of its backing.
fn hit_areas(
  controls: [Control],
  covers: [Cover],
  visible_parts: [List<Rect>],
  targets: [Rect],
) -> List<HitArea> {
  require visible_parts.size == controls.size, targets.size == controls.size
  proved require scene.are_visible_parts(visible_parts, controls, covers)
  proved require every pieces in visible_parts { region.are_apart(pieces) }

  claim are_made_from(result, controls, covers, visible_parts, targets)
  claim every area in result { region.are_apart(area.pieces) }

  List.filled_by(controls.size, at => {
    hit_area(visible_parts[at], targets[at], scene.backing_part(controls, covers, at, targets))
  })
}

fn hit_area(visible: [Rect], target: Rect, leftover: [Rect]) -> HitArea {
  proved require region.are_apart(visible), region.are_apart(leftover)
  proved require every point: Point {
    if region.has(leftover, point) { not region.has(visible, point) and not target.has(point) }
  }

  claim result.target == if visible.is_empty() { none } else { some(target) }
  claim every point: Point {
    result.has(point)
      == (region.has(leftover, point)
        or (not visible.is_empty() and (region.has(visible, point) or target.has(point))))
  }

  claim region.are_apart(result.pieces)

  if visible.is_empty() { return HitArea { target: none, pieces: leftover } }

  var pieces = region.without(visible, target)
  pieces.push(target)
  pieces.extend(leftover)
  HitArea { target, pieces }
}

spec fn are_made_from(
  areas: [HitArea],
  controls: [Control],
  covers: [Cover],
  visible_parts: [List<Rect>],
  targets: [Rect],
) -> Bool {
  areas.size == controls.size
    and visible_parts.size == controls.size
    and targets.size == controls.size
    and every index, area in areas {
      area.target == (if visible_parts[index].is_empty() { none } else { some(targets[index]) })
        and every point: Point {
          area.has(point)
            == (rules.shows(controls, covers, index, point)
              or (area.target is some(target) and target.has(point))
              or scene.is_in_backing_part(controls, covers, index, targets, point))
        }
    }
}

// Whether an area is just its visible part, a target that overlaps that, and the part of its
// backing that's in no target.
spec fn HitArea.is_joined(
  self,
  controls: [Control],
  covers: [Cover],
  targets: [Rect?],
  index: Int,
) -> Bool {
  target = @target else return every point: Point {
    @has(point) == rules.is_left_over(controls, covers, targets, index, point)
  }

  rules.shows_within(controls, covers, index, target) and every point: Point {
    @has(point)
      == (target.has(point)
        or rules.shows(controls, covers, index, point)
        or rules.is_left_over(controls, covers, targets, index, point))
  }
}

internal spec fn HitMap.targets(self) -> [Rect?] { targets_of(@areas) }

spec fn targets_of(areas: [HitArea]) -> [Rect?] { areas.map(area => area.target) }
