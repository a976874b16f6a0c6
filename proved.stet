// Plain consequences of the claims on HitMap. The first two show that those claims' conditions can
// be met, so that the claims do make controls grow.

import ./src/rules
import ./touchtargets { Control, Cover, HitMap, MinimumSize, Point, Rect, Tolerance }

// Far enough from the ends of the plane to have room on every side.
const inland = Rect(-(1 << 58), -(1 << 58), 1 << 59, 1 << 59)

pub proof fn a_control_on_its_own_is_never_too_small(
  bounds: Rect,
  is_risky: Bool,
  minimum: MinimumSize,
) {
  require inland.contains(bounds), not bounds.is_empty()

  spec controls = [Control { bounds, is_risky }]
  spec map = HitMap(controls, minimum)

  claim map.areas[0].target is some(target)
    and target.contains(bounds)
    and rules.is_full_size(target, minimum)

  prove rules.shows(controls, [], 0, Point { x: bounds.left, y: bounds.top })
  only_view(controls, bounds)
  prove rules.could_have(controls, [], map.targets(), 0, bounds, padded(bounds, minimum))
}

pub proof fn a_control_has_half_of_the_gap_to_its_rival(
  own: Rect,
  rival: Rect,
  is_risky: Bool,
  margin: MinimumSize,
  minimum: MinimumSize,
) {
  require inland.contains(own), not own.is_empty(), margin <= minimum
  require own.right + 2 * margin <= rival.left

  spec controls = [Control { bounds: own, is_risky }, Control { bounds: rival, is_risky }]
  spec map = HitMap(controls, minimum)

  claim map.areas[0].target is some(target)
    and rules.comfort(padded(own, margin), minimum) <= rules.comfort(target, minimum)

  prove rules.shows(controls, [], 0, Point { x: own.left, y: own.top })
  only_view(controls, own)
  prove every view: Rect {
    if rules.is_view(controls, [], 1, view) { rival.left <= view.left }
  } by {
    prove rules.shows(controls, [], 1, Point { x: view.left, y: view.top })
  }

  prove rules.is_own_share(controls, [], map.targets(), 0, own, padded(own, margin))
}

pub proof fn no_tolerance_lifts_a_rule(
  controls: [Control],
  covers: [Cover],
  minimum: MinimumSize,
  tap: Point,
  tolerance: Tolerance,
) {
  spec map = HitMap(controls, minimum, covers)

  claim if map.control_at(tap, tolerance) is some(index) {
    rules.is_in_clip(controls[index], tap)
      and not rules.is_covered(controls[index], covers, tap)
      and (not controls[index].is_risky or rules.beats_safe_controls(controls, covers, index, tap))
  }

  if map.control_at(tap, tolerance) is some(index) and not map.areas[index].has(tap) {
    // The tap missed the area, so it was forgiven.
    prove any pixel: Point {
      rules.may_forgive(controls, covers, index, map.areas[index].pieces, tap, tolerance, pixel)
    }

    // A line that starts under a cover crosses it.
    prove every pixel: Point {
      if pixel != tap and rules.is_covered(controls[index], covers, tap) {
        rules.is_cut_off(controls[index], covers, tap, pixel)
      }
    } by {
      prove rules.offset(tap, tap, pixel) == 0
    }
  }
}

spec fn padded(rect: Rect, margin: MinimumSize) -> Rect {
  require inland.contains(rect)

  Rect {
    left: rect.left - margin,
    top: rect.top - margin,
    right: rect.right + margin,
    bottom: rect.bottom + margin,
  }
}

proof fn only_view(controls: [Control], bounds: Rect) {
  require controls.size > 0,
    controls[0].bounds == bounds,
    rules.shows_all_of(controls, [], 0, bounds)

  claim every rect: Rect { rules.is_view(controls, [], 0, rect) == (rect == bounds) }

  prove every rect: Rect {
    if rules.shows_all_of(controls, [], 0, rect) { bounds.contains(rect) }
  } by {
    prove rules.shows(controls, [], 0, Point { x: rect.left, y: rect.top })
    prove rules.shows(controls, [], 0, Point { x: rect.right - 1, y: rect.bottom - 1 })
  }
}
