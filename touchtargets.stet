// Grows small controls into larger, invisible hit areas. This file is the interface and its claims.
// Their words are defined in src/rules.stet and in src/map/, which also has the workings.

pub module

part src/map/areas, src/map/misses, src/map/report, src/proofs/map

import ./src/distance
import ./src/fit
import ./src/forgiveness
import ./src/geometry
import ./src/growth
import ./src/proofs/target_lemmas
import ./src/plot { Plot }
import ./src/region
import ./src/rules
import ./src/scene

pub type Coordinate = geometry.Coordinate
pub type Length = geometry.Length
pub type Point = geometry.Point
pub type Rect = geometry.Rect
pub type Control = scene.Control
pub type Cover = scene.Cover
pub type MinimumSize = plot.MinimumSize
pub type Tolerance = forgiveness.Tolerance
pub type Layout = scene.Layout

// Where one control can be tapped.
pub data HitArea {
  // The rectangle that the control grew to, or none if its bounds are hidden or empty.
  target: Rect?,
  // The whole area, as rectangles that don't overlap. That's the target, the rest of the visible
  // part if something in front leaves that an uneven shape, and what's left of the backing.
  pieces: List<Rect>,
}

pub fn HitArea.has(self, point: Point) -> Bool {
  claim result == region.has(@pieces, point)

  @pieces.any(piece => piece.has(point))
}

// The hit areas of one screen. A control is known by its index in the list that the map was made
// from, and its area has the same index.
pub type HitMap {
  pub readonly minimum_size: MinimumSize,
  pub readonly areas: List<HitArea>,
  // For each control. With a private field, callers couldn't compare maps or use them as keys.
  pub readonly has_backing: List<Bool>,
  pub readonly layout: Layout,
} where has_backing.size == areas.size and layout.controls.size == areas.size
  // Hit areas never overlap.
  claim every index, area in @areas {
    every at, other in @areas {
      every point: Point {
        if area.has(point) and other.has(point) { at == index }
      }
    }
  }
  // Nor do the pieces of one area.
  claim every area in @areas { region.are_apart(area.pieces) }
  // A control with empty bounds has no target.
  claim every index, area in @areas {
    if @layout.controls[index].bounds.is_empty() { area.target is none }
  }

// Grows each control toward a square of the minimum size.
pub fn HitMap.new(controls: [Control], minimum_size: MinimumSize, covers: [Cover] = []) -> HitMap {
  claim terminates
  claim never panics
  claim result.minimum_size == minimum_size and result.areas.size == controls.size
  claim identical(result.layout.controls, controls) and identical(result.layout.covers, covers)
  claim every index, control in controls {
    result.has_backing[index] == (control.backing is not none)
  }

  // A point on a control's visible part always belongs to that control.
  claim every index, area in result.areas {
    every point: Point {
      if rules.shows(controls, covers, index, point) { area.has(point) }
    }
  }

  // A tap on a backing that shows goes to its owner, or to a safe control that sits on it.
  claim every owner in 0..controls.size {
    every point: Point {
      if rules.backing_shows(controls, covers, owner, point) {
        any index, area in result.areas {
          area.has(point)
            and not controls[index].is_risky
            and rules.may_grow_over(controls, index, owner)
        }
      }
    }
  }

  // No area is outside its clip, under a cover or on a backing that's closed to it, and no risky
  // one is on a safe one's side of a gap.
  claim every index, area in result.areas {
    every point: Point {
      if area.has(point) { rules.may_take(controls, covers, index, point) }
    }
  }

  // A tap goes to a risky control only if it's nearer to that than to any safe one or backing.
  claim every index, area in result.areas {
    every point: Point {
      if area.has(point) and controls[index].is_risky {
        rules.beats_safe_controls(controls, covers, index, point)
      }
    }
  }

  // All growth is in one rectangle that the control owns and shows in, so it can't jump a cover.
  // Besides that and its visible part, it has just what no target took of its backing.
  claim every index, area in result.areas {
    area.is_joined(controls, covers, result.targets(), index)
  }

  // A target contains a whole view, outgrows it only to reach the minimum, and is no worse than
  // any rectangle that can be seen of the control.
  claim every index, area in result.areas {
    if area.target is some(target) {
      rules.is_well_sized(controls, covers, index, target, minimum_size)
    }
  }

  // A control is too small only if there was no room for it, and has the best target that there's
  // room for. For a safe one, that counts all the space that risky ones grew into.
  claim every index, area in result.areas {
    if area.target is some(target) {
      rules.had_no_more_room(controls, covers, result.targets(), index, target, minimum_size)
    }
  }

  // A control does at least as well as it could on its own half of every gap.
  claim every index, area in result.areas {
    if area.target is some(target) {
      rules.got_half_of_every_gap(controls, covers, result.targets(), index, target, minimum_size)
    }
  }

  // No control is left too small by a rival that's past the middle of their gap, and could give
  // the space back at no cost.
  claim every index, area in result.areas {
    if area.target is some(target) {
      rules.has_nothing_to_get_back(controls, covers, result.targets(), index, target, minimum_size)
    }
  }

  // A control in full view has its centered rectangle, if that's free.
  claim every index, area in result.areas {
    if area.target is some(target) {
      rules.is_centered_if_free(controls, covers, result.targets(), index, target, minimum_size)
    }
  }

  visible_parts = List.filled_by(controls.size, at => scene.visible_part(controls, covers, at))
  layout = scene.layout_of(controls, covers, visible_parts)
  plots = List.filled_by(controls.size, at => plot.survey(layout, visible_parts, at, minimum_size))
  targets = growth.grow(plots, minimum_size)
  areas = hit_areas(controls, covers, visible_parts, targets)
  has_backing = controls.map(control => control.backing is not none)

  proof areas_keep_the_rules(areas, controls, covers, visible_parts, plots, targets, minimum_size)
  proof targets_are_good(areas, controls, covers, plots, targets, minimum_size)
  HitMap { minimum_size, areas, has_backing, layout }
}

// Returns the index of the control that a tap belongs to. One that misses every area goes to the
// nearest within the tolerance. But no control gets a tap outside its clip or through a cover, and
// a risky one gets none that's as near to a safe one.
pub fn HitMap.control_at(self, point: Point, tolerance: Tolerance = 0) -> Size? {
  claim never panics
  claim every index, area in @areas {
    if tolerance == 0 { area.has(point) == (result == index) }
  }

  claim if result is some(index) { index < @areas.size }

  // A tap in an area goes to its control, whatever the tolerance.
  claim every index, area in @areas {
    if area.has(point) { result == index }
  }

  // No tap goes to a control whose area is farther away than the tolerance.
  claim if result is some(index) {
    any pixel: Point {
      @areas[index].has(pixel) and rules.squared_distance(point, pixel) <= tolerance * tolerance
    }
  }

  // Any other tap goes to the nearest control that may have it, if there is one.
  claim @areas.any(area => area.has(point)) or @is_winner(result, point, tolerance, @areas.size)

  hit = @areas.find_where(area => area.has(point))
  if hit is not none or tolerance == 0 or not distance.is_measurable(point) { return hit }

  @forgive(point, tolerance)
}

// A control that's too narrow or too short, and the size that it did reach. That's the size of its
// target, or if it's all backing, of the roomiest rectangle in its area.
pub data TooSmall { control: Size, width: Length, height: Length }

// Lists the controls that are too small for a finger, in order. There are two kinds:
// - One whose target is below the minimum size, unless it has a backing and its area holds a square
//   of that size.
// - One with empty bounds, whose backing shows but whose area holds no such square.
//
// A hidden control isn't listed, since nobody aims at it.
pub fn HitMap.too_small(self) -> List<TooSmall> {
  claim never panics
  claim every index, area in @areas {
    if area.target is some(target)
        and min(target.right - target.left, target.bottom - target.top) < @minimum_size
        and not (@has_backing[index] and area.holds_square(@minimum_size)) {
      result.any(entry => entry.control == index)
    }
  }

  // One that's all backing is listed if no finger fits in its area.
  claim every index, area in @areas {
    if rules.is_all_backing(@layout.controls, @layout.covers, index)
        and not area.holds_square(@minimum_size) {
      result.any(entry => entry.control == index)
    }
  }

  claim every entry in result {
    @areas.get(entry.control) is some(area)
      and if area.target is some(target) {
        entry.width == target.right - target.left
          and entry.height == target.bottom - target.top
          and (entry.width < @minimum_size or entry.height < @minimum_size)
          and not (@has_backing[entry.control] and area.holds_square(@minimum_size))
      } else {
        rules.is_all_backing(@layout.controls, @layout.covers, entry.control)
          and not area.holds_square(@minimum_size)
          and area.is_roomiest(entry.width, entry.height, @minimum_size)
      }
  }

  // They're in the order of the controls, so none is listed twice.
  claim every at, entry in result {
    every earlier in result[..at] { earlier.control < entry.control }
  }

  var report = List<TooSmall>()
  for control, area in @areas {
    if not @is_too_small(control) { continue }
    rect = area.target else area.roomiest(@minimum_size)
    report.push(TooSmall { control, width: rect.width(), height: rect.height() })
  }

  report
}
