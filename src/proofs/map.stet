// Why the steps of HitMap.new add up to its claims.

part of touchtargets

proof fn areas_keep_the_rules(
  areas: [HitArea],
  controls: [Control],
  covers: [Cover],
  visible_parts: [List<Rect>],
  plots: [Plot],
  targets: [Rect],
  minimum: MinimumSize,
) {
  require are_made_from(areas, controls, covers, visible_parts, targets),
    growth.is_division(plots, targets)
  require every index, own in plots {
    own.is_survey_of(controls, covers, index, minimum)
      and own.anchors.is_empty() == visible_parts[index].is_empty()
  }

  // A target takes only from the backings that are open to it.
  claim every index, target in targets {
    every point: Point {
      if target.has(point) {
        not visible_parts[index].is_empty() and every owner in 0..controls.size {
          if rules.backing_shows(controls, covers, owner, point) {
            rules.may_grow_over(controls, index, owner) and not controls[index].is_risky
          }
        }
      }
    }
  }

  // So a backing's owner is left with all of it that's in no target.
  claim every index in 0..controls.size {
    every point: Point {
      scene.is_in_backing_part(controls, covers, index, targets, point)
        == rules.is_left_over(controls, covers, targets_of(areas), index, point)
    }
  }

  // Each control may have every point of its area.
  claim every index, area in areas {
    every point: Point {
      if area.has(point) {
        rules.may_take(controls, covers, index, point)
          and (not controls[index].is_risky
            or rules.beats_safe_controls(controls, covers, index, point))
      }
    }
  } by {
    if not rules.backing_shows(controls, covers, index, point) {
      target_lemmas.keeps_rules(plots[index], targets[index], controls, covers, index, point)
    }
  }
}

proof fn targets_are_good(
  areas: [HitArea],
  controls: [Control],
  covers: [Cover],
  plots: [Plot],
  targets: [Rect],
  minimum: MinimumSize,
) {
  require areas.size == controls.size, plots.size == controls.size
  require growth.are_anchors_reserved(plots), growth.is_division(plots, targets)
  require growth.is_fully_grown(
    plots,
    growth.first_targets(plots, minimum),
    growth.without_risky_growth(plots, minimum),
    targets,
    minimum,
  )
  require every index, own in plots {
    own.is_survey_of(controls, covers, index, minimum)
      and areas[index].target == if own.anchors.is_empty() { none } else { some(targets[index]) }
  }

  claim every index, own in plots {
    if not own.anchors.is_empty() {
      target_lemmas.is_good_target(
        controls,
        covers,
        targets_of(areas),
        index,
        targets[index],
        minimum,
      )
    }
  } by {
    first = growth.first_targets(plots, minimum)
    before = growth.without_risky_growth(plots, minimum)
    target_lemmas.target_is_good(
      plots,
      first,
      before,
      targets,
      targets_of(areas),
      controls,
      covers,
      index,
      minimum,
    )
  }
}
