// Checks a chart under 3,000 bars, and that it takes at most ten times as long as the bars alone.

import random
import touchtargets { Control, HitMap, Point, Rect }
import ./support/shapes { transposed }
import ./support/timing

const chart = Rect(0, 0, 12_000, 1000)

fn bars(heights: [Int]) -> List<Rect> {
  List.filled_by(heights.size, at => Rect(4 * at, 1000 - heights[at], 3, heights[at]))
}

fn controls_at(rects: [Rect]) -> List<Control> { rects.map(bounds => Control { bounds }) }

fn is_quick(name: Str, rects: [Rect]) -> Bool {
  controls = controls_at(rects)
  (alone, charted) = timing.best_times(controls[1..], controls, turns: 3)
  Console.print("{name} took {alone}, and {charted} on a chart.")
  charted <= alone * 10
}

fn has_right_answers(map: HitMap) -> Bool {
  taps = [(3, 999, 0), (11_996, 90, 0), (4, 999, 2), (11_996, 91, 3000)]
  map.areas[0].target == Rect(0, 0, 12_000, 91)
    and map.too_small().map(entry => Int(entry.control)) == List.filled_by(2999, at => at + 2)
    and taps.all(((x, y, control)) => map.control_at(Point { x, y }) == control)
}

fn main() -> u8 {
  var rng = random.new(1)
  rising = [chart] + bars(List.filled_by(3000, at => 10 + 900 * at / 3000))
  uneven = [chart] + bars(List.filled_by(3000, _ => 10 + rng.below(900)))
  if not has_right_answers(HitMap(controls_at(rising), 44)) {
    panic("the rising chart's answers are wrong")
  }

  are_quick = is_quick("Rising bars", rising)
    and is_quick("Rising bars on their side", rising.map(transposed))
    and is_quick("Random bars", uneven)
    and is_quick("Random bars on their side", uneven.map(transposed))
  if are_quick { 0 } else { 1 }
}
