// The words of the specification, defined a pixel at a time. Only claims use these, and they share
// nothing with the code that they judge, apart from Rect.has.

import ./geometry { Point }
import ./scene { Control, Cover }

pub spec fn is_drawn_at(control: Control, point: Point) -> Bool {
  control.bounds.has(point) and control.clip.has(point)
}

pub spec fn is_covered(control: Control, covers: [Cover], point: Point) -> Bool {
  any cover in covers { cover.layer > control.layer and cover.bounds.has(point) }
}

pub spec fn is_behind_another(controls: [Control], index: Int, point: Point) -> Bool {
  0 <= index < controls.size and any at, other in controls {
    is_drawn_at(other, point)
      and (other.layer > controls[index].layer
        or (other.layer == controls[index].layer and at > index))
  }
}

// Whether a point is on a control's visible part.
pub spec fn shows(controls: [Control], covers: [Cover], index: Int, point: Point) -> Bool {
  0 <= index < controls.size
    and is_drawn_at(controls[index], point)
    and not is_covered(controls[index], covers, point)
    and not is_behind_another(controls, index, point)
}
