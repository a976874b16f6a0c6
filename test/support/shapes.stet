// Shared by the scripts in test/ and the tests in tests/.

import touchtargets { Rect }

// Turns rows into columns, and columns into rows.
pub fn transposed(rect: Rect) -> Rect {
  Rect { left: rect.top, top: rect.left, right: rect.bottom, bottom: rect.right }
}
