// Finds the hit areas of a mail app's screen, tries some taps, and lists what needs more room.

import touchtargets { Control, Cover, HitMap, Point, Rect }

data Widget { name: Text, control: Control }

const toolbar = Rect(0, 0, 320, 48)
const page = Rect(0, 48, 320, 432)
const snackbar = Rect(0, 432, 320, 48)

const widgets = [
  Widget { name: "Back", control: Control { bounds: Rect(4, 14, 20, 20), clip: toolbar } },
  Widget { name: "Archive", control: Control { bounds: Rect(208, 14, 20, 20), clip: toolbar } },
  Widget {
    name: "Delete",
    control: Control { bounds: Rect(248, 14, 20, 20), clip: toolbar, is_risky: true },
  },
  Widget { name: "More", control: Control { bounds: Rect(288, 14, 20, 20), clip: toolbar } },
  Widget { name: "Reply", control: Control { bounds: Rect(16, 412, 60, 16), clip: page } },
  Widget {
    name: "Undo",
    control: Control { bounds: Rect(260, 448, 40, 16), layer: 1, clip: snackbar },
  },
]

fn main() {
  // Make a new map whenever the layout changes, and keep it for the taps in between.
  map = HitMap(widgets.map(widget => widget.control), minimum_size: 44, covers: [
    Cover { bounds: snackbar, layer: 1 },
  ])

  for (x, y) in [(40, 40), (239, 24), (250, 24), (30, 390), (30, 433)] {
    name = map.control_at(Point { x, y }).map(index => widgets[index].name) else "nothing"
    Console.print("A tap at {x}, {y} hits {name}.")
  }

  for entry in map.too_small() {
    Console.print("{widgets[entry.control].name} is too small: {entry.width} by {entry.height}.")
  }
}
