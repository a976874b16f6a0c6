# touchtargets
A Stet package that grows small controls into larger, invisible hit areas. It shares out the space between them, says which control a tap belongs to, and lists those that are still too small.

## Using it
Add it with `stet add PATH/TO/THIS/FOLDER ui/touchtargets`.

```stet
import ui/touchtargets { Control, HitMap, Point, Rect, TooSmall }

test "two icons in a toolbar" {
  toolbar = Rect(0, 0, 80, 48)  // x, y, width and height
  save = Control { bounds: Rect(4, 14, 20, 20), clip: toolbar }
  delete = Control { bounds: Rect(50, 14, 20, 20), clip: toolbar, is_risky: true }
  map = HitMap([save, delete], minimum_size: 44)

  // Save is blocked on its left, so it borrows on its right, and Delete gives way.
  expect map.areas[0].target == Rect(0, 2, 44, 44)
  expect map.control_at(Point { x: 40, y: 24 }) == 0
  expect map.too_small() == [TooSmall { control: 1, width: 36, height: 44 }]
}
```

demo/main.stet is a whole program to start from, with layers and a cover. `stet build demo/main.stet -o tmp/demo` builds it.

| Name | What it is |
|-|-|
| `Control { bounds, layer, clip, is_risky }` | Something to tap. By default it's safe, on layer 0, and has no clip. Give it the screen as its clip if it has no other, or it may grow off the screen. |
| `Cover { bounds, layer }` | A sheet, a bar or another surface that hides and blocks the controls on lower layers. |
| `HitMap(controls, minimum_size, covers)` | Works out the areas. `covers` is optional. Make a new map when the layout changes. |
| `map.areas[i].target` | The rectangle that control `i` grew to, or none if it's hidden. |
| `map.areas[i].pieces` | Its whole hit area, as rectangles: the target, and the rest of what shows of a partly hidden control. |
| `map.control_at(point)` | The index of the control that a tap belongs to, or none. |
| `map.too_small()` | The visible controls whose target is narrower or shorter than the minimum, with the size that each reached. |

Numbers are whole pixels, so pass device pixels if your layout has fractions. A `Rect` has its left and top edges but not its right and bottom ones. The minimum size is from 1 to 65,535, and coordinates are within ±2^59. A number out of range, or a negative width or height, panics where it's passed in.

## How areas grow
1. Each safe control grows at the same speed on all sides until it's the minimum size, so rivals meet in the middle of a gap. When one side is blocked, the other carries on.
2. One that's still too small moves to the best free rectangle around it, if there's a better one. It never pushes a neighbor aside.
3. Risky controls then do the same in what's left, but take only pixels that are nearer to them than to any safe control.

## What's proved
For every screen that a map is returned for:
- No point is in two controls' areas, and `control_at` returns the control whose area has the point, if any does.
- A point on a control's visible part belongs to that control.
- No area has a point outside its clip, or under a cover on a higher layer. All that it gains is in one rectangle that it owns and that overlaps its visible part, so it can't jump across a cover.
- A risky control gets no point between itself and a safe control's visible part that's on the safe one's half of the gap.
- `too_small` lists just the controls whose target is below the minimum, with their sizes.

Making a map is also proved to end. src/rules.stet defines the words in these claims.

## What's only tested
- How far areas grow: that gaps are halved, that free sides are borrowed from, and that a safe control in full view is reported only if no free rectangle of the minimum size fits around it.
- That safe controls get just the areas that they would if the risky ones couldn't grow.
- That one area's pieces don't overlap each other, and that the order of the lists decides only what's in front.
- That nothing panics on numbers in range. Indexes and sums are checked at run time.

## Speed
With a minimum of 44, a map took about 2 ms for 200 crowded controls, 20 ms for 1,000 and 1 s for 10,000, and up to four times that with a tappable backdrop under them all. The time grows with the square of the number of visible controls, and with the minimum size: 1,000 controls took 60 ms at 132, and 23 s at 65,535. Controls that are scrolled out of their clip cost little. A tap scans the areas, which took about 2 µs for 1,000.
