# touchtargets
A Stet package that grows small controls into larger, invisible hit areas. It shares out the space between them, says which control a tap belongs to, and lists those that are still too small.

## Using it
Add it with `stet add PATH/TO/THIS/FOLDER ui/touchtargets`.

```stet
import ui/touchtargets { Control, HitMap, Point, Rect, TooSmall }

test "two icons in a toolbar" {
  toolbar = Rect(0, 0, 80, 48)  // x, y, width and height
  save = Control { bounds: Rect(4, 14, 20, 20), clip: toolbar }
  delete = Control { bounds: Rect(50, 14, 20, 20), clip: toolbar, is_risky: true }
  map = HitMap([save, delete], minimum_size: 44)

  // Save is blocked on its left, so it borrows on its right, and Delete gives way.
  expect map.areas[0].target == Rect(0, 2, 44, 44)
  expect map.control_at(Point { x: 40, y: 24 }) == 0
  expect map.too_small() == [TooSmall { control: 1, width: 36, height: 44 }]
}
```

demo/main.stet is a whole program to start from, with layers and a cover. `stet build demo/main.stet -o tmp/demo` builds it.

| Name | What it is |
|-|-|
| `Control { bounds, layer, clip, is_risky, backing }` | Something to tap. By default it's safe, on layer 0, and has no clip or backing. Give it the screen as its clip if it has no other, or it may grow off the screen. |
| `Cover { bounds, layer }` | A sheet, a bar or another surface that hides and blocks the controls on lower layers. |
| `HitMap(controls, minimum_size, covers)` | Works out the areas. `covers` is optional. Make a new map when the layout changes. |
| `map.areas[i].target` | The rectangle that control `i` grew to, or none if its bounds are hidden or empty. |
| `map.areas[i].pieces` | Its whole hit area, as rectangles: the target, the rest of what shows of a partly hidden control, and what's left of its backing. |
| `map.has_backing[i]` | Whether control `i` was given a backing. |
| `map.layout` | The controls and covers that the map was made from, and what shows of each control. Maps with different layouts aren't equal. |
| `map.control_at(point, tolerance)` | The index of the control that a tap belongs to, or none. `tolerance` is how far it may miss, and is 0 by default. |
| `map.too_small()` | The visible controls whose target is narrower or shorter than the minimum, in order, with the size that each reached. One with a backing is left out if its whole area holds a square of the minimum size. One with empty bounds is listed if its backing shows and its area holds no such square. |

Numbers are whole pixels, so pass device pixels if your layout has fractions. A `Rect` has its left and top edges but not its right and bottom ones. The minimum size is from 1 to 65,535, a tolerance is from 0 to 65,535, and coordinates are within ±2^59. A number out of range, a negative width or height, or a backing on a risky control panics where it's passed in.

## Buttons on a row or a card
A button never grows over another control's visible part. To offer it room, pass the row as a *backing*, which is a rectangle of tappable background.

```stet
import ui/touchtargets { Control, HitMap, Point, Rect }

test "a star on a mail row" {
  screen = Rect(0, 0, 390, 844)
  row = Control { bounds: Rect(16, 22, 240, 20), backing: Rect(0, 0, 390, 64), clip: screen }
  star = Control { bounds: Rect(310, 22, 20, 20), clip: screen }
  map = HitMap([row, star], minimum_size: 44)

  // The star grows over the row, and the row keeps the rest.
  expect map.areas[1].target == Rect(298, 10, 44, 44)
  expect map.control_at(Point { x: 300, y: 12 }) == 1
  expect map.control_at(Point { x: 297, y: 12 }) == 0
  expect map.too_small() == []
}
```

**Choose as the row's bounds just what must stay its own,** such as its label, and give the whole row as the backing.
- Don't stretch the bounds under or up to a button, since it can't grow over them. The row grows from its bounds too, and gaps are measured from them.
- If nothing has to stay its own, as with a scrim or a map, give it empty bounds. It gets whatever its buttons leave, and has no target. If no square of the minimum size is left, it's reported with the size of the rectangle that holds most of one, or as 0 by 0 if nothing is left.
- List the row before its buttons, or put it on a lower layer. Otherwise its backing hides them.

A backing has its control's layer and clip. A control *sits on* it if it's in front, and its bounds overlap the backing within that clip. Only the owner and the safe controls that sit on a backing may grow where it shows, so a star takes no taps from the next row, and a Delete in the middle of a row doesn't grow at all.

## What to clip
- **A control grows in full from a sliver.** A Delete with one row of pixels showing can get a whole invisible target, so clip it to what shows of its row.
- **A backing isn't a cover.** A sticky header's button can grow past the header's backing, over a row that has scrolled under it, so clip it to its header. Nor does a backing stop a forgiven tap from crossing it.

## Forgiving a tap that just misses
A thumb misses by more than a stylus does, so each tap can have its own *tolerance*, with no new map.

```stet
import ui/touchtargets { Control, HitMap, Point, Rect }

test "a thumb just misses an icon" {
  map = HitMap([Control { bounds: Rect(100, 100, 20, 20) }], minimum_size: 44)
  expect map.areas[0].target == Rect(88, 88, 44, 44)

  // The area's last column is 131, so this tap misses by 8.
  tap = Point { x: 139, y: 110 }
  expect map.control_at(tap) is none
  expect map.control_at(tap, tolerance: 7) is none
  expect map.control_at(tap, tolerance: 8) == 0
}
```

A tap in an area always goes to its control. Any other goes to the nearest area within the tolerance, in a straight line to its nearest pixel. A tie goes to the higher layer, and then to the later control.

**A tolerance doesn't lift the other rules.** A control is passed over, for the next nearest within the tolerance, if:
- The tap is outside its clip.
- A cover on a higher layer is over the tap, or on the line from it to the area. So a tap on a sheet never goes to the scrim behind it.
- It's risky, and the tap is as near to what shows of a safe control or a backing as to its own visible part.

## How areas grow
1. Each safe control grows at the same speed on all sides until it's the minimum size, so rivals meet in the middle of a gap. When one side is blocked, the other carries on.
2. One that's still too small moves to the best free rectangle around it, if there's a better one.
3. One that would do better on its own half of every gap takes its half back, and the rivals that were there grow again. A control that never grows, such as a large card, keeps no half.
4. One that's still too small gets back what it can use of its half of any one gap, if the rival there can have as good a target elsewhere. No rival has to give up its own half.
5. A control in full view moves to its centered rectangle, if that's free. Steps 2, 4 and 5 repeat until nothing moves.
6. Risky controls then do the same in what's left, but take only pixels that are nearer to them than to any safe control or backing. So one that's close beside a larger safe control can't spread far along it, and may be reported.
7. What's left of each backing goes to its owner.

## What's proved
These hold for every screen. A *view* of a control is a rectangle of its visible part that no larger one contains, so a control with nothing in front of it has just one. A backing isn't part of the visible part. One rectangle is *better* than another if it holds more of a minimum-sized square.

**Who gets a tap**
- No point is in two controls' areas, or in two pieces of one, and `control_at` returns the control whose area has the point, if any does, whatever the tolerance.
- No tap goes to a control whose area is farther away than the tolerance, so without one a miss goes to nobody.
- A miss goes to the nearest area within the tolerance, leaving out the controls that are passed over for a clip, a cover or being risky. A tie goes to the higher layer, and then to the later control. A miss goes to nobody only if no control is left.
- With any tolerance, no control gets a tap that's outside its clip, or under a cover on a higher layer.
- A point on a control's visible part belongs to that control.
- A tap on a backing that shows goes to its owner, or to a safe control that sits on it. The owner gets all of it that's in no other control's target.
- No area has a point outside its clip, or under a cover on a higher layer. Apart from its own backing, all that it gains is in one rectangle that it owns and that overlaps its visible part, so it can't jump across a cover.

**Risky controls**
- With any tolerance, a tap goes to a risky control only if it's nearer, in a straight line, to that control's visible part than to any safe control's, and than to any backing that shows. So it gets nothing on a safe one's half of a gap.
- Their growth costs a safe control no room. Even if they gave it all back, no safe control would have room for a better target around any of its views.

**How far areas grow**
- A target contains a whole view, and is wider or taller than that only to reach the minimum. No visible rectangle of the control is better.
- A control is too small only if no full-size rectangle around any of its views is free, on whichever side the room is, and then no free one is better than its target. A rectangle is free if it's inside the clip, and off covers, other controls' visible parts and targets, and backings that it may not grow over. For a risky control, it also has to be all nearer to that view than to any safe control or backing.
- Rivals should share a gap evenly, and part of that is proved. A target is no worse than any rectangle around one of its control's views that keeps to its own half of *every gap at once*, and would be free if its rivals hadn't grown. Its rivals are the other controls of its kind, safe or risky.
- No control could get a better target by taking what one rival holds past the middle of their gap, while that rival moves to a target that's as good and no other control moves. NOTES.md says where the middle is.
- A control with nothing in front of it has its centered full-size rectangle, if that's free.

**The report**
- `too_small` lists controls in order, and once each.
- One with a target is listed, with that target's size, just if it's below the minimum. But one with a backing is left out if its area holds a square of the minimum size.
- One with no target is listed just if its bounds are empty, some of its backing shows, and its area holds no such square. Its size is that of the best rectangle in its area, and of equals the widest and then the tallest, or 0 by 0 if it has no area.

Making a map always ends, and making one, `control_at` and `too_small` never panic.

**Where the proofs stop.** The claims are in touchtargets.stet and proved.stet, and src/rules.stet defines their words. They trust Stet's standard library, and that memory doesn't run out. "Free" takes the neighbors' targets as they ended up, so moving several controls at once might do better.

The proofs don't say where a target lies if its centered rectangle isn't free. Nor do they say that a gap is halved if the rival has no room elsewhere. Then a control is only promised half of every gap at once, which can be very little:
- A rival that's off a corner limits the rectangle both across and down, to half of the larger gap.
- Gaps are measured from all of a control's views together. If it has several, as when a rival overlaps its corner, there may be no such rectangle, and then that promises nothing.

## What's only tested
- That rivals meet in the middle of a gap, and that none gives up its own half for a neighbor. That's tested exactly on random rows and columns of unequal controls, and by examples in two dimensions, where they don't always meet in the middle.
- That a control which never grows affects its rivals' targets just as a cover would.
- That safe controls get exactly the areas that they would if the risky ones were clipped to their bounds. What's proved is that their targets are fixed before any risky one grows.
- How ties in growth are broken, as NOTES.md lists, and that the order of the lists decides only what's in front.
- That the claims' formula for a line crossing a cover agrees with a walk along the line.

The ranges of the numbers that you pass in, and that a risky control has no backing, are checked at run time.

## Speed
With a minimum of 44, a map took about 3 ms for 200 crowded controls, 20 ms for 1,000 and 1 s for 10,000. Controls that are scrolled out of their clip cost little. A tap scans the areas, which took 2 to 4 µs for 1,000. A miss with a tolerance took 10 to 15 µs, and 0.2 ms for 10,000.

The time grows with the square of the number of visible controls, and these add to it:
- **A larger minimum.** 1,000 controls took 70 ms at 132, and 7 s on a screen scaled up to 65,535.
- **Risky controls.** With half of them risky, a map took up to two and a half times as long at 44, and three and a half at 132. At 65,535, one that's hemmed in by safe controls can take a second on its own.
- **A backing.** One under 1,000 scattered pins took from one to two and a half times as long as the pins alone, and a little over three if they were all risky. test/speed.stet checks a typical case. It also adds several pieces for each pin, which a tap may have to scan.
- **Staggered rows that are too tight,** where many controls ask a rival for space that it can't spare. 400 controls took up to 10 ms.
- **A control that others cut into many pieces.** A chart under 3,000 bars took up to 0.5 s and 40 MB, where the bars alone took 0.1 s, and test/chart.stet checks its time. If many controls are cut up, the time grows with the cube: 125 thin rows under 125 thin columns took 0.6 s, or 2.5 s if they were packed tightly, and 500 under 500 took 45 s.

`too_small` searches the area of a control that has a backing and no full-size target. Under 1,000 pins that took 3 ms, and under 10,000 up to 0.7 s.
