# touchtargets
A fingertip is far bigger than the icons and links that it aims for, and it hides them as it lands. So if a 20-pixel icon takes only the taps that fall on it, people will often miss it.

This Stet package gives each small control a larger, invisible *hit area*. You tell it where your controls are drawn and how large a square a finger needs. It shares out the space between them, says which control a tap belongs to, and lists the controls that are still too small, so that you can fix your layout.

Larger areas also make it easier to hit something by accident. So mark a control as *risky* if a stray tap on it would do harm, as with Delete. All the others are *safe*. Safe controls grow first, and a risky one gets a tap only if that's nearer to it than to any safe one.

## Getting started
In your own project, run `stet add PATH/TO/THIS/FOLDER ui/touchtargets`. Then save this program as toolbar.stet.

```stet
import ui/touchtargets { Control, HitMap, Point, Rect }

fn main() {
  toolbar = Rect(0, 0, 80, 48)  // x, y, width and height
  save = Control { bounds: Rect(4, 14, 20, 20), clip: toolbar }
  delete = Control { bounds: Rect(50, 14, 20, 20), clip: toolbar, is_risky: true }
  map = HitMap([save, delete], minimum_size: 44)

  // The map knows each control by its index in the list.
  names = ["Save", "Delete"]
  if map.control_at(Point { x: 40, y: 24 }) is some(index) {
    Console.print("The tap goes to {names[index]}.")
  }

  for entry in map.too_small() {
    Console.print("{names[entry.control]} is too small: {entry.width} by {entry.height}.")
  }
}
```

`stet run toolbar.stet` prints these lines.

```text
The tap goes to Save.
Delete is too small: 36 by 44.
```

The toolbar's edge blocks Save on its left, so it borrows room on its right, and Delete gives way. For a larger example, with layers and a cover, run `stet run demo/main.stet` in this folder.

## Describing a screen
`HitMap(controls, minimum_size, covers)` works out the areas, and you can leave the covers out. Make a new map whenever the layout changes, and keep it for the taps in between.

A `Control` is something to tap. Its `bounds` are the rectangle that it's drawn in, and its other fields are optional.
- `layer` is 0 by default. A control is in front of those on lower layers, and of those that are listed before it on its own.
- `clip` is a rectangle outside which it's neither drawn nor tapped. Give it the screen as its clip if it has no other, or it may grow off the screen.
- `is_risky` is false by default.
- `backing` is a tappable background, such as its row. See "Buttons on a row or a card" below.

A `Cover { bounds, layer }` is a sheet, a bar or another surface that hides and blocks the controls on lower layers. A control's *visible part* is what's left of its bounds inside its clip, with nothing in front.

Numbers are whole pixels, so pass device pixels if your layout has fractions. A `Rect` includes its left and top edges but not its right and bottom ones. The minimum size is from 1 to 65,535, a tap's tolerance is from 0 to 65,535, and coordinates are within ±2^59. A number out of range, a negative width or height, or a backing on a risky control panics where it's passed in.

## Reading a map
`map.control_at(point)` returns the index of the control that a tap belongs to, or none.

`map.areas[i].target` is control `i`'s *target*, the rectangle that it grew to. It's none if the control's bounds are hidden or empty. `map.areas[i].pieces` is its whole hit area, as rectangles. Besides the target, that has the rest of its visible part and what's left of its backing.

`map.too_small()` lists the controls whose targets are narrower or shorter than the minimum, with the size that each reached. It leaves out one with a backing if its whole area holds a square of the minimum size. It also lists one with empty bounds, if its backing shows and its area holds no such square. A hidden control isn't listed.

A map also remembers what it was made from. `map.minimum_size` is the minimum, `map.has_backing[i]` says whether control `i` has a backing, and `map.layout` has the controls, the covers and what shows of each control.

## Buttons on a row or a card
A button never grows over another control's visible part. To offer it room, pass the row as a *backing*, which is a rectangle of tappable background.

```stet
import ui/touchtargets { Control, HitMap, Point, Rect }

test "a star on a mail row" {
  screen = Rect(0, 0, 390, 844)
  row = Control { bounds: Rect(16, 22, 240, 20), backing: Rect(0, 0, 390, 64), clip: screen }
  star = Control { bounds: Rect(310, 22, 20, 20), clip: screen }
  map = HitMap([row, star], minimum_size: 44)

  // The star grows over the row, and the row keeps the rest.
  expect map.areas[1].target == Rect(298, 10, 44, 44)
  expect map.control_at(Point { x: 300, y: 12 }) == 1
  expect map.control_at(Point { x: 297, y: 12 }) == 0
  expect map.too_small() == []
}
```

**Choose as the row's bounds just what must stay its own,** such as its label, and give the whole row as the backing.
- Don't stretch the bounds under or up to a button, since it can't grow over them. The row grows from its bounds too, and gaps are measured from them.
- If nothing has to stay its own, as with a scrim or a map, give it empty bounds. It gets whatever its buttons leave, and has no target. If no square of the minimum size is left, it's reported with the size of the rectangle that holds most of one, or as 0 by 0 if nothing is left.
- List the row before its buttons, or put it on a lower layer. Otherwise its backing hides them.

A backing has its control's layer and clip. A control *sits on* it if it's in front, and its bounds overlap the backing within that clip. Only the owner and the safe controls that sit on a backing may grow where it shows, so a star takes no taps from the next row, and a Delete in the middle of a row doesn't grow at all.

## What to clip
- **A control grows in full from a sliver.** A Delete with one row of pixels showing can get a whole invisible target, so clip it to what shows of its row.
- **A backing isn't a cover.** A sticky header's button can grow past the header's backing, over a row that has scrolled under it, so clip it to its header. Nor does a backing stop a forgiven tap from crossing it.

## Forgiving a tap that just misses
A thumb misses by more than a stylus does, so each tap can have its own *tolerance*, with no new map.

```stet
import ui/touchtargets { Control, HitMap, Point, Rect }

test "a thumb just misses an icon" {
  map = HitMap([Control { bounds: Rect(100, 100, 20, 20) }], minimum_size: 44)
  expect map.areas[0].target == Rect(88, 88, 44, 44)

  // The area's last column is 131, so this tap misses by 8.
  tap = Point { x: 139, y: 110 }
  expect map.control_at(tap) is none
  expect map.control_at(tap, tolerance: 7) is none
  expect map.control_at(tap, tolerance: 8) == 0
}
```

A tap in an area always goes to its control. Any other goes to the nearest area within the tolerance, in a straight line to its nearest pixel. A tie goes to the higher layer, and then to the later control.

**A tolerance doesn't lift the other rules.** A control is passed over, for the next nearest within the tolerance, if:
- The tap is outside its clip.
- A cover on a higher layer is over the tap, or on the line from it to the area. So a tap on a sheet never goes to the scrim behind it.
- It's risky, and the tap is as near to what shows of a safe control or a backing as to its own visible part.

## How areas grow
A control's *rivals* are the other controls of its kind, safe or risky. One rectangle is *better* than another if it holds more of a minimum-sized square.

1. Each safe control grows at the same speed on all sides until it's the minimum size, so rivals meet in the middle of a gap. When one side is blocked, the other carries on.
2. One that's still too small moves to the best free rectangle around it, if there's a better one.
3. One that would do better on its own half of every gap takes its half back, and the rivals that were there grow again. A control that never grows, such as a large card, keeps no half.
4. One that's still too small gets back what it can use of its half of any one gap, if the rival there can have as good a target elsewhere. No rival has to give up its own half.
5. A control in full view moves to its centered rectangle, if that's free. Steps 2, 4 and 5 repeat until nothing moves.
6. Risky controls then do the same in what's left, but take only pixels that are nearer to them than to any safe control or backing. So one that's close beside a larger safe control can't spread far along it, and may be reported.
7. What's left of each backing goes to its owner.

## What's proved
Stet's prover has checked these promises for every screen, and for any tolerance.
- **Hit areas never overlap,** and a tap in one goes to its control.
- **A tap on a control's visible part goes to that control.**
- **No control gets a tap outside its clip, or under a cover on a higher layer.**
- **A near miss on a safe control never sets off a risky one.** A tap goes to a risky control only if it's nearer to that control's visible part than to any safe control's, and than to any backing that shows.
- **A target is too small only if there's no free room for a full-size one.** Its control is then reported, unless a backing gives it room for a finger.
- **Making a map always ends,** and making one, `control_at` and `too_small` never panic on valid arguments.

### The fine print
These details are proved too. A *view* of a control is a rectangle of its visible part that no larger one contains, so a control with nothing in front of it has just one. A rectangle around a view is *free* if it's inside the clip and stays off higher covers, other controls' visible parts and targets, and backings that the control may not grow over. For a risky control, it must also take no near miss, as measured from that view.

- An area's pieces don't overlap. Apart from its own backing, all that it gains is in its target, which is one uncovered rectangle, so it can't jump across a cover.
- A tap on a backing that shows goes to its owner, or to a safe control that sits on it. The owner gets all of it that's in no other control's target.
- A miss is forgiven exactly as "Forgiving a tap that just misses" says. It never goes to an area that's farther away than the tolerance, and it goes to nobody only if every area within the tolerance is passed over.
- A target contains a whole view, and is wider or taller than that only to reach the minimum. No visible rectangle of the control is better, and nor is any free one.
- A control with nothing in front of it has its centered full-size rectangle, if that's free.
- Even if the risky controls gave back all that they grew into, no safe one would have room for a better target.
- A control would do no better on its own half of *every gap at once*, even if none of its rivals had grown.
- No control could get a better target by taking what one rival holds past the middle of their gap, while that rival moves to a target that's as good and no other control moves. NOTES.md says where the middle is.
- `too_small` lists exactly the controls that "Reading a map" says it does, in order and once each. It gives the size of the target, if there is one. Otherwise it gives that of the best rectangle in the area, preferring the widest and then the tallest, or 0 by 0 if the area is empty.

### Where the proofs stop
The claims are in touchtargets.stet and proved.stet, and src/rules.stet and src/map/ define their words. They trust Stet's standard library, and that memory doesn't run out. "Free" takes the other targets as they ended up, so moving several controls at once might do better.

The proofs don't say where a target lies if its centered rectangle isn't free. Nor do they say that a gap is halved if the rival has no room elsewhere. Then a control is only promised half of every gap at once, which can be very little:
- A rival that's off a corner limits the rectangle both across and down, to half of the larger gap.
- Gaps are measured from all of a control's views together. If it has several, as when a rival overlaps its corner, there may be no such rectangle, and then that promises nothing.

## What's only tested
- Rivals meet in the middle of a gap, and none gives up its own half for another. That's tested exactly on random rows and columns of unequal controls, and by examples in two dimensions, where they don't always meet in the middle.
- A control that never grows affects its rivals' targets just as a cover would.
- Safe controls get exactly the areas that they would if the risky ones were clipped to their bounds. What's proved is that their targets are fixed before any risky one grows.
- Ties in growth are broken as NOTES.md says, and the order of the lists decides only what's in front.
- The claims' formula for a line crossing a cover agrees with a walk along the line.
- A backing under 1,000 pins and a chart under 3,000 bars stay fast. The scripts in test/ time them.

The ranges of the numbers that you pass in, and that a risky control has no backing, are checked at run time. To run the proofs and the tests, use `stet prove` and `stet test --scripts`.

## Speed
A tap takes microseconds, but making a map takes longer, so don't make one for each tap. With a minimum of 44, a map took about 2 ms for 200 crowded controls, 20 ms for 1,000 and 1 s for 10,000. Controls that are scrolled out of their clip cost little, so give a long list its clip.

Allow a few times as long if you triple the minimum, or have many risky controls. A minimum in the tens of thousands can take seconds. Avoid laying hundreds of controls across hundreds of others, since 500 thin rows under 500 thin columns took 45 s.
