# Notes

## Open questions about the spec
- **Does a control sit on a backing if it overlaps only a part that's clipped away?** We took the safer reading, which is no, since a backing has its control's clip. So a toolbar's button doesn't take taps from a row that has scrolled half out of the list below it. A part that's only hidden, as by a cover, does count.
- **Must a program that takes a `Control` or a `HitMap` apart by naming every field still compile?** We assumed not, since Stet refuses such a pattern whenever a record gains a field. It needs `..` at its end. Building, comparing and reading them work as before.

## Rules that must always hold
1. No tap belongs to two controls.
2. A tap on a part of a control that I can see goes to that control.
3. No control takes a tap outside its clip.
4. No control grows under a layer that covers it, or out on the far side.
5. A risky control never takes contested space from a safe one: its growth costs a safe one no area, and it gets no tap that's as near to a safe one as to itself. A backing that shows counts as part of its safe owner, even where another control has grown over it.
6. Rivals share a gap evenly, and a control that's blocked on one side uses the room on the other.
7. Every control whose target is still too small is reported, and no other. The exception is one with a backing whose whole area holds a square of the minimum size.
8. A tap on a backing that shows goes to its owner, or to a safe control that sits on it. It never goes to nobody, to a neighbor or to a risky control.

## Other rules that a user would notice
- Space is contested even when the safe control doesn't need it, so that a near miss on Save doesn't delete. A 20-pixel Delete that's 2 pixels under a wide Save gets only 24 pixels of width, and is reported.
- A button never grows over another control's visible part, even that of a card that it's drawn on. A backing is how a caller offers it room.
- Of two overlapping controls on one layer, the later one in the list is visible, even if it's the risky one.
- Two controls that are apart both across and down split whichever gap their targets meet in first, even if the other would suit them better.
- No control shifts to make room for a neighbor, since that would send near misses to the farther one. So the middle one of three 20-pixel icons that are 20 pixels apart gets 40 of the 44 that it needs, and is reported.
- A long link doesn't grow along just part of its length. Its target is one rectangle that contains it, so a small obstacle beside it blocks that whole side.
- A visible safe control holds back a risky one even from the other side of a cover, or of a clip's edge. Nearness ignores what lies between them.
- A backing has its control's layer, clip and place in the list, and hides and is hidden as bounds are. It isn't part of the visible part, so gaps aren't measured from it.
- A control sits on a backing if it's in front of it and its bounds overlap it. Where a backing shows, only its owner and the safe controls that sit on it may grow.
- What's left of a backing that shows goes to its owner, even one that has no target. One with no target isn't reported.
- A risky control can't have a backing, even an empty one.
- The odd pixel of a gap goes to the control on the right, or below. A control that needs an odd number of pixels takes the extra one on its left, or above.
- Nearness is measured in a straight line, to what can be seen of each control. A risky control that's partly hidden measures from the visible rectangle that it grows from.
- A risky control that has to trade width for height to avoid near misses takes the rectangle that holds most of a minimum-sized square, and then the best centered one.
- Controls that meet corner to corner grow sideways first.
- A control grows only as far as it needs to, so a large one leaves its half of a gap to a small safe neighbor.
- A higher layer has no priority over free space. Only visible parts, backings and covers block.
- A partly hidden control grows from the visible rectangle that gives it the best target, and is measured by that target. The best is the one that holds most of a minimum-sized square.
- When two controls that are still too small could move into the same free space, each is sure of its own half. What's over, such as an odd pixel, goes to the one nearer the top, and then the one nearer the left.
- A control whose bounds have no width or height is hidden, and so has no area but what's left of its backing.
