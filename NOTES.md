# Notes

## Open questions about the spec
- **Which gap is "their gap" in rule 11, for two controls that are apart both across and down?** We count the larger gap, and any that their targets meet in. Always counting the smaller one would get more controls to full size, but a centered icon would then step aside for a neighbor that's 2 pixels across and 30 down.

## Rules that must always hold
1. No tap belongs to two controls.
2. A tap on a part of a control that I can see goes to that control.
3. No control takes a tap outside its clip, whatever the tolerance.
4. No control grows under a layer that covers it, or out on the far side. Nor is it forgiven a tap there.
5. A risky control never takes contested space from a safe one: its growth costs a safe one no area, and with any tolerance it gets no tap that's as near to a safe one as to itself. A backing that shows counts as part of its safe owner, even where another control has grown over it.
6. Rivals share a gap evenly, and a control that's blocked on one side uses the room on the other.
7. A control whose target is still too small is reported, unless it has a backing and its whole area holds a square of the minimum size. A control with empty bounds whose backing shows is reported exactly when its area holds no such square. No other is.
8. A tap on a backing that shows goes to its owner, or to a safe control that sits on it. It never goes to nobody, to a neighbor or to a risky control.
9. A tap that goes to a control without a tolerance goes to the same one with any tolerance.
10. No tap goes to a control whose hit area is farther away than the tolerance.
11. No control is left too small because a rival is past the middle of their gap, if that rival could give the space back and still have as good a target, with no third control moving. Rivals are controls of one kind, safe or risky.
12. A control with nothing in front of it has its centered full-size rectangle whenever that's free, given the other targets as they end up. If it's clipped, that's centered on what's left.

## Other rules that a user would notice
- Space is contested even when the safe control doesn't need it, so that a near miss on Save doesn't delete. A 20-pixel Delete that's 2 pixels under a wide Save gets only 24 pixels of width, and is reported.
- A button never grows over another control's visible part, even that of a card that it's drawn on. A backing is how a caller offers it room.
- Of two overlapping controls on one layer, the later one in the list is visible, even if it's the risky one.
- Two controls that are apart both across and down split whichever gap their targets meet in first. For rule 11, a target is past the middle if it's more than halfway across a gap that they meet in, or has grown toward the other, on either axis, by more than half of the larger gap. That rule measures gaps between bounds, within their clips.
- No control gives up its own half of a gap to make room for a neighbor, since that would send near misses to the farther one. So the middle one of three 20-pixel icons that are 20 pixels apart gets 40 of the 44 that it needs, and is reported.
- A long link doesn't grow along just part of its length. Its target is one rectangle that contains it, so a small obstacle beside it blocks that whole side.
- A visible safe control holds back a risky one even from the other side of a cover, or of a clip's edge. Nearness ignores what lies between them.
- A backing has its control's layer, clip and place in the list, and hides and is hidden as bounds are. It isn't part of the visible part, so gaps aren't measured from it.
- A control sits on a backing if it's in front of it and its bounds overlap it. A part that's clipped away doesn't count, but one that's only hidden does. Where a backing shows, only its owner and the safe controls that sit on it may grow.
- What's left of a backing that shows goes to its owner, even one that has no target. For the report, a backing still shows where another control has grown over it.
- A risky control can't have a backing, even an empty one.
- The odd pixel of a gap goes to the control on the right, or below. A control that needs an odd number of pixels takes the extra one on its left, or above.
- Nearness is measured in a straight line, to what can be seen of each control. A risky control that's partly hidden measures from the visible rectangle that it grows from.
- A risky control that has to trade width for height to avoid near misses takes a rectangle that holds most of a minimum-sized square. Of several that do, it may not be the best centered.
- Controls that meet corner to corner grow sideways first.
- A control grows only as far as it needs to, so a large one leaves its half of a gap to a small safe neighbor. One that never grows, because it's large or has no room, affects how its rivals share space only as a cover would.
- A higher layer has no priority over free space. Only visible parts, backings and covers block.
- A partly hidden control grows from the visible rectangle that gives it the best target, and is measured by that target. The best is the one that holds most of a minimum-sized square.
- When two controls that are still too small could move into the same free space, each is sure of its own half. What's over, such as an odd pixel, goes to the one nearer the top, and then the one nearer the left.
- A control whose bounds have no width or height is hidden, and so has no area but what's left of its backing.
- Of controls that are equally near to a tap that misses, the one on the higher layer gets it, and then the later one in the list.
- A tap is on the far side of a cover if the straight line to the area's nearest pixel, from center to center, passes through the cover. Touching a corner doesn't count. If several pixels are nearest, one clear line is enough.
- A control with no clip can be forgiven a tap that's just beyond ±2^59.
- Maps are equal if they were made from equal controls, covers and minimums. Having the same areas isn't enough.
- A record may gain fields, so a program that takes one apart should end its pattern with `..`.
