# Notes

## Open questions about the spec
- **Is space contested when the safe control doesn't need it?** We took the safer reading. A tap goes to a risky control only if it's nearer to that than to any safe one, so that a near miss on Save doesn't delete. The price is that a risky control stops at the middle of a gap, and can't spread far along the side of a larger safe one. A 20-pixel Delete that's 2 pixels under a wide Save gets only 24 pixels of width, and is reported.
- **May a small button grow over the tappable card that it sits on?** No, since the spec gives every visible point of the card to the card. The button is reported as too small.
- **Which of two overlapping controls on one layer is visible?** The later one in the list, as in painting, even if it's the risky one. Otherwise a delete button drawn on a row couldn't be pressed.
- **Which gap do two controls split when they're apart both across and down?** Whichever their targets meet in first. The other might suit them better: in a 100-pixel square with a minimum of 44, Rect(46, 8, 24, 16) gets 44 by 26 beside Rect(18, 26, 24, 48), though both would be full size if they split the gap across. Always splitting the wider gap mends that, but leaves some other controls too small.
- **Should a control with room to spare shift, to make room for a neighbor?** No, it keeps what it took of its own half of the gap. So the middle one of three 20-pixel icons that are 20 pixels apart gets 40 of the 44 that it needs, and is reported, though the outer two could each give way by 2.
- **May a long link grow along just part of its length?** No. Its target is one rectangle that contains it, so a small obstacle beside it blocks that whole side.
- **Does a safe control hold back a risky one from the other side of a cover, or of a clip's edge?** Yes, if it's visible. Nearness ignores what lies between them.

## Rules that must always hold
1. No tap belongs to two controls.
2. A tap on a part of a control that I can see goes to that control.
3. No control takes a tap outside its clip.
4. No control grows under a layer that covers it, or out on the far side.
5. A risky control never takes contested space from a safe one: its growth costs a safe one no area, and it gets no tap that's as near to a safe one as to itself.
6. Rivals share a gap evenly, and a control that's blocked on one side uses the room on the other.
7. Every control that's still too small is reported, and no other.

## Other rules that a user would notice
- The odd pixel of a gap goes to the control on the right, or below. A control that needs an odd number of pixels takes the extra one on its left, or above.
- Nearness is measured in a straight line, to what can be seen of each control. A risky control that's partly hidden measures from the visible rectangle that it grows from.
- A risky control that has to trade width for height to avoid near misses takes the rectangle that holds most of a minimum-sized square, and then the best centered one.
- Controls that meet corner to corner grow sideways first.
- A control grows only as far as it needs to, so a large one leaves its half of a gap to a small safe neighbor.
- A higher layer has no priority over free space. Only visible parts and covers block.
- A partly hidden control grows from the visible rectangle that gives it the best target, and is measured by that target. The best is the one that holds most of a minimum-sized square.
- When two controls that are still too small could move into the same free space, each is sure of its own half. What's over, such as an odd pixel, goes to the one nearer the top, and then the one nearer the left.
- A control with no width or height is hidden, and so has no area.
