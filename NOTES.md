# Notes
README.md explains the words that are used here. No question about the spec is open.

## Rules that must always hold
1. No tap belongs to two controls.
2. A tap on a control's visible part goes to that control.
3. No control grows or is forgiven a tap outside its clip, under a cover on a higher layer, or on the far side of one.
4. A risky control never takes contested space from a safe one. Its growth costs a safe one no area, and with any tolerance it gets no tap that's as near to a safe one as to itself.
5. Rivals share a gap evenly, and a control that's blocked on one side uses the room on the other. None is left too small because a rival is past the middle of their gap, if that rival could give the space back and still have as good a target, with no third control moving.
6. A control with nothing in front of it has its centered full-size rectangle whenever that's free, given the other targets as they end up. If it's clipped, that's centered on what's left.
7. A tap on a backing that shows goes to its owner, or to a safe control that sits on it.
8. A tolerance only decides the taps that miss every hit area, and gives none to a control whose area is farther away than that.
9. A control whose target is still too small is reported, unless it has a backing and its whole area holds a square of the minimum size. A control with empty bounds whose backing shows is reported exactly when its area holds no such square. No other is.

## Other rules that a user would notice
- **What's visible.** Of two overlapping controls on one layer, the later one is visible even if it's the risky one. A control whose bounds have no width or height is hidden, and has no area but what's left of its backing.
- **What blocks.** Only visible parts, backings and covers do, so a higher layer has no priority over free space. A target is one rectangle, so a small obstacle beside a long link blocks that whole side.
- **Backings.** A backing has its control's place in the list, and hides and is hidden as bounds are. What's left of it goes to its owner, even one that has no target. For nearness and for the report, it still shows where another control has grown over it. A risky control can't have even an empty one.
- **Nearness.** It's measured in a straight line to what can be seen of each control, and ignores what lies between them, such as a cover or a clip's edge. A risky control that's partly hidden measures from the visible rectangle that it grows from. Space is contested even when the safe control doesn't need it, so a 20-pixel Delete that's 2 pixels under a wide Save gets only 24 pixels of width.
- **The middle of a gap.** Rule 5 measures gaps between bounds, within their clips. Two controls that are apart both across and down split whichever gap their targets meet in first, and if they meet corner to corner they grow sideways first. "Their gap" is the larger gap, and any that the targets meet in. So a target is past the middle if it's more than halfway across a gap that they meet in, or has grown toward the other, on either axis, by more than half of the larger gap.
- **Who keeps a half.** No control gives up its own half of a gap to make room for a rival, so the middle one of three 20-pixel icons that are 20 pixels apart gets 40 of the 44 that it needs. But a control leaves what it doesn't need, and one that never grows, because it's large or has no room, affects how its rivals share space only as a cover would. A card that's a pixel short of the minimum still counts as a rival.
- **The best target.** A partly hidden control grows from the visible rectangle that gives it the best target, and is measured by that target. A risky control that trades width for height to avoid near misses takes the best too, though of several that are as good, it may not take the best centered.
- **Odd pixels.** The odd pixel of a gap goes to the control on the right, or below, and a control that needs an odd number of pixels takes the extra one on its left, or above. But when two that are still too small could move into the same free space, each is sure of its own half, and what's over goes to the one nearer the top, and then the one nearer the left.
- **Forgiving past a cover.** The line from a tap to an area's nearest pixel runs from center to center, and touching a cover's corner doesn't block it. If several pixels are nearest, one clear line is enough.
- **The end of the plane.** A control with no clip can be forgiven a tap that's just beyond ±2^59.
- **Equal maps.** Maps are equal if they were made from equal controls, covers and minimums. Having the same areas isn't enough.
- **New fields.** A record may gain fields, so a program that takes one apart should end its pattern with `..`.
