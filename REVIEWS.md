# Reviews

## 2027-01-08, at f402f32
Two bugs, both in how space is shared. Nothing broke the spec's rules on overlaps, visible parts, clips, covers or risky controls.

Rectangles are (x, y, width, height), and the minimum is 44. Unless a case says otherwise, controls are safe, on layer 0 and listed in the order given, and the tolerance is 0.

### Bugs
**1. A control is left too small, and reported, while a rival that has room elsewhere holds its half of their gap.** SPEC.md says that gaps are split between rivals, and rule 6 of NOTES.md that they're shared evenly.

*An icon with a badge on its corner.* A is (16, 42, 24, 24), B is (54, 54, 16, 30), and a tappable badge is (34, 36, 12, 12). All have the clip (0, 0, 390, 844).
- Right: nothing is reported. The gap from A to B runs from x = 40 to 54, and A needs only 4 of its 7 pixels. A can have (0, 48, 44, 44) and B (44, 48, 44, 44), with the badge's target unchanged.
- Seen: B gets (40, 48, 44, 44), which is all 14 pixels, though the screen is empty on its right. A gets (0, 48, 40, 44) and is reported. A tap at (40, 60), 1 pixel from A and 14 from B, goes to B. Without the badge, nothing is reported and that tap goes to A.

*With no overlap.* A is (34, 58, 12, 30), B is (40, 22, 16, 12), and C is (8, 22, 20, 30). All have the clip (0, 0, 90, 90).
- Right: A and B meet at y = 46, the middle of their gap, as they do without C. A can have (34, 46, 44, 44) and B (34, 2, 44, 44), with C's target unchanged.
- Seen: B gets (34, 6, 44, 44), which is 16 of the gap's 24 pixels, and leaves 6 free above it. A gets (34, 50, 44, 40) and is reported.

Both meet the claims, whose "own half of every gap" says less than rule 6 does.

**2. A target is far off center, though the centered square is free.** README.md says that a target is centered on its control where there's room. A is (80, 110, 30, 12) and B is (120, 132, 16, 12), both with the clip (0, 0, 170, 170).
- Right: A gets (73, 94, 44, 44), which is in the clip and clear of B's target, (117, 116, 44, 44).
- Seen: A gets (73, 83, 44, 44), with 27 pixels above it and 5 below. A tap at (95, 127), 6 pixels below it, goes to nobody.

### For the owner to decide
These follow the rules as written, but could hurt a user.
- **Should a tap right beside a control go to a far one?** With (44, 0, 16, 30), (0, 26, 12, 12) and (6, 40, 30, 20) in the clip (0, 0, 90, 90), a tap at (43, 28) is 1 pixel from the first, and goes to the second, 32 away.
- **Should a near miss on one risky control set off another?** With risky (0, 0, 100, 44) and (124, 12, 20, 20) in the clip (0, 0, 144, 44), a tap at (100, 22) is 1 pixel from the first, and goes to the second, 24 away. A tolerance can do it across rows. Take risky (350, 24, 20, 20) in the clip (0, 0, 390, 44), and risky (350, 88, 20, 20) in (0, 44, 390, 120). A tap at (360, 44) with a tolerance of 32 misses the first one's area by 1, and goes to the second, whose area is 32 away.
- **Should a risky control win a tie with a safe one?** Save is (0, 100, 20, 20) and a risky Delete is (55, 88, 44, 44), in the clip (0, 0, 390, 844). A tap at (49, 110) with a tolerance of 8 is 6 from each area, and goes to Delete. It's later in the list, and its visible part is the nearer.
- **Should a backing on a higher layer stop a forgiven tap, as a cover does?** An icon is (100, 80, 20, 20). A bar on layer 1 has empty bounds, and (0, 100, 390, 6) as its backing and its clip. A tap at (110, 106) with a tolerance of 8 goes through the bar to the icon. If the bar is a `Cover`, it goes to nobody.
- **Should a tiny control that's all backing be reported?** One with empty bounds and the backing (0, 0, 10, 10) isn't.

### What was tried
All of it went through a separate program that added the package with `stet add`.
- The README's three examples, the ticket's six cases, maps as keys, an empty screen, extreme coordinates and layers, and numbers out of range. All were right.
- 5,000 small random screens with layers, clips, covers, backings, risky controls and duplicates, against an independent pixel model. It agreed on the areas' rules, the reports and 400,000 taps, with tolerances from 0 to 65,535.
- 100,000 screens of 2 to 6 icons. Reversing the list changed no target, and clipping the risky ones to their bounds changed no safe one. 771 targets were off center as in bug 2.
- 500,000 crowded screens, half of them with a badge, searched for uneven gaps. Measuring gaps between bounds, it flagged 229 pairs like those of bug 1 without the badge, and 3,235 with it.
- Time, with 1,000 and 3,000 pins, stacked cards or rows, at minimums of 44 and 132. Each took under 6 s, but for one layout. A backdrop whose bounds lie under 3,000 dots in two diagonal lines took 30 s, and 0.5 s with 1,000. The README already says to pass a backdrop as a backing.
