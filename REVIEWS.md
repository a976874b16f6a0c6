# Reviews

## 2027-01-08, at f402f32
Two bugs, both in how space is shared. Nothing broke the spec's rules on overlaps, visible parts, clips, covers or risky controls.

Rectangles are (x, y, width, height), and the minimum is 44. Unless a case says otherwise, controls are safe, on layer 0 and listed in the order given, and the tolerance is 0.

### Bugs
**1. A control is left too small, and reported, while a rival that has room elsewhere holds its half of their gap.** SPEC.md says that gaps are split between rivals, and rule 6 of NOTES.md that they're shared evenly.

*An icon with a badge on its corner.* A is (16, 42, 24, 24), B is (54, 54, 16, 30), and a tappable badge is (34, 36, 12, 12). All have the clip (0, 0, 390, 844).
- Right: nothing is reported. The gap from A to B runs from x = 40 to 54, and A needs only 4 of its 7 pixels. A can have (0, 48, 44, 44) and B (44, 48, 44, 44), with the badge's target unchanged.
- Seen: B gets (40, 48, 44, 44), which is all 14 pixels, though the screen is empty on its right. A gets (0, 48, 40, 44) and is reported. A tap at (40, 60), 1 pixel from A and 14 from B, goes to B. Without the badge, nothing is reported and that tap goes to A.

*With no overlap.* A is (34, 58, 12, 30), B is (40, 22, 16, 12), and C is (8, 22, 20, 30). All have the clip (0, 0, 90, 90).
- Right: A and B meet at y = 46, the middle of their gap, as they do without C. A can have (34, 46, 44, 44) and B (34, 2, 44, 44), with C's target unchanged.
- Seen: B gets (34, 6, 44, 44), which is 16 of the gap's 24 pixels, and leaves 6 free above it. A gets (34, 50, 44, 40) and is reported.

Both meet the claims, whose "own half of every gap" says less than rule 6 does.

**2. A target is far off center, though the centered square is free.** README.md says that a target is centered on its control where there's room. A is (80, 110, 30, 12) and B is (120, 132, 16, 12), both with the clip (0, 0, 170, 170).
- Right: A gets (73, 94, 44, 44), which is in the clip and clear of B's target, (117, 116, 44, 44).
- Seen: A gets (73, 83, 44, 44), with 27 pixels above it and 5 below. A tap at (95, 127), 6 pixels below it, goes to nobody.

### For the owner to decide
These follow the rules as written, but could hurt a user.
- **Should a tap right beside a control go to a far one?** With (44, 0, 16, 30), (0, 26, 12, 12) and (6, 40, 30, 20) in the clip (0, 0, 90, 90), a tap at (43, 28) is 1 pixel from the first, and goes to the second, 32 away.
- **Should a near miss on one risky control set off another?** With risky (0, 0, 100, 44) and (124, 12, 20, 20) in the clip (0, 0, 144, 44), a tap at (100, 22) is 1 pixel from the first, and goes to the second, 24 away. A tolerance can do it across rows. Take risky (350, 24, 20, 20) in the clip (0, 0, 390, 44), and risky (350, 88, 20, 20) in (0, 44, 390, 120). A tap at (360, 44) with a tolerance of 32 misses the first one's area by 1, and goes to the second, whose area is 32 away.
- **Should a risky control win a tie with a safe one?** Save is (0, 100, 20, 20) and a risky Delete is (55, 88, 44, 44), in the clip (0, 0, 390, 844). A tap at (49, 110) with a tolerance of 8 is 6 from each area, and goes to Delete. It's later in the list, and its visible part is the nearer.
- **Should a backing on a higher layer stop a forgiven tap, as a cover does?** An icon is (100, 80, 20, 20). A bar on layer 1 has empty bounds, and (0, 100, 390, 6) as its backing and its clip. A tap at (110, 106) with a tolerance of 8 goes through the bar to the icon. If the bar is a `Cover`, it goes to nobody.
- **Should a tiny control that's all backing be reported?** One with empty bounds and the backing (0, 0, 10, 10) isn't.

### What was tried
All of it went through a separate program that added the package with `stet add`.
- The README's three examples, the ticket's six cases, maps as keys, an empty screen, extreme coordinates and layers, and numbers out of range. All were right.
- 5,000 small random screens with layers, clips, covers, backings, risky controls and duplicates, against an independent pixel model. It agreed on the areas' rules, the reports and 400,000 taps, with tolerances from 0 to 65,535.
- 100,000 screens of 2 to 6 icons. Reversing the list changed no target, and clipping the risky ones to their bounds changed no safe one. 771 targets were off center as in bug 2.
- 500,000 crowded screens, half of them with a badge, searched for uneven gaps. Measuring gaps between bounds, it flagged 229 pairs like those of bug 1 without the badge, and 3,235 with it.
- Time, with 1,000 and 3,000 pins, stacked cards or rows, at minimums of 44 and 132. Each took under 6 s, but for one layout. A backdrop whose bounds lie under 3,000 dots in two diagonal lines took 30 s, and 0.5 s with 1,000. The README already says to pass a backdrop as a backing.

## 2027-01-08, at b1069b7
A second review of the same code. It looked at the smaller rules in NOTES.md, at controls that barely show, and at the time and memory that ordinary layouts take. It found three bugs, of which the first is akin to bug 1 above and the last is slight. Cases are written as above, and have no clip unless they give one.

### Bugs
**3. Two icons don't get their halves when large controls are near, though those never grow.** NOTES.md says that two controls that could move into the same free space are each sure of their own half, and rule 6 that gaps are shared evenly.

*Between four cards.* A is (0, 0, 20, 20) and B is (60, 0, 20, 20). The cards are controls at (-52, -52), (-52, 23), (82, -52) and (82, 23), each 50 by 50.
- Right: A gets (-2, -12, 42, 44) and B (40, -12, 42, 44). That's what they get when the cards are covers, as in the last test of tests/sharing.tests.
- Seen: A gets (-2, -12, 44, 44) and B (42, -12, 40, 44).

*With room for both.* A is (12, 46, 12, 12) and B is (6, 8, 20, 20). The cards are (-6, -58, 50, 50) and (26, 32, 50, 50).
- Right: they meet at y = 37, the middle of their gap, and nothing is reported. With the cards as covers, A gets (-18, 37, 44, 44) and B (-18, -7, 44, 44).
- Seen: A gets (-18, 32, 44, 44), which is 14 of the gap's 18 pixels, though all is empty below it. B gets (-6, -8, 44, 40) and is reported.

**4. A tappable bar chart takes minutes and gigabytes.** The chart is a control with the bounds (0, 0, 4n, 1000). After it come n bars, and bar i is (4i, 1000 - h, 3, h), where h = 10 + 900i / n, rounded down.
- Right: about a second at most. With the chart as a backing, 5,000 bars took 0.4 s.
- Seen: the figures below. Bars of random heights are slow too, at 28 s for 3,000 on a similar chart.

| Bars | Time to make the map | Peak memory | Pieces in all |
|-|-|-|-|
| 1,000 | 2.6 s | 0.7 GB | 452,000 |
| 3,000 | 47 s | 2.0 GB | 1,355,100 |
| 5,000 | 162 s | 3.3 GB | 2,258,000 |

README.md does say to pass a backdrop as a backing. But it gives 300 ms for 1,000 controls, says nothing of memory, and warns only of a control whose pieces are all too small. This chart has a full-width strip, over 90 pixels tall, above its bars.

**5. A risky control that trades width for height doesn't always take the best centered rectangle,** as NOTES.md says it does. Delete is a risky (30, 52, 16, 12). The safe ones are (48, 86, 60, 12), (16, 78, 20, 12) and (40, 4, 24, 24).
- Right: (15, 43, 44, 21), whose opposite margins differ by 11 pixels in all. It's free, and Delete gets it when that's its clip.
- Seen: (15, 42, 42, 22), which also holds 924 pixels of the square, but whose margins differ by 14.

### For the owner to decide
These follow the rules as written, but could hurt a user.
- **Should a risky control that barely shows get a whole target?** A risky (300, 25, 20, 20) has the clip (0, 44, 390, 800), so it's scrolled away but for one row of pixels. It gets (288, 44, 44, 44), and a tap on blank space at (310, 87), 43 pixels from that row, deletes.
- **Should a sliver stand for the whole control?** An icon is (0, 100, 24, 24) in the clip (0, 0, 390, 844), and a divider on layer 1 is the cover (22, 0, 1, 844). The icon grows from its last column, to (23, 90, 44, 44), and isn't reported. Its other 22 columns get no margin. A tap at (10, 99), 1 pixel above it, goes to nobody, and one at (60, 112), 37 away, goes to it.
- **Should a button be able to take all of a backing, unreported?** A chip has empty bounds and the backing (100, 100, 32, 24), and its cross is (112, 104, 16, 16), both in the clip (0, 0, 390, 844). The cross takes every pixel, so the chip can't be tapped, and nothing is reported. README.md recommends empty bounds where nothing has to stay a control's own.
- **Should a sticky header's button take taps from a row that scrolls under it?** A row has bounds (16, 38, 240, 20) and backing (0, 16, 390, 64). On layer 1, a header has bounds (16, 6, 100, 20) and backing (0, 0, 390, 32), and its button is (350, 6, 20, 20). All have the clip (0, 0, 390, 844). A tap at (360, 43), 12 pixels into what shows of the row, goes to the button. With the row 16 pixels lower, it goes to the row.

### What was tried
All of it went through a separate program that added the package with `stet add`.
- 240,000 screens of two icons and up to three cards, with the cards as controls and then as covers. The icons' targets differed on 39, and on 4 of those more were reported with controls.
- 40,000 screens with one risky control. It was reported on 5,585, and there a search of every equally good rectangle found a better centered one on 3.
- 96,000 screens, searched for a reported control with less than half of the gap that it faces. No lone pair or regular grid had one. 30 sets of staggered rows did, and 1,715 pairs of risky controls beside a safe one. Only the worst few were read, and they're like the first two questions of the review above.
- The time for a map, its report and a missed tap, with 300 to 3,000 controls in tables, Gantt charts, bubble charts, clustered markers, and cascaded or nested backings. Apart from bug 4, the slowest was 3,000 nested backings, at 4 s. 10,000 pins on a backing took 2 s, and a scrolled list of 100,000 controls took 0.14 s.
- The demo ran, and `stet release` passed for the package and for the caller. It warned that the test at tests/large.tests:33 took 11 s of its 30, and could run out of time on a slower machine.
