# Notes

## Open questions about the spec
- **Is a gap contested when the safe control doesn't need it?** We took the safer reading. A risky control stops at the middle of the gap to any safe one, so that a near miss on Save doesn't delete. This can leave the risky control too small, and it's then reported.
- **May a small button grow over the tappable card that it sits on?** No, since the spec gives every visible point of the card to the card. The button is reported as too small.
- **Which of two overlapping controls on one layer is visible?** The later one in the list, as in painting, even if it's the risky one. Otherwise a delete button drawn on a row couldn't be pressed.

## Rules that must always hold
1. No tap belongs to two controls.
2. A tap on a part of a control that I can see goes to that control.
3. No control takes a tap outside its clip.
4. No control grows under a layer that covers it, or out on the far side.
5. A risky control never takes contested space from a safe one.
6. Rivals share a gap evenly, and a control that's blocked on one side uses the room on the other.
7. Every control that's still too small is reported, and no other.
