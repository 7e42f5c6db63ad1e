# Notes

## Open questions
- **Should stones that aren't neighbors keep the minimum too?** SPEC.md only speaks of the gap between neighbors. But the two ends of an arc that nearly closes, or two large stones with a tiny one between them, can come closer than that gap, and even overlap. Such a wall lets stones drop out just the same, so the layout is refused.
- **May neighbors be more than half the circle apart,** as two stones on a 270° arc would be? The chord between them would then cross the other side of the ring, and more than one gap could fill the arc. The layout is refused.
- **Is To next a "printed position" in rule 1?** It's taken as the distance across one gap, and Angle and Along as the positions. If dividers are walked around a circle, its rounding adds up in the closing gap: 30 stones of 1.8 mm at a radius of 10 close with 0.278 mm, where the others have 0.291 mm. To next gets more places if that threatens the minimum, but not just to keep that gap equal, since many ordinary rings would then need a fourth.

## Rules that must always hold
1. When I work the gaps out again from the printed positions, they agree to within 0.01 mm, including the one that closes a full circle.
2. I'm never given a layout that leaves less metal between any two stones than I asked for.
3. When the gap or another wall is too thin, I'm told how far short it falls.
4. Every stone gets one seat, in the order that I gave, and together they fill the arc.
5. A layout whose gap is enough isn't refused for its gap, even if that's exactly the minimum. The same goes for any other wall.

## Other rules
- There have to be at least two stones. The minimum metal has no default, and may be 0, which lets stones touch.
- Lengths are read and compared to the nearest 0.000001 mm, and end at 1,000,000 mm, about where floats stop resolving that.
- The gap and the distances are printed to the nearest 0.001 mm. So a wall that's marked by distance can be up to 0.001 mm under the minimum, though not one that's marked by angle.
- If three places would take more than that off a wall, Along or To next gets more. That's mostly To next, whose rounding adds up as dividers are walked from the first seat to the last. It's then rounded down.
- Angles have three places, and more if rounding would move a seat by over 0.00025 mm or take a wall below the minimum.
- A refusal rounds the metal down to 0.001 mm, so its gap can read 0.001 mm less than a layout's.
- A thin gap is reported first. If the gap is enough, the thinnest other wall is reported, with its two stones. Both are judged before the marks are rounded.
- If the stones are so crowded that no gap fills the arc, even a negative one, the refusal gives the least that it falls short by.
