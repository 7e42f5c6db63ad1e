# Notes

## Open questions
- **Should stones that aren't neighbors keep the minimum too?** SPEC.md only speaks of the gap between neighbors. But the two ends of an arc that nearly closes, or two large stones with a tiny one between them, can come closer than that gap, and even overlap. Such a wall lets stones drop out just the same, so the layout is refused.
- **May neighbors be more than half the circle apart,** as two stones on a 270° arc would be? The chord between them would then cross the other side of the ring, and more than one gap could fill the arc. The layout is refused.
- **May a mark by distance leave 0.001 mm less than the minimum?** Rule 2 holds exactly for the gap and for Angle, but Along and To next are allowed that much. `-r 10.6 -a 90 -m 0.249 2 1.7 3.2 3.5 2.7 1.9 2.2` leaves 0.2488 mm between stones 4 and 5 by Along. That's finer than anyone can mark, so it's accepted. The alternative is more places whenever the gap is that close to the minimum, and refusing a gap of just the minimum where no number of places is enough.
- **Does a circle that's over a meter across matter?** There, a step within about 0.1° of 180° can need more than To next's nine places. Dividers that are walked across it then miss their seat, by up to about 0.1 mm at a radius of 1 km, which breaks rules 1 and 4. Angle and Along are still right, so the layout is printed. The alternative is to limit the radius to 500 mm.

## Rules that must always hold
1. When I work the gaps out again from the printed positions, they agree to within 0.01 mm, including the one that closes a full circle. That goes for Angle, for Along, and for dividers that are walked by To next.
2. I'm never given a layout that leaves less metal between any two stones than I asked for.
3. When the gap or another wall is too thin, I'm told how far short it falls.
4. Every stone gets one seat, in the order that I gave, and together they fill the arc.
5. A layout whose gap is enough isn't refused for its gap, even if that's exactly the minimum. The same goes for any other wall.

## Other rules
- There have to be at least two stones. The minimum metal has no default, and may be 0, which lets stones touch.
- Lengths are read and compared to the nearest 0.000001 mm, and end at 1,000,000 mm, about where floats stop resolving that.
- The gap is printed to the nearest 0.001 mm, and gets more places if it would then read as less than the minimum.
- The distances are printed to the nearest 0.001 mm. So a wall that's marked by distance can be up to 0.001 mm under the minimum, though not one that's marked by angle.
- If three places would take more than that off a wall, Along or To next gets more. To next's extra places are rounded down. With three, it can be up to 0.0005 mm wider than the circle, which means the far side.
- Angles have three places, and more if rounding would move a seat by over 0.00025 mm or take a wall below the minimum.
- A refusal rounds the metal down to 0.001 mm, so its gap can read 0.001 mm less than a layout's.
- A thin gap is reported first. If the gap is enough, the thinnest other wall is reported, with its two stones. Both are judged before the marks are rounded.
- If the stones are so crowded that no gap fills the arc, even a negative one, the refusal gives the least that it falls short by.
