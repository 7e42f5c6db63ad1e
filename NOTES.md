# Notes

## Open questions
None.

## Rules that must always hold
1. When I work the gaps out again from the printed positions, they agree to within 0.01 mm, including the one that closes a full circle. That goes for Angle, for Along, and, on a circle up to a meter across, for dividers that are walked by To next.
2. I'm never given a layout that leaves less metal between any two stones than I asked for, whether or not they're neighbors. Only a mark by distance may leave less, by up to 0.001 mm.
3. I'm only refused for a gap or another wall if it's too thin, and exactly the minimum is enough. I'm then told how far short it falls. If a gap fills the arc, that includes the thinnest metal between any two stones.
4. Every stone gets one seat, in the order that I gave, and together they fill the arc.
5. A size that the program finds or offers is accepted when I type it back in as it's printed, and its layout keeps every rule here. It's the tightest: one step smaller is refused, or for an offered arc, one step nearer to mine. The search never misses an accepted size.
6. The surface never changes the gap, an angle or a fitted size. Rules 1 and 2 go for the stones that I set by drilling along the ring's radius at its marks.

## Other rules
- There have to be at least two stones. The minimum metal has no default, and may be 0, which lets stones touch.
- Lengths are read and compared to the nearest 0.000001 mm, and end at 1,000,000 mm, about where floats stop resolving that.
- Gaps and walls are judged before the marks are rounded. Of tied walls, a refusal may name any one.
- The gap is found to the nearest 0.000001 mm, and that's printed to the nearest 0.001 mm. It gets more places if it would then read as less than the minimum.
- Angles have three places, and more if rounding would move a seat by over 0.00025 mm or take a wall below the minimum.
- Along and To next come from the angles before those are rounded. A surface at the centers' own radius gives the same table as none.
- Along or To next gets more than three places if three would take a wall more than 0.001 mm under the minimum, put a gap over 0.005 mm from the stated one, or land dividers over 0.005 mm from a seat.
- To next's extra places are rounded down. It has nine at most, or twelve on a surface, where a chord of up to 60° then makes up for the one before. With three, it can be up to 0.0005 mm wider than the circle, which means the far side.
- A refusal rounds the metal down to 0.001 mm, so its gap can read 0.001 mm less than a layout's.
- If the stones are so crowded that no gap fills the arc, even a negative one, the refusal gives the least that it falls short by.
