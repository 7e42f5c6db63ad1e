# Notes

## Open questions
None.

## Rules that must always hold
1. When I work the gaps out again from the printed positions, they agree to within 0.01 mm, including the one that closes a full circle. That goes for Angle, for Along, and, on a circle up to a meter across, for dividers that are walked by To next.
2. I'm never given a layout that leaves less metal between any two stones than I asked for, whether or not they're neighbors. Only a mark by distance may leave less, by up to 0.001 mm.
3. When the gap or another wall is too thin, I'm told how far short it falls. If a gap fills the arc, that includes the thinnest metal between any two stones.
4. Every stone gets one seat, in the order that I gave, and together they fill the arc.
5. A layout whose gap is enough isn't refused for its gap, even if that's exactly the minimum. The same goes for any other wall.
6. A size that the program finds or offers is accepted when I type it back in, just as it's printed.
7. It's the tightest: one step smaller is refused, or for an offered arc, one step nearer to mine. The search never misses an accepted size.
8. A fitted layout keeps every promise that a typed one does.
9. The surface never changes the gap, an angle or a fitted size. Rules 1 and 2 go for the stones that I set by drilling along the ring's radius at its marks.

## Other rules
- There have to be at least two stones. The minimum metal has no default, and may be 0, which lets stones touch.
- Lengths are read and compared to the nearest 0.000001 mm, and end at 1,000,000 mm, about where floats stop resolving that.
- The gap is found to the nearest 0.000001 mm, and that's printed to the nearest 0.001 mm. It gets more places if it would then read as less than the minimum.
- The distances are printed to the nearest 0.001 mm. Within 0.000000001 mm of a tie, or as near as a huge ring can be worked out, either figure will do. Along or To next gets more places if that would take a wall more than 0.001 mm under the minimum, put a gap over 0.005 mm from the stated one, or land dividers over 0.005 mm from a seat. All three are measured on the circle of centers, whatever the surface. To next's extra places are rounded down. It has nine at most, or twelve on a surface, where a step of up to 60° then makes up for the one before. With three, it can be up to 0.0005 mm wider than the circle, which means the far side.
- `--surface` is a radius from 1 to 1,000,000 mm, and can't be `fit`. Along and To next are measured on it, from the angles before they're rounded. A surface at the centers' own radius gives the same table as none.
- Angles have three places, and more if rounding would move a seat by over 0.00025 mm or take a wall below the minimum.
- A refusal rounds the metal down to 0.001 mm, so its gap can read 0.001 mm less than a layout's.
- A thin gap is reported first. The thinnest other wall follows it, with its two stones, if its printed figure is less than the gap's. If the gap is enough, that wall is reported alone. Of tied walls, any one will do. Gaps and walls are judged before the marks are rounded.
- If the stones are so crowded that no gap fills the arc, even a negative one, the refusal gives the least that it falls short by.
- `fit` takes the smallest accepted arc, in steps of 0.1° up to 359.9, or the smallest accepted radius, in steps of 0.01 mm up to 1,000,000. Only one of them can be `fit`. With no arc, the answer is the full circle's, and so is the radius that it offers. With no radius, it's a refusal that offers nothing.
- Any other refusal offers the accepted arc that's nearest to mine, except for a full circle, and then the smallest accepted radius. Each keeps the rest of my command, and is left out if there's no such size.
- With stones under 0.01 mm, a fit or a refusal may take very long if the radius that's typed, found or searched for is many meters, as for an arc that all but closes.
