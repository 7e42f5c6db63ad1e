# Notes

## Open questions
- **When `--arc fit` is refused, which radius should it offer?** It answers just as for a full circle, so it offers the full circle's. An open arc can sometimes take the stones on a smaller circle, because its ends need only the minimum between them, and not a whole gap.
- **May a fit or a refusal take over two seconds, for stones under 0.001 mm on a circle that's many meters across?** Rounding there refuses some radii just above the smallest accepted one, so keeping rule 7 means trying them one by one. A thousand stones of about 0.00002 mm took 36 s, at a radius of 877 m. The alternative is to stay quick, and sometimes miss the smallest radius there.

## Rules that must always hold
1. When I work the gaps out again from the printed positions, they agree to within 0.01 mm, including the one that closes a full circle. That goes for Angle, for Along, and, on a circle up to a meter across, for dividers that are walked by To next.
2. I'm never given a layout that leaves less metal between any two stones than I asked for, whether or not they're neighbors. Only a mark by distance may leave less, by up to 0.001 mm.
3. When the gap or another wall is too thin, I'm told how far short it falls.
4. Every stone gets one seat, in the order that I gave, and together they fill the arc.
5. A layout whose gap is enough isn't refused for its gap, even if that's exactly the minimum. The same goes for any other wall.
6. A size that the program finds or offers is accepted when I type it back in, just as it's printed.
7. It's the tightest: one step smaller is refused, or for an offered arc, one step nearer to mine. The search never misses an accepted size.
8. A fitted layout keeps every promise that a typed one does.

## Other rules
- There have to be at least two stones. The minimum metal has no default, and may be 0, which lets stones touch.
- Lengths are read and compared to the nearest 0.000001 mm, and end at 1,000,000 mm, about where floats stop resolving that.
- The gap is printed to the nearest 0.001 mm, and gets more places if it would then read as less than the minimum.
- The distances are printed to the nearest 0.001 mm. If that would take a wall more than 0.001 mm under the minimum, Along or To next gets more places. To next's extra places are rounded down. With three, it can be up to 0.0005 mm wider than the circle, which means the far side.
- Angles have three places, and more if rounding would move a seat by over 0.00025 mm or take a wall below the minimum.
- A refusal rounds the metal down to 0.001 mm, so its gap can read 0.001 mm less than a layout's.
- A thin gap is reported first. If the gap is enough, the thinnest other wall is reported, with its two stones. Both are judged before the marks are rounded.
- If the stones are so crowded that no gap fills the arc, even a negative one, the refusal gives the least that it falls short by.
- `fit` takes the smallest accepted arc, in steps of 0.1° up to 359.9, or the smallest accepted radius, in steps of 0.01 mm up to 1,000,000. Only one of them can be `fit`. With no arc, the answer is the full circle's. With no radius, it's a refusal that offers nothing.
- Any other refusal offers the accepted arc that's nearest to mine, except for a full circle, and then the smallest accepted radius. Each keeps the rest of my command, and is left out if there's no such size.
