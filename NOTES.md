# Notes

## Open questions
- **Should stones that aren't neighbors keep the minimum too?** SPEC.md only speaks of the gap between neighbors. But the two ends of an arc that nearly closes, or two large stones with a tiny one between them, can come closer than that gap, and even overlap. Such a wall lets stones drop out just the same, so the layout is refused.
- **May neighbors be more than half the circle apart,** as two stones on a 270° arc would be? The chord between them would then cross the other side of the ring, and more than one gap could fill the arc. The layout is refused.

## Rules that must always hold
1. When I work the gaps out again from the printed positions, they agree to within 0.01 mm, including the one that closes a full circle.
2. I'm never given a layout that leaves less metal between any two stones than I asked for.
3. When the metal is too thin, I'm told how far short it falls, and never less than it does.
4. Every stone gets one seat, in the order that I gave, and together they fill the arc.
5. A layout whose gap is enough isn't refused for its gap, even if that's exactly the minimum.
