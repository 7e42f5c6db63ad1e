# ring-spacer

Spaces round stones of different sizes around a ring with equal gaps, and prints where to drill each seat. A gap is the straight-line distance between two neighbors' centers, minus both stones' radii.

Build it with `stet build -o tmp/ring-spacer`. Give it the radius of the circle that the centers lie on, the arc, the thinnest metal allowed and the diameters in order. Lengths are in millimeters.

    $ tmp/ring-spacer --radius 9.5 --arc 120 --min-metal 0.2 2 2.5 3 3.5 3 2.5 2
    7 stones over 120° (first center to last), at a radius of 9.500 mm
    Gap: 0.549 mm (minimum 0.200 mm)

    Stone  Diameter    Angle   Along  To next
        1     2.000    0.000   0.000    2.799
        2     2.500   16.940   2.809    3.299
        3     3.000   36.935   6.124    3.799
        4     3.500   60.000   9.948    3.799
        5     3.000   83.065  13.773    3.299
        6     2.500  103.060  17.088    2.799
        7     2.000  120.000  19.897        -

    Angles are in degrees, and lengths in mm.
    Along: around the circle of centers, from the center of stone 1.
    To next: straight from center to center.

**A partial arc runs from the first stone's center to the last one's,** so half of each end stone lies outside it. Leave out `--arc`, or give 360, for a full circle, which has one more gap from the last stone back to the first. Set dividers by "To next", or measure with a tape by "Along". Both are on the circle of centers, unless you give `--surface`.

Walking dividers from seat to seat adds up the rounding of "To next", so it gets more places where that would move a seat or change a gap by over 0.005 mm. Your own errors add up too, so with many stones, or two that are nearly opposite, it's easier to mark by "Along" or the angles.

**Give `--surface` (or `-s`) for the distances on the band's surface.** It's the radius of the surface that you mark, from 1 to 1,000,000, and can be larger or smaller than `--radius`. Each mark is at its stone's angle, so drill along the ring's radius there.

    $ tmp/ring-spacer --radius 9.5 --arc 120 --min-metal 0.2 --surface 10 2 2.5 3 3.5 3 2.5 2
    7 stones over 120° (first center to last), at a radius of 9.500 mm
    Gap: 0.549 mm (minimum 0.200 mm)

    Stone  Diameter    Angle   Along  To next
        1     2.000    0.000   0.000    2.946
        2     2.500   16.940   2.957    3.472
        3     3.000   36.935   6.446    3.998
        4     3.500   60.000  10.472    3.998
        5     3.000   83.065  14.498    3.472
        6     2.500  103.060  17.987    2.946
        7     2.000  120.000  20.944        -

    Angles are in degrees, and lengths in mm.
    Along: around the surface, at a radius of 10.000 mm, from the mark of stone 1.
    To next: straight from mark to mark on that surface.

The gap, the angles, fitted sizes, shortfalls and offers still go by the circle of centers. The distances are to the nearest 0.001 mm, and get more places where that would make the gaps unequal, thin a wall or walk dividers off a seat. That's likelier on a surface well inside the circle of centers, which magnifies every error in a mark, including your own.

If the metal would be too thin between any two stones, including the two ends of an arc that nearly closes, it prints no marks:

    $ tmp/ring-spacer --radius 9.5 --arc 120 --min-metal 0.6 2 2.5 3 3.5 3 2.5 2
    ring-spacer: refused: the gap would be 0.548 mm, which is 0.052 mm short of the 0.600 mm minimum
    ring-spacer: try --arc 121.9
    ring-spacer: or try --radius 9.65

If the gap is too thin and another wall reads as thinner still, a second line gives the thinnest one:

    $ tmp/ring-spacer --radius 9 --arc 359 --min-metal 0.3 3 3 3 3 3 3 3 3 3 3 3 3 3 3 3 3 3 3 3
    ring-spacer: refused: the gap would be 0.117 mm, which is 0.183 mm short of the 0.300 mm minimum
    ring-spacer: also, the metal between stones 1 and 19 would be -2.843 mm (the stones overlap), which is 3.143 mm short of the 0.300 mm minimum
    ring-spacer: try --radius 189.08

It also refuses if two neighbors would have to be more than half the circle apart, as two stones on a 270° arc would.

**A refusal offers a way out.** Each offer changes that one value, and keeps the rest of your command. The arc is the accepted one that's nearest to yours, which can be shorter, as when the two ends collide. The radius is the smallest accepted one. A full circle gets no arc offer, and an offer is left out if no such size is accepted.

**Give `fit` for the arc or the radius** to use the smallest one that's accepted. The output is just what typing that size gives. Only one of them can be `fit`.

    $ tmp/ring-spacer --radius 9.5 --arc fit --min-metal 0.2 2 2.5 3 3.5 3 2.5 2
    7 stones over 107.3° (first center to last), at a radius of 9.500 mm
    ...
    $ tmp/ring-spacer --radius fit --min-metal 0.2 4 3.5 3 2.5 2 2.5 3 3.5
    8 stones around a full circle, at a radius of 4.200 mm
    ...

Arcs are found in steps of 0.1°, from 0.1 to 359.9. If none is accepted, you get the full circle's layout or refusal. So a refused `--arc fit` offers the smallest radius for a full circle, even where an open arc could take a smaller one. Radii are found in steps of 0.01 mm, from 0.01 to 1,000,000, for a partial arc or a full circle. If none is accepted, that's all it says:

    $ tmp/ring-spacer --radius fit --arc 270 --min-metal 0.2 2 2
    ring-spacer: refused: no radius fits these stones over this arc

With stones under 0.01 mm, a fit or a refusal may take very long if the radius that's typed, found or searched for is many meters, as for an arc that all but closes.

It exits with 0 for a layout or the help, 1 for a refusal, 2 for a wrong command line and 3 if the layout or the help couldn't be written.

## How sure it is
The proofs are about runs that finish. That the program doesn't crash is only tested.

**Proved:**
- Each stone gets one seat, in the order given.
- You get a layout if a gap is found that fills the arc, and that gap and every other wall measure at least the minimum, to the nearest 0.000001 mm. Exactly the minimum is enough. Otherwise you're refused.
- A gap is found unless the stones are too crowded even with two of them on one center, or fall short of the arc even with two of them opposite each other. It's within 0.000001 mm of the gap at which the stones' angles, as the program works them out, add up to the arc.
- The printed gap is within 0.0005 mm of the one that was found, and is never less than the minimum.
- A refusal for thin metal gives the gap, or else the thinnest wall and its two stones, rounded down by less than 0.001 mm. If the stones don't fit at all, it gives the gap at which two of them would share a center or be opposite each other. The shortfall is the minimum less that figure, and is above zero.
- After a thin gap, you're also given the thinnest wall that isn't a gap, if its figure is less than the gap's. So no two stones that aren't neighbors fall further short than you're told.
- A layout is printed once, and is the one for the numbers that you typed. A refusal prints no layout, and gets its own message and exit code 1.
- If writing a layout or the help fails, the exit code is 3. If it works, it's 0.
- A fitted layout keeps every promise here that a typed one does.
- A fitted size or an offered radius is accepted, and one step smaller isn't. If no radius is found, then 1,000,000 mm is refused too.
- An offered arc is accepted, and the next step toward yours isn't, unless that step passes yours. A full circle gets no arc offer.
- The surface doesn't change the gap, an angle, a fitted size or whether you're refused. Offers are worked out without it.
- No digit is lost in printing the heading's count and lengths, each stone's row, or a refusal's stones, metal and shortfall.

**Checked on every run,** with a proof that no layout skips the checks. If one failed, the program would crash and print no marks. With `--surface`, Along and To next are laid out on that surface, and the gaps, walls and seats that they give are measured on the circle of centers.
- Each gap, including the one that closes a circle, is within 0.005 mm of the printed gap, whether it's worked out from Angle, from Along or from its own To next. So any two agree to within 0.01 mm.
- On a circle up to a meter across, walking dividers from the first seat to the last gives such gaps too, and lands within 0.005 mm of each Angle.
- By Angle, every two stones have at least the minimum metal between them.
- By Along, or by walking dividers from the first seat to the last, every two stones have at least the minimum less 0.001 mm. So do two neighbors by their own To next.
- The seats start at 0° and go forward, less than once around. On a partial arc, the last Angle is within 0.001° and 0.001 mm of the end.
- Angle and Along mark the same place to within 0.001 mm. That's measured on the surface or the circle of centers, whichever is smaller.

**Only tested:**
- The geometry, which the proofs and checks above rely on to measure every gap and wall. It isn't proved that a larger gap takes up a larger angle, that the stones are placed rightly from the gap or from the marks, that distances are scaled rightly between the surface and the circle of centers, or that a wall is measured rightly.
- That the search misses no accepted size, and that an offered arc is the nearest. The search skips sizes by assuming that the accepted arcs have no holes between them, and that a radius that's plainly too small rules out every smaller one. If those hold, it's proved to find the smallest size.
- That a fit or an offer leaves the rest of your command as it was, and that an offer is printed as it was found and reads back as the same size.
- That neighbors in a refused layout have the gap that it gives, and that the line about a thinner wall comes before the offers and in no other kind of refusal.
- That Along and To next are rounded to the nearest 0.001 mm when they have three places. Within 0.000000001 mm of a tie, or as near as a huge ring can be worked out, you may get either figure.
- What Stet's libraries do: parsing the command line, reading the arc and writing it in the heading, lining up the table's columns, and escaping a message.
- That `--help` prints the help.
- The wording around the numbers, and the key below the table, including the surface's radius there.

The tests use figures with known answers and generated rings. test/recompute.py shares no code with the program, and works out 1,500 random rings again from the built program's output. It tries about 1,000 more with the minimum right at their thinnest wall, and just past it. For 500 more it types each fitted or offered size back in, and it times fits and refusals of 1,000 stones, which take about 0.1 s. It gives 600 more a surface, works their marks out again, and compares each answer with the one for no surface. On small rings, the searches are compared with trying every arc, and every radius up to 20 mm.
