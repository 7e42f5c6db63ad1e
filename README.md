# ring-spacer

This command tells a jeweler where to drill the seats for round stones of different sizes, so that the gaps between them are equal. If that would leave too little metal to hold the stones, it refuses, and says how far short the metal falls. A gap is the straight-line distance between two neighbors' centers, minus both stones' radii. A wall is the metal between any two stones, whether or not they're neighbors.

## Laying out a ring
Build the program with `stet build -o tmp/ring-spacer`. Give it the radius of the circle that the stones' centers lie on, the arc to cover, the thinnest metal that you allow, and the diameters in order. Lengths are in millimeters, and the arc is in degrees.

    $ tmp/ring-spacer --radius 9.5 --arc 120 --min-metal 0.2 2 2.5 3 3.5 3 2.5 2
    7 stones over 120° (first center to last), at a radius of 9.500 mm
    Gap: 0.549 mm (minimum 0.200 mm)

    Stone  Diameter    Angle   Along  To next
        1     2.000    0.000   0.000    2.799
        2     2.500   16.940   2.809    3.299
        3     3.000   36.935   6.124    3.799
        4     3.500   60.000   9.948    3.799
        5     3.000   83.065  13.773    3.299
        6     2.500  103.060  17.088    2.799
        7     2.000  120.000  19.897        -

    Angles are in degrees, and lengths in mm.
    Along: around the circle of centers, from the center of stone 1.
    To next: straight from center to center.

A partial arc runs from the first stone's center to the last one's, so half of each end stone lies outside it. Leave out `--arc`, or give 360, for a full circle, which has one more gap from the last stone back to the first.

You can mark the seats by Angle, measure with a tape by Along, or walk dividers from seat to seat by To next. Your own errors add up with dividers, so with many stones, or two that are nearly opposite, it's easier to use Along or Angle. A column has three decimal places, and gets more where rounding would make the gaps unequal, thin a wall or move a seat.

## When there's too little metal
If any wall would be too thin, including the one between the ends of an arc that nearly closes, you get no marks:

    $ tmp/ring-spacer --radius 9.5 --arc 120 --min-metal 0.6 2 2.5 3 3.5 3 2.5 2
    ring-spacer: refused: the gap would be 0.548 mm, which is 0.052 mm short of the 0.600 mm minimum
    ring-spacer: try --arc 121.9
    ring-spacer: or try --radius 9.65

Each offer changes that one value, and keeps the rest of your command. The arc is the accepted one that's nearest to yours, which can be shorter, as when the two ends collide. The radius is the smallest accepted one. A full circle gets no arc offer, and an offer is left out if no such size is accepted.

If the gap is enough and another wall isn't, the refusal names that wall's two stones. If the gap is too thin and another wall reads as thinner still, a second line gives the thinnest one:

    $ tmp/ring-spacer --radius 9 --arc 359 --min-metal 0.3 3 3 3 3 3 3 3 3 3 3 3 3 3 3 3 3 3 3 3
    ring-spacer: refused: the gap would be 0.117 mm, which is 0.183 mm short of the 0.300 mm minimum
    ring-spacer: also, the metal between stones 1 and 19 would be -2.843 mm (the stones overlap), which is 3.143 mm short of the 0.300 mm minimum
    ring-spacer: try --radius 189.08

The program also refuses if two neighbors would have to be more than half the circle apart, as two stones on a 270° arc would.

## Finding the smallest arc or radius
Give `fit` for the arc or the radius, but not both, to use the smallest one that's accepted. The output is just what typing that size gives.

    $ tmp/ring-spacer --radius 9.5 --arc fit --min-metal 0.2 2 2.5 3 3.5 3 2.5 2
    7 stones over 107.3° (first center to last), at a radius of 9.500 mm
    ...
    $ tmp/ring-spacer --radius fit --min-metal 0.2 4 3.5 3 2.5 2 2.5 3 3.5
    8 stones around a full circle, at a radius of 4.200 mm
    ...

Arcs are found in steps of 0.1°, from 0.1 to 359.9. If none is accepted, you get the full circle's layout or refusal. So a refused `--arc fit` offers the smallest radius for a full circle, even where an open arc could take a smaller one. Radii are found in steps of 0.01 mm, from 0.01 to 1,000,000. If none is accepted, that's all the program says:

    $ tmp/ring-spacer --radius fit --arc 270 --min-metal 0.2 2 2
    ring-spacer: refused: no radius fits these stones over this arc

## Marking on the band's surface
Along and To next are measured on the circle of centers, unless you give `--surface` (or `-s`). That's the radius of the surface that you mark. It has to be a number from 1 to 1,000,000, and can be larger or smaller than `--radius`. Each mark is at its stone's angle, so drill along the ring's radius there.

    $ tmp/ring-spacer --radius 9.5 --arc 120 --min-metal 0.2 --surface 10 2 2.5 3 3.5 3 2.5 2
    7 stones over 120° (first center to last), at a radius of 9.500 mm
    Gap: 0.549 mm (minimum 0.200 mm)

    Stone  Diameter    Angle   Along  To next
        1     2.000    0.000   0.000    2.946
        2     2.500   16.940   2.957    3.472
        3     3.000   36.935   6.446    3.998
        4     3.500   60.000  10.472    3.998
        5     3.000   83.065  14.498    3.472
        6     2.500  103.060  17.987    2.946
        7     2.000  120.000  20.944        -

    Angles are in degrees, and lengths in mm.
    Along: around the surface, at a radius of 10.000 mm, from the mark of stone 1.
    To next: straight from mark to mark on that surface.

Gaps, walls, seats, fitted sizes and offers still go by the circle of centers. A surface well inside that circle magnifies every error in a mark, including your own, so its distances are likelier to get more places.

## Exit codes and slow runs
The program exits with 0 for a layout or the help, 1 for a refusal, 2 for a wrong command line and 3 if the layout or the help couldn't be written.

A fit or a refusal of 1,000 stones takes about 0.1 s. With stones under 0.01 mm, it may take very long if the radius that's typed, found or searched for is many meters, as for an arc that all but closes.

## How sure it is
You rely on equal gaps, enough metal and a true shortfall. The first two are checked on the printed numbers in every run, and the third is proved. All three rest on the program's trigonometry, which is only tested.

### Checked on every run
It's proved that no layout skips these checks. If one failed, the program would crash and print no marks.
- **The gaps are equal.** Each is within 0.005 mm of the printed gap, whichever column you work it out from, so any two agree to within 0.01 mm. That includes the gap that closes a circle. On a circle up to a meter across, walking dividers from the first seat to the last gives such gaps too, and lands within 0.005 mm of each seat.
- **There's enough metal.** Marking by Angle leaves at least your minimum between every two stones. A tape, or dividers that are walked from the first seat or set across one gap, take no more than 0.001 mm off that.
- **The seats fill the arc.** They start at 0° and go forward, less than once around, and the last seat of a partial arc is within 0.001° and 0.001 mm of its end. Angle and Along mark the same place to within 0.001 mm, on the surface or the circle of centers, whichever is smaller.

### Proved
These hold for every run that finishes.
- **The shortfall is true.** It's your minimum less the metal that the refusal gives. If a gap fills the arc, that metal is the gap, or else the thinnest wall, rounded down by less than 0.001 mm, and no two stones that aren't neighbors fall further short than you're told. If none does, it's the gap at which two stones would share a center or be opposite each other.
- **You aren't refused without cause.** You get a layout exactly when a gap fills the arc, and it and every other wall are at least your minimum, to the nearest 0.000001 mm. That gap is found to within 0.000001 mm, unless the stones don't fit even with two on one center, or stop short even with two opposite each other. The printed gap is within 0.0005 mm of the one found, and never less than your minimum.
- **You get the answer for what you typed.** A layout is printed once, with one seat for each stone, in your order, and a refusal prints none. No digit is lost in printing the heading's lengths, a stone's row or a refusal's figures. A layout, a refusal and lost output get the exit codes above.
- **A fitted or offered size is accepted,** and its layout keeps every promise here. One step smaller is refused. For an offered arc, it's the next step toward yours, unless that passes yours. If no radius is found, then 1,000,000 mm is refused too.
- **The surface moves no stone.** It doesn't change the gap, an angle, a fitted size, an offer or whether you're refused.

### Only tested
- **The trigonometry** places the stones, measures each wall and scales distances to the surface. It takes for granted that a larger gap needs a larger angle, and that the neighbors in a refused ring have the gap that you're told.
- **The search misses no accepted size,** and an offered arc is the nearest. The search assumes that the accepted arcs have no holes between them, and that a radius that's plainly too small rules out every smaller one. If so, it's proved to find the smallest size.
- **A fit or an offer keeps the rest of your command,** and an offer reads back as the size that was found.
- **A distance with three places is the nearest 0.001 mm.** Within 0.000000001 mm of a tie, or as near as a huge ring can be worked out, you may get either figure.
- **The program doesn't crash, and its words are right.** That covers reading the command line and the arc, the help, the arc in the heading, the table's alignment and key, and the wording and order of a refusal's lines.

The tests use figures with known answers and generated rings, and on small rings they compare the searches with trying every arc, and every radius up to 20 mm. test/recompute.py shares no code with the program. It works out over 3,000 random rings again from the built program's output, including ones with a surface, a fitted size, or the minimum right at the thinnest wall.

## For programmers
Run `stet test` as you work, and `stet prove --thorough` and `stet test --thorough --scripts` before you finish. NOTES.md has the rules to keep.

| File in src/ | Its job |
|-|-|
| main.stet | Reads the command line and prints the answer |
| request.stet | Defines what the jeweler asks for |
| solver.stet | Finds the gap that fills the arc |
| walls.stet | Measures the metal between seats |
| judge.stet | Accepts or refuses a request |
| fit.stet | Searches for accepted sizes |
| marks.stet | Rounds the numbers that are printed |
| layout.stet | Joins the judging to the marks, and claims what a layout promises |
| report.stet | Words a layout or a refusal |
| command_*.tests | Run the whole command, one subject to a file |
| helpers.tests | Holds what the tests share |
