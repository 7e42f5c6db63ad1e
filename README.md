# ring-spacer

Spaces round stones of different sizes around a ring with equal gaps, and prints where to drill each seat. A gap is the straight-line distance between two neighbors' centers, minus both stones' radii.

Build it with `stet build -o tmp/ring-spacer`. Give it the radius of the circle that the centers lie on, the arc, the thinnest metal allowed and the diameters in order. Lengths are in millimeters.

    $ tmp/ring-spacer --radius 9.5 --arc 120 --min-metal 0.2 2 2.5 3 3.5 3 2.5 2
    7 stones over 120° (first center to last), at a radius of 9.500 mm
    Gap: 0.549 mm (minimum 0.200 mm)

    Stone  Diameter    Angle   Along  To next
        1     2.000    0.000   0.000    2.799
        2     2.500   16.940   2.809    3.299
        3     3.000   36.935   6.124    3.799
        4     3.500   60.000   9.948    3.799
        5     3.000   83.065  13.773    3.299
        6     2.500  103.060  17.088    2.799
        7     2.000  120.000  19.897        -

    Angles are in degrees, and lengths in mm.
    Along: around the circle of centers, from the center of stone 1.
    To next: straight from center to center.

**A partial arc runs from the first stone's center to the last one's,** so half of each end stone lies outside it. Leave out `--arc`, or give 360, for a full circle, which has one more gap from the last stone back to the first. Set dividers by "To next", or measure with a tape by "Along". Both are on the circle of centers, so if you mark a surface at another radius, use the angles.

If the metal would be too thin between any two stones, including the two ends of an arc that nearly closes, it prints no marks:

    $ tmp/ring-spacer --radius 9.5 --arc 120 --min-metal 0.6 2 2.5 3 3.5 3 2.5 2
    ring-spacer: refused: the gap would be 0.548 mm, which is 0.052 mm short of the 0.600 mm minimum

It exits with 0 for a layout, 1 for a refusal, 2 for a wrong command line and 3 if the output couldn't be written.

## How sure it is
**Proved:** each stone gets one seat, in the order given. A refused layout is never printed. When the gap or another wall is refused as too thin, the shortfall is above zero, and is the minimum less the metal that's reported.

**Checked on every run,** with a proof that no layout skips the checks:
- Each gap, including the one that closes a circle, is within 0.005 mm of the stated gap, whether it's worked out from Angle, Along or To next. So any two agree to within 0.01 mm. If they didn't, the program would crash and print no marks.
- At the printed angles, every two stones have at least the minimum metal between them.

**Only tested:** the trigonometry that those checks measure with, that the solver finds the gap and fills the arc, that a refusal is deserved and its figures are right, reading the command line, and writing the numbers out. The tests use figures with known answers and generated rings, and test/recompute.py works out 1,500 random rings again from the built program's output.
