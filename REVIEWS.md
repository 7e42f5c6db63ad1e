# Reviews

## 2027-01-06, at 5892489 (after `--surface`)
**No bug found.**

Tried on the built program:
- The 16 given cases, and odd arguments: `nan`, `inf`, `-0`, `2,5`, `10mm`, an empty, missing or repeated `--surface`, each end of its range, and an arc a hair under 360°.
- Over 70,000 random rings, with radii from 0.00001 to 1,000,000 mm and up to 600 stones. Most had a surface, and many had the minimum right at the thinnest wall. Another 290,000 runs closed in on the smallest accepted radius, where a step can be all but 180°. None crashed, and every layout kept its gaps equal and its walls thick enough.
- 6,400 rings against a 50-digit model, most with a step of nearly 180°. Each was accepted with the minimum at its thinnest wall, or for some at 0.2 mm, and refused 0.000002 mm above that wall, and every distance on the surface was within 0.0005 mm.
- Fits and offers for 1,100 rings of very unequal stones, typed back in and compared with a scan of sizes. No accepted size was missed.
- Many stones: 5,000 take up to 3 s to fit or refuse, and 20,000 up to 20 s.

The model in test/recompute.py disagrees with the program on two kinds of ring that its own inputs don't reach. Near 180°, its floats are too rough to judge a wall, and the 50-digit model sides with the program. On a circle a few thousandths of a millimeter across, it measures the dividers' drift around the circle, and the program measures it straight.

For the owner to decide:
- **Ordinary rings can get four places on a surface,** though the ticket says the nearest 0.001 mm. This is the open question in NOTES.md. `-r 9 -m 0.2 -s 10` with fourteen stones of 2 mm gives a To next of 4.4504. With 4.450, walked dividers would miss the last seat by just over 0.005 mm, and the gaps would still agree to 0.006 mm, which SPEC.md allows. With 24 stones, three places would put the closing gap 0.0103 mm off, so the fourth is needed there. About 3% of rings of a finger's size got a fourth place.

Gaps that the owner has already settled, tried again:
- Over a meter across, dividers can miss a seat that's nearly 180° away. A tiny surface makes that worse than the 0.1 mm that the owner was told of: `-r 1000000 -s 1 -a 179.99995 -m 0.2 2 2` misses by 1.1 mm. No jeweler would meet this.
- The search is slow for stones under 0.001 mm. `-r 10 -m 0 -a 359.99999999997` with 100 stones of 0.000001 mm prints its refusal, and had no offer when it was stopped at 40 s. With an arc of 359.99999993, 1,000 stones of just 0.001 mm take 7 s.

## 2027-01-06, at 8daa32d (the same code, where the review above didn't look)
**No bug found.**

Tried on the built program:
- The ticket's "as before": 12,000 rings with stones of 0.8 to 8 mm, each typed and fitted, against a build of 5f0928b. Output, messages and exit codes were the same to the byte. Adding a surface changed no refusal.
- The figures in those rings' 6,082 refusals, of all four kinds, against a model written for this review. Every kind, gap, wall, pair of stones and shortfall was right. So were the 5,918 layouts, on no surface and on two, apart from the last digit of Along below.
- The same rings reversed, and full circles started from their second stone, gave the same gap, refusal and offers. Reversing changed no fitted size, and scaling by ten didn't change whether a ring was refused.
- 2,400 rings with exact answers, in steps of 60° or 180°, where many walls tie. Each was accepted with the minimum at its gap and refused 0.000001 mm above it, and `fit` found its radius and its arc.
- Forms of the command line: joined values, options among the stones, `--`, a misspelled or valueless option, `1/2`, `0x10`, `1e400`, stray spaces and line ends, digits of other scripts, and bytes that aren't UTF-8. Each was read rightly or got exit 2.
- Output that's closed, read-only or cut short by a file size limit gets exit 3. A refusal keeps exit 1 when its message can't be written. `--help` into a full device exits with 101, which README.md doesn't list.
- README.md's six examples print what it shows.

For the owner to decide. None of these gives a thin wall or unequal gaps:
- **Along isn't always the nearest 0.001 mm on the circle of centers,** though NOTES.md and the ticket say so. `-r 10.13 -a 270 -m 1 5 5 5` ends at 47.73650037 mm and prints 47.736, with or without `-s 10.13`. With `-r 9 -s 10.13`, the same mark is 47.737. This happened in 22 of the 5,918 layouts. It isn't counted as a bug, since the two figures are equally near to within 0.000001 mm, and 47.736 is what "as before" and NOTES.md's "the same table as none" require.
- **A refused `--arc fit` can advise a shorter arc when no arc is accepted.** `-r 4 -a fit -m 0.5 1 5 10` says "add a stone or shorten the arc", but every arc up to 360°, in steps of 0.1°, is refused. It's the full circle's refusal, as README.md says, and the radius that it offers works. It came up in 8 of 15,000 rings of a few large stones on a small circle.
- **A thin gap's shortfall can hide a much worse wall,** since the gap is reported first, as NOTES.md says. `-r 9 -a 359 -m 0.3` with nineteen stones of 3 mm is "0.183 mm short", while its two end stones overlap by 2.843 mm. Lowering the minimum to 0.117 gets a second refusal, which names them.
