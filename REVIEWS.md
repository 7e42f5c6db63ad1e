# Reviews

## 2027-01-06, at 5892489 (after `--surface`)
**No bug found.**

Tried on the built program:
- The 16 given cases, and odd arguments: `nan`, `inf`, `-0`, `2,5`, `10mm`, an empty, missing or repeated `--surface`, each end of its range, and an arc a hair under 360°.
- Over 70,000 random rings, with radii from 0.00001 to 1,000,000 mm and up to 600 stones. Most had a surface, and many had the minimum right at the thinnest wall. Another 290,000 runs closed in on the smallest accepted radius, where a step can be all but 180°. None crashed, and every layout kept its gaps equal and its walls thick enough.
- 6,400 rings against a 50-digit model, most with a step of nearly 180°. Each was accepted with the minimum at its thinnest wall, or for some at 0.2 mm, and refused 0.000002 mm above that wall, and every distance on the surface was within 0.0005 mm.
- Fits and offers for 1,100 rings of very unequal stones, typed back in and compared with a scan of sizes. No accepted size was missed.
- Many stones: 5,000 take up to 3 s to fit or refuse, and 20,000 up to 20 s.

The model in test/recompute.py disagrees with the program on two kinds of ring that its own inputs don't reach. Near 180°, its floats are too rough to judge a wall, and the 50-digit model sides with the program. On a circle a few thousandths of a millimeter across, it measures the dividers' drift around the circle, and the program measures it straight.

For the owner to decide:
- **Ordinary rings can get four places on a surface,** though the ticket says the nearest 0.001 mm. This is the open question in NOTES.md. `-r 9 -m 0.2 -s 10` with fourteen stones of 2 mm gives a To next of 4.4504. With 4.450, walked dividers would miss the last seat by just over 0.005 mm, and the gaps would still agree to 0.006 mm, which SPEC.md allows. With 24 stones, three places would put the closing gap 0.0103 mm off, so the fourth is needed there. About 3% of rings of a finger's size got a fourth place.

Gaps that the owner has already settled, tried again:
- Over a meter across, dividers can miss a seat that's nearly 180° away. A tiny surface makes that worse than the 0.1 mm that the owner was told of: `-r 1000000 -s 1 -a 179.99995 -m 0.2 2 2` misses by 1.1 mm. No jeweler would meet this.
- The search is slow for stones under 0.001 mm. `-r 10 -m 0 -a 359.99999999997` with 100 stones of 0.000001 mm prints its refusal, and had no offer when it was stopped at 40 s. With an arc of 359.99999993, 1,000 stones of just 0.001 mm take 7 s.
