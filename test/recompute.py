#!/usr/bin/env python3
"""Runs the built program, $PROGRAM, and works its gaps out again from what it prints.

The geometry here is written from SPEC.md, with coordinates, and shares nothing with the program.
"""
import itertools
import math
import os
import random
import re
import resource
import subprocess
from collections import Counter, namedtuple
from dataclasses import dataclass, replace
from functools import cached_property

# The program compares lengths to the nearest millionth of a millimeter.
RESOLUTION = 1e-6

ALSO = "ring-spacer: also, "

Answer = namedtuple("Answer", ["code", "output", "message"])


@dataclass(frozen=True)
class Ring:
    """A request, and a model of its geometry.

    The model disagrees with the program on two kinds of ring, which this script's inputs don't
    reach. If you add either, suspect the model first.
    - Where neighbors are all but 180° apart, its floats are too rough to judge a wall. A model
      with 50 digits sided with the program.
    - It measures the dividers' drift around the circle, and the program measures it straight. The
      two differ on a circle that's a few thousandths of a millimeter across.
    """
    diameters: list
    radius: float  # This or the arc can be "fit" for the program, but not for the model.
    arc: float
    min_metal: float
    surface: "float | None" = None

    @cached_property
    def neighbors(self):
        pairs = [(i, i + 1) for i in range(len(self.diameters) - 1)]
        if self.arc == 360:
            pairs.append((len(self.diameters) - 1, 0))
        return pairs

    def arguments(self):
        options = ["--radius", self.radius, "--arc", self.arc, "--min-metal", self.min_metal]
        options += ["--surface", self.surface] if self.surface else []
        return [str(word) for word in options + self.diameters]

    def reach(self, i, j):
        return (self.diameters[i] + self.diameters[j]) / 2

    def largest_gap(self):
        """Returns the gap that puts two neighbors opposite each other."""
        return 2 * self.radius - max(self.reach(i, j) for i, j in self.neighbors)

    def metal(self, radians, i, j):
        a, b = ((math.cos(radians[k]), math.sin(radians[k])) for k in (i, j))
        return self.radius * math.dist(a, b) - self.reach(i, j)

    def walk(self, gap):
        """Returns the angles that this gap leads to, or None if a chord is too long."""
        radians = [0]
        for i, j in self.neighbors:
            sine = (self.reach(i, j) + gap) / (2 * self.radius)
            if sine > 1 + 1e-15:
                return None
            radians.append(radians[-1] + 2 * math.asin(max(0, min(sine, 1))))
        return radians

    def has_room_for(self, gap):
        radians = self.walk(gap)
        return radians is not None and math.degrees(radians[-1]) <= self.arc + 1e-12

    def solve(self, low):
        """Returns the largest gap that there's room for, given one that there is."""
        assert self.has_room_for(low)
        high = 2 * self.radius
        for _ in range(100):
            middle = (low + high) / 2
            low, high = (middle, high) if self.has_room_for(middle) else (low, middle)
        return low

    def thinnest_wall(self, radians):
        # Python is too slow to try every pair of a very large ring.
        count = len(self.diameters)
        pairs = itertools.combinations(range(count), 2) if count <= 200 else self.neighbors
        return min(self.metal(radians, i, j) for i, j in pairs)

    def plainly_fits(self):
        """Returns True if the ring is owed a layout, with a little to spare."""
        enough = self.min_metal + RESOLUTION
        if not self.has_room_for(enough) or self.has_room_for(self.largest_gap() - 1e-9):
            return False
        return self.thinnest_wall(self.walk(self.solve(enough))) >= enough


def table_rows(output):
    return [line.split() for line in output.splitlines() if re.match(r" *\d+ +\d", line)]


def check_layout(ring, output):
    rows = table_rows(output)
    assert [(int(row[0]), float(row[1])) for row in rows] == list(enumerate(ring.diameters, 1))

    degrees = [float(row[2]) for row in rows]
    assert degrees[0] == 0 and degrees == sorted(degrees) and degrees[-1] < 360
    assert ring.arc == 360 or abs(degrees[-1] - ring.arc) <= 0.0005 + 1e-9

    # A seat is drilled along the ring's radius, so it has its mark's angle.
    marked_radius = ring.surface or ring.radius
    by_angle = [math.radians(angle) for angle in degrees]
    by_along = [float(row[3]) / marked_radius for row in rows]
    turns = [2 * math.asin(min(float(row[4]) / (2 * marked_radius), 1)) for row in rows[:-1]]
    by_dividers = list(itertools.accumulate(turns, initial=0))
    gaps = [float(re.search(r"Gap: (\S+)", output)[1])]
    assert gaps[0] >= ring.min_metal
    for i, j in ring.neighbors:
        by_chord = float(rows[i][4]) * (ring.radius / marked_radius) - ring.reach(i, j)
        gaps += [ring.metal(by_angle, i, j), ring.metal(by_along, i, j), by_chord]
    assert max(gaps) - min(gaps) <= 0.01

    # On a circle that's over a meter across, no chord can place a seat nearly 180° away.
    if ring.radius <= 500 or max(turns) < math.radians(179.9):
        walked_gaps = [ring.metal(by_dividers, i, j) for i, j in ring.neighbors]
        assert max(gaps + walked_gaps) - min(gaps + walked_gaps) <= 0.01
        drift = max(abs(walked - angle) for walked, angle in zip(by_dividers, by_angle))
        assert ring.radius * drift <= 0.005 + RESOLUTION

    assert ring.thinnest_wall(by_angle) >= ring.min_metal - RESOLUTION
    for metal in [min(gaps), ring.thinnest_wall(by_along), ring.thinnest_wall(by_dividers)]:
        assert metal >= ring.min_metal - 0.001 - RESOLUTION


def check_worst_shortfall(ring, radians, message):
    """Checks that the message says how far short the thinnest metal of all falls."""
    metal = ring.min_metal - max(map(float, re.findall(r"(\S+) mm short", message)))
    assert metal - RESOLUTION <= ring.thinnest_wall(radians) < metal + 0.001


def check_worse_wall(ring, radians, gap, line):
    """Checks that the line is about a wall that isn't a gap, and reads as less than the gap."""
    first, second, figure = re.search(r"stones (\d+) and (\d+) would be (\S+)", line).groups()
    pair, metal = (int(first) - 1, int(second) - 1), float(figure)
    assert pair not in ring.neighbors and metal < gap - RESOLUTION
    assert metal - RESOLUTION <= ring.metal(radians, *pair) < metal + 0.001


def check_refusal(ring, message):
    """Checks that the refusal is deserved and its shortfall is right, and returns its kind."""
    assert message.count(ALSO) <= message.count("refused: the gap would be")
    if "180° apart" in message:
        largest_gap = ring.largest_gap()
        assert largest_gap >= ring.min_metal - RESOLUTION and ring.has_room_for(largest_gap - 1e-9)
        return "sparse"

    missing = float(re.search(r"(\S+) mm short", message)[1])
    metal = ring.min_metal - missing
    assert missing > 0
    if "don't fit" in message:
        assert not ring.has_room_for(metal + RESOLUTION)
        return "crowded"

    if "the gap would be" in message:
        assert not ring.has_room_for(ring.min_metal + 1e-9)
        assert not ring.has_room_for(metal + 0.001 + RESOLUTION)
        assert ring.has_room_for(metal - RESOLUTION)
        radians = ring.walk(ring.solve(metal - RESOLUTION))
        check_worst_shortfall(ring, radians, message)
        if ALSO in message:
            check_worse_wall(ring, radians, metal, message.splitlines()[1])
        return "thin gap"

    radians = ring.walk(ring.solve(ring.min_metal - RESOLUTION))
    i, j = (int(number) - 1 for number in re.search(r"stones (\d+) and (\d+)", message).groups())
    wall = ring.metal(radians, i, j)
    assert wall < ring.min_metal and wall <= ring.thinnest_wall(radians) + RESOLUTION
    assert metal - RESOLUTION <= wall < metal + 0.001
    check_worst_shortfall(ring, radians, message)
    return "thin wall"


def run_program(ring):
    run = subprocess.run([os.environ["PROGRAM"], *ring.arguments()], capture_output=True,
                         encoding="utf-8")
    return Answer(run.returncode, run.stdout, run.stderr)


def check(ring):
    answer = run_program(ring)
    try:
        if answer.code == 0:
            check_layout(ring, answer.output)
            return "layout"
        assert answer.code == 1 and answer.output == ""
        return check_refusal(ring, answer.message)
    except AssertionError:
        print(" ".join(ring.arguments())[:2000], answer.output[:2000], answer.message, sep="\n")
        raise


def random_ring(rng):
    scale = rng.choice([1, 1, 1, 1, 0.01, 100, 30_000])
    count = rng.choice([2, 3, 4, rng.randint(5, 30)])
    largest = rng.choice([2, 4, 12, 30])
    diameters = [round(rng.uniform(0.5, largest) * scale, 3) for _ in range(count)]
    if rng.random() < 0.5:
        diameters.sort()
    arc = rng.choice([360, 360, 180, round(rng.uniform(1, 360), 4), rng.randint(330, 359)])
    min_metal = round(rng.choice([0, 0.1, 0.25, 1]) * scale, 4)
    return Ring(diameters, round(rng.uniform(6, 14) * scale, 4), arc, min_metal)


def check_at_the_limit(ring):
    """Tries the ring with a minimum right at its thinnest wall, and then with one just past it.

    Returns the kind of that refusal, or None if the ring has no layout to start from.
    """
    if not ring.has_room_for(0) or ring.has_room_for(ring.largest_gap() - 1e-9):
        return None
    wall = ring.thinnest_wall(ring.walk(ring.solve(0)))
    if not 0 <= wall <= 1e6 - 1:
        return None

    at_limit = replace(ring, min_metal=math.floor(wall * 1e6) / 1e6)
    assert check(at_limit) == "layout", at_limit.arguments()
    return check(replace(ring, min_metal=round(at_limit.min_metal + 2 * RESOLUTION, 6)))


def check_fitted_radius(ring):
    """Returns the radius that's found, as it's offered, or None."""
    fitted = run_program(replace(ring, radius="fit"))
    if fitted.code != 0:
        refusal = "ring-spacer: refused: no radius fits these stones over this arc\n"
        assert fitted == Answer(1, "", refusal), ring.arguments()
        assert not any(replace(ring, radius=10 ** power).plainly_fits() for power in range(-2, 7))
        return None

    step = round(float(re.search(r"radius of (\S+)", fitted.output)[1]) * 100)
    typed = replace(ring, radius=step / 100)
    assert run_program(typed) == fitted and check(typed) == "layout", ring.arguments()
    assert step == 1 or check(replace(ring, radius=(step - 1) / 100)) != "layout", ring.arguments()
    smaller = (replace(ring, radius=below / 100) for below in range(1, step, step // 50 + 1))
    assert not any(other.plainly_fits() for other in smaller), ring.arguments()
    return f"{step / 100:.2f}"


def check_fitted_arc(ring, fitting_steps):
    fitted = run_program(replace(ring, arc="fit"))
    heading = re.search(r"stones over (\S+)°", fitted.output)
    if not heading:
        assert fitted == run_program(replace(ring, arc=360)) and not fitting_steps, ring.arguments()
        return

    step = round(float(heading[1]) * 10)
    typed = replace(ring, arc=step / 10)
    assert run_program(typed) == fitted and check(typed) == "layout", ring.arguments()
    assert step == 1 or check(replace(ring, arc=(step - 1) / 10)) != "layout", ring.arguments()
    assert all(step <= other for other in fitting_steps), ring.arguments()


def check_sizes(ring):
    """Checks both fits, and any offers. Returns which way an offered arc goes."""
    fitting_steps = [step for step in range(1, 3600, 23)
                     if replace(ring, arc=step / 10).plainly_fits()]
    check_fitted_arc(ring, fitting_steps)
    radius = check_fitted_radius(ring)
    code, _, message = run_program(ring)
    if code == 0:
        return "layout"

    arc = re.search(r"--arc (\d+\.\d)\n", message)
    offers = [f"--arc {arc[1]}"] if arc else []
    offers += [f"--radius {radius}"] if radius else []
    lines = [f"ring-spacer: {words} {offer}" for words, offer in zip(["try", "or try"], offers)]
    assert message.splitlines()[1 + message.count(ALSO):] == lines, ring.arguments()
    if not arc:
        assert ring.arc == 360 or not fitting_steps, ring.arguments()
        return "no arc"

    step, own = round(float(arc[1]) * 10), ring.arc * 10
    nearer = step + (1 if step < own else -1)
    assert ring.arc != 360 and check(replace(ring, arc=step / 10)) == "layout", ring.arguments()
    assert nearer == 0 or check(replace(ring, arc=nearer / 10)) != "layout", ring.arguments()
    assert all(abs(step - own) <= abs(other - own) for other in fitting_steps), ring.arguments()
    return "shorter" if step < own else "longer"


def check_surface(ring, surface):
    """Checks that a surface changes only the distances. Returns whether they got extra places."""
    surfaced = replace(ring, surface=surface)
    for sizes in [{"radius": "fit"}, {"arc": "fit"}, {}]:
        plain = run_program(replace(ring, **sizes))
        answer = run_program(replace(surfaced, **sizes))
        rows = table_rows(answer.output)
        assert (answer.code, answer.message) == (plain.code, plain.message), surfaced.arguments()
        assert answer.output.splitlines()[:2] == plain.output.splitlines()[:2], surfaced.arguments()
        assert [row[:3] for row in rows] == [row[:3] for row in table_rows(plain.output)]
    if check(surfaced) != "layout":
        return "refusal"

    gap = ring.solve(ring.min_metal - RESOLUTION)
    for i, j in ring.neighbors:
        chord = (ring.reach(i, j) + gap) * surface / ring.radius
        assert abs(float(rows[i][4]) - chord) <= 0.0005 + 1e-7, surfaced.arguments()

    # This model's angle across all but 180° is too rough to compare with.
    if gap < ring.largest_gap() - ring.radius * 1e-6:
        for row, radians in zip(rows, ring.walk(gap)):
            assert abs(float(row[3]) - surface * radians) <= 0.0005 + 1e-7, surfaced.arguments()
    places = max(len(cell.partition(".")[2]) for cell in rows[0][3:])
    return "three places" if places == 3 else "more places"


def check_random_surface(rng):
    ring = random_ring(rng)
    near = round(max(1, ring.radius * rng.uniform(0.7, 1.3)), 4)
    surface = rng.choice([near, near, 1, 1_000_000, round(10 ** rng.uniform(0, 6), 6)])
    check_at_the_limit(replace(ring, surface=surface))
    return check_surface(ring, surface)


def seconds_for(ring, code):
    """Returns the processor time of one run, which a busy machine doesn't add to."""
    before = resource.getrusage(resource.RUSAGE_CHILDREN)
    assert run_program(ring).code == code
    after = resource.getrusage(resource.RUSAGE_CHILDREN)
    return after.ru_utime + after.ru_stime - before.ru_utime - before.ru_stime


rng = random.Random(1)
kinds = Counter(check(random_ring(rng)) for _ in range(1500))
assert len(kinds) == 5 and min(kinds.values()) >= 10, kinds

limits = Counter(check_at_the_limit(random_ring(rng)) for _ in range(2500))
assert set(limits) == {None, "thin gap", "thin wall"} and min(limits.values()) >= 100, limits

sizes = Counter(check_sizes(random_ring(rng)) for _ in range(500))
assert len(sizes) == 4 and min(sizes.values()) >= 10, sizes

surfaces = Counter(check_random_surface(rng) for _ in range(600))
assert len(surfaces) == 3 and min(surfaces.values()) >= 50, surfaces

many_stones = [1 + i % 7 / 2 for i in range(10_000)]
assert check(Ring(many_stones, 5000, 360, 0.2)) == "layout"
assert check(Ring(many_stones, 1_000_000, 359, 0.2)) == "layout"
assert check(Ring(many_stones, 1_000_000, 360, 0.2, surface=1)) == "layout"

for radius, arc, code in [("fit", 360, 0), ("fit", 359.9, 0), ("fit", 0.2, 0), (500, "fit", 0),
                          (400, "fit", 1), (500, 300, 1), (500, 359.9, 1)]:
    assert seconds_for(Ring(many_stones[:1000], radius, arc, 0.2), code) < 2, (radius, arc)

print(dict(kinds), dict(limits), dict(sizes), dict(surfaces))
