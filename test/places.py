#!/usr/bin/env python3
"""Checks places against exact fractions, on a grid of 5,000 by 5,000 and at the limits of the input."""
import bisect
import json
import math
import os
import random
import shutil
import subprocess
from fractions import Fraction

random.seed(1)


def exact(number):
    return Fraction(str(number))


def ground(ties, inline, crossline):
    a, b, c = ({key: exact(value) for key, value in tie.items()} for tie in ties)
    b, c = ({key: tie[key] - a[key] for key in a} for tie in (b, c))
    i, x = inline - a["inline"], crossline - a["crossline"]
    whole = b["inline"] * c["crossline"] - c["inline"] * b["crossline"]
    to_b = (i * c["crossline"] - x * c["inline"]) / whole
    to_c = (x * b["inline"] - i * b["crossline"]) / whole
    return [a[key] + to_b * b[key] + to_c * c[key] for key in ("east", "north")]


def selects(place, east, north):
    points = [(exact(e) - east, exact(n) - north) for e, n in place.get("path") or place["area"]]
    last = points[0] if "area" in place else points[-1]
    is_inside = False
    for (ax, ay), (bx, by) in zip(points, points[1:] + [last]):
        dx, dy = bx - ax, by - ay
        share = min(max(-(ax * dx + ay * dy) / (dx * dx + dy * dy or 1), 0), 1)
        if (ax + share * dx) ** 2 + (ay + share * dy) ** 2 <= exact(place["within"]) ** 2:
            return True
        is_inside ^= (ay > 0) != (by > 0) and ax - ay * dx / dy > 0
    return "area" in place and is_inside


def check(lines, ties, places, records):
    """Syncs a square grid, checks these records, and returns how many of them are selected."""
    shutil.rmtree("copies", ignore_errors=True)
    with open("survey/a", "wb") as source:
        source.truncate(lines * lines)
    axis = {"first": 0, "last": lines - 1}
    sizes = {"header_bytes": 0, "record_bytes": 1}
    entry = {"name": "a", "inlines": axis, "crosslines": axis, "ties": ties, **sizes}
    for path, value in [("layout", {"files": [entry]}), ("area", {"places": places})]:
        with open(path, "w") as file:
            json.dump(value, file)

    command = "sync --source survey --copies copies --layout layout --outline area --allow-holes"
    subprocess.run([os.environ["PROGRAM"], *command.split()], check=True, timeout=30)
    with open("copies/a.coverage.json") as file:
        ends = [span[end] for span in json.load(file)["records"]["spans"] for end in ("start", "end")]

    held = [record for record in records if bisect.bisect_right(ends, record) % 2 == 1]
    for record in records:
        node = ground(ties, *divmod(record, lines))
        assert (record in held) == any(selects(place, *node) for place in places), (record, ties)
    return len(held)


def tie(inline, crossline, east, north):
    return {"inline": inline, "crossline": crossline, "east": east, "north": north}


def anywhere(low, high):
    return random.randint(low * 100, high * 100) / 100


def around_the_middle(turns, radius):
    angle = turns * 2 * math.pi
    return [round(474000 + radius * math.cos(angle), 2), round(6359400 + radius * math.sin(angle), 2)]


os.mkdir("survey")

# The lines are 12.5 m apart, and turned by 30 degrees.
turned = [
    tie(0, 0, 431250.57, 6348000.13),
    tie(4999, 0, 462494.31, 6402115.9),
    tie(0, 4999, 485366.33, 6316756.39),
]
wells = [
    {"path": [around_the_middle(random.random(), anywhere(0, 31000))], "within": 500}
    for _ in range(300)
]
jagged = [around_the_middle(i / 2000, anywhere(15000, 25000)) for i in range(2000)]
sample = random.sample(range(5000 * 5000), 60)
assert 0 < check(5000, turned, wells + [{"area": jagged, "within": 500}], sample) < 60

# Ties and points that are as far apart as they can be, with a place whose edge crosses the grid.
FAR = 10**8
for bits in [4, 16, 31, 62]:
    for kind in ["path", "area"]:
        i, x = (random.randrange(1 << (bits - 1), 1 << bits) for _ in range(2))
        far = [tie(i, -x, FAR, anywhere(0, FAR)), tie(3, 3, 0, 0), tie(x, i, anywhere(0, FAR), -FAR)]
        east = anywhere(-FAR, FAR)
        edge = {kind: [[east, FAR], [-east, -FAR], [FAR, 0]], "within": round(FAR / i / 4, 2)}
        assert 0 < check(8, far, [edge], range(64)) < 64
