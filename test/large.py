#!/usr/bin/env python3
"""Moves an outline around the far end of a 1 TB survey, which is itself sparse to fit on the disk."""
import json
import os
import struct
import subprocess

HEADER, RECORD, LINES = 3600, 10240, 10000
NEARBY = [(il, xl) for il in range(9950, LINES) for xl in range(9950, LINES)]


def offset(node):
    return HEADER + (node[0] * LINES + node[1]) * RECORD


def record(node, version):
    return struct.pack("<HHI", *node, version) * (RECORD // 8)


def write_source(version):
    with open("survey/a.sgy", "r+b") as source:
        for node in NEARBY:
            os.pwrite(source.fileno(), record(node, version), offset(node))


def save_json(path, value):
    with open(path, "w") as file:
        json.dump(value, file)


def run(arguments):
    return subprocess.run([os.environ["PROGRAM"], *arguments.split()]).returncode


def sync_diamond(center, radius, flags="", source="survey", copies="copies"):
    low, high = center - radius, center + radius
    corners = [[low, center], [center, high], [high, center], [center, low]]
    save_json("area", {"polygons": [corners]})
    folders = f"--source {source} --copies {copies}"
    return run(f"sync {folders} --layout layout --outline area --allow-holes {flags}")


def check_diamond(center, radius, version):
    inside = {n for n in NEARBY if abs(n[0] - center) + abs(n[1] - center) <= radius}
    with open("copies/a.sgy", "rb") as copy:
        for node in NEARBY:
            expected = record(node, version) if node in inside else bytes(RECORD)
            assert os.pread(copy.fileno(), RECORD, offset(node)) == expected, node

    with open("copies/a.sgy.coverage.json") as file:
        spans = json.load(file)["records"]["spans"]
    assert {divmod(n, LINES) for s in spans for n in range(s["start"], s["end"])} == inside

    stat = os.stat("copies/a.sgy")
    assert stat.st_size == os.path.getsize("survey/a.sgy")
    assert stat.st_blocks * 512 <= len(inside) * RECORD + (2 * len(spans) + 16) * stat.st_blksize
    assert run("verify --source survey --copies copies --allow-holes") == 0


os.mkdir("survey")
with open("survey/a.sgy", "wb") as new_source:
    new_source.write(b"H" * HEADER)
    new_source.truncate(offset((LINES, 0)))
write_source(1)
axis = {"first": 0, "last": LINES - 1}
sizes = {"header_bytes": HEADER, "record_bytes": RECORD}
save_json("layout", {"files": [{"name": "a.sgy", "inlines": axis, "crosslines": axis, **sizes}]})

for diamond in [(9970, 15), (9985, 30), (9990, 3)]:
    assert sync_diamond(*diamond) == 0
    check_diamond(*diamond, version=1)

# A hollow copy stands in for the survey.
assert sync_diamond(9980, 25, copies="desk") == 0
assert sync_diamond(9980, 20, source="desk") == 0
check_diamond(9980, 20, version=1)

# The source is rewritten in place, and keeps its size and its modification time.
before = os.stat("survey/a.sgy")
write_source(2)
os.utime("survey/a.sgy", ns=(before.st_atime_ns, before.st_mtime_ns))
assert sync_diamond(9985, 20) == 1
assert sync_diamond(9985, 20, "--refresh") == 0
check_diamond(9985, 20, version=2)
