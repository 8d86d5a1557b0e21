#!/usr/bin/env python3
"""Draws sources with holes and written zeros anywhere, and checks that just those with holes are
refused, whatever the outline selects."""
import json
import os
import random
import subprocess
from pathlib import Path

BLOCK = os.stat(".").st_blksize
random.seed(1)


def draw_source(path):
    """Writes a header, four records and a trailer, which may end in the middle of a block."""
    size = 5 * BLOCK + random.choice([1, BLOCK])
    holes = random.sample(range(6), random.choice([0, 0, 0, 1, 1, 1, 3, 6]))
    with open(path, "wb") as file:
        for block in sorted(set(range(6)) - set(holes)):
            file.seek(block * BLOCK)
            file.write(random.choice([bytes(BLOCK), random.randbytes(BLOCK)]))
        file.truncate(size)

    # Space that's reserved past the end hides a hole from the file's count of blocks.
    if random.random() < 0.5:
        subprocess.run(f"fallocate -n -o {8 * BLOCK} -l {8 * BLOCK} {path}".split(), check=True)

    sizes = {"header_bytes": BLOCK, "record_bytes": BLOCK, "trailer_bytes": size - 5 * BLOCK}
    axis = {"first": 1, "last": 2}
    return {"name": path.name, "inlines": axis, "crosslines": axis, **sizes}


def has_hole(path):
    with open(path, "rb") as file:
        return os.lseek(file.fileno(), 0, os.SEEK_HOLE) < path.stat().st_size


def copies_of(names):
    return {p: p.read_bytes() for p in Path("copies").glob("*") if p.name.split(".")[0] in names}


def check(command, refused):
    """Checks that the command refuses these files, leaves their copies alone, and does the rest."""
    untouched = copies_of(refused)
    arguments = f"{command} --source survey --copies copies".split()
    result = subprocess.run([os.environ["PROGRAM"], *arguments], capture_output=True, text=True)
    done = [line.split(":")[0] for line in result.stdout.splitlines()]
    assert done == [name for name in NAMES if name not in refused], f"{command} did {len(done)} files"
    assert result.stderr.count("has holes") == len(refused)
    assert result.returncode == (1 if refused else 0)
    assert copies_of(refused) == untouched


os.mkdir("survey")
NAMES = [f"{n:02}" for n in range(60)]
Path("layout").write_text(json.dumps({"files": [draw_source(Path("survey", n)) for n in NAMES]}))
Path("all").write_text('{"polygons": [[[1, 1], [1, 2], [2, 2], [2, 1]]]}')
Path("one").write_text('{"polygons": [[[1, 1]]]}')
holed = [name for name in NAMES if has_hole(Path("survey", name))]
assert 0 < len(holed) < len(NAMES)

sync = "sync --layout layout --outline"
check(f"{sync} one", refused=holed)
check(f"{sync} all --allow-holes", refused=[])
for name in NAMES:
    assert Path("copies", name).read_bytes() == Path("survey", name).read_bytes()

# The flag counts for one run.
check("verify --allow-holes", refused=[])
check("verify", refused=holed)
check(f"{sync} all", refused=holed)
for name in NAMES:
    Path("survey", name).touch()
check(f"{sync} one --refresh", refused=holed)
