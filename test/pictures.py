#!/usr/bin/env python3
# Runs the built program, $PROGRAM, on full-size pictures, and checks the rules from its files alone.
import hashlib
import itertools
import os
import random
import re
import subprocess
from pathlib import Path


def read_ppm(path):
    _, size, _, data = Path(path).read_bytes().split(b"\n", 3)
    return int(size.split()[0]), list(zip(data[0::3], data[1::3], data[2::3]))


def read_grid(lines, width):
    rows = [[int(word) for word in line.split()] for line in lines]
    assert all(len(row) == width for row in rows)
    return [number for row in rows for number in row]


def difference(a, b):
    return 2 * (a[0] - b[0]) ** 2 + 4 * (a[1] - b[1]) ** 2 + 3 * (a[2] - b[2]) ** 2


def with_bits(*depths):
    """Returns the option for a display, and the color that each of its codes loads."""
    levels = [[round(k * 255 / (2**depth - 1)) for k in range(2**depth)] for depth in depths]
    return "--bits=" + ",".join(map(str, depths)), list(itertools.product(*levels))


def with_list(colors):
    Path("list.hex").write_text("".join(bytes(color).hex() + "\n" for color in colors))
    return "--color-list=list.hex", colors


def check(
    picture, colors=16, tile=(8, 8), edges=50, locked=(), display=None, border=None, max_seconds=None
):
    """Returns the total error and the tile edges that were printed, under "old" and "new"."""
    command = [os.environ["PROGRAM"], str(picture), "out", f"--colors={colors}", f"--edges={edges}"]
    command += [f"--tile={tile[0]}x{tile[1]}"] + [f"--lock={x},{y}" for x, y in locked]
    command += [f"--border={border}"] if border else []
    option, makeable = display or (None, None)
    command += [option] if display else []
    printed = subprocess.check_output(command, text=True, timeout=max_seconds)
    printed = printed.replace(",", "")
    lines = re.findall(r"(\w+): total error (\d+); tile edges (\d+)\n", printed)
    totals = {name: (int(error), int(added)) for name, error, added in lines}

    width, original = read_ppm(picture)
    for name in ["old", "new"]:
        header, *rows = Path(f"out/{name}.txt").read_text().splitlines()
        palette = [tuple(bytes.fromhex(word)) for word in header.split()[1:]]
        assert not border or header.split()[1] == border
        if display:
            assert rows.pop(0) == " ".join(["codes"] + [str(makeable.index(c)) for c in palette])
        assert len(set(palette)) == len(palette)
        shown = [palette[entry] for entry in read_grid(rows, width)]
        assert len(palette) <= colors and len(shown) == len(original)
        assert read_ppm(f"out/{name}.ppm") == (width, shown)

        tiles = {}
        for position, color in enumerate(shown):
            place = (position % width // tile[0], position // width // tile[1])
            tiles.setdefault(place, set()).add(color)
            assert place not in locked or color == original[position]
        assert all(len(used) <= 2 for used in tiles.values())

        errors = read_grid(Path(f"out/{name}-errors.txt").read_text().splitlines(), width)
        assert errors == list(map(difference, original, shown))
        assert sum(errors) == totals[name][0]
        _, heat = read_ppm(f"out/{name}-errors.ppm")
        assert [color == (0, 0, 0) for color in heat] == [error == 0 for error in errors]

    assert totals["new"][0] <= totals["old"][0]
    return totals


harbor = Path(__file__).resolve().parent.parent / "demo" / "harbor.ppm"
badge = [(37, 23), (38, 23), (39, 23)]
plain = check(harbor, edges=0, locked=badge)
softened = check(harbor, locked=badge)
assert softened["new"][0] < softened["old"][0] / 2, softened
assert softened["new"][1] < plain["new"][1], (softened, plain)

# These are the totals of README.md's example.
assert softened == {"old": (149_517_225, 20_836_425), "new": (69_694_671, 12_299_819)}

# The digest covers every byte of that example's eight files, in the order of their names. If a change
# is meant to alter them, look at the new pictures, and then paste in the digest that this reports.
written = b"".join(file.read_bytes() for file in sorted(Path("out").iterdir()))
digest = hashlib.sha256(written).hexdigest()
assert digest == "60e60494daddef5e03ab3bb944bc8c55bbdcc7cbb6d5eee0fd9bb2bef67ab7cb", digest

# Another process, with its memory laid out anew, writes the same bytes.
os.rename("out", "earlier")
assert check(harbor, locked=badge) == softened
for file in Path("earlier").iterdir():
    assert file.read_bytes() == Path("out", file.name).read_bytes(), file

# What the display can already show comes back as it was.
os.rename("out/new.ppm", "fitted.ppm")
assert check("fitted.ppm") == {"old": (0, 0), "new": (0, 0)}

# A black border costs far less than changing entry 0 by hand, which gives 154,084,320.
framed = check(harbor, border="000000")
assert framed["old"][0] == 140_896_250 and framed["new"][0] < 154_084_320 / 2, framed
check(harbor, locked=badge, border="000000")

# A limited display can have a border too.
check(harbor, display=with_bits(3, 3, 2), border="ffdbaa", max_seconds=10)

# On a limited display, the new picture beats a palette that was rounded by hand.
for depths, by_hand in [((2, 2, 2), 425_715_250), ((3, 3, 2), 233_646_722), ((4, 4, 4), 76_070_096)]:
    totals = check(harbor, display=with_bits(*depths), max_seconds=10)
    assert totals["new"][0] < by_hand, (depths, totals)

# The longest lists: one that's scattered, and one with many near colors.
scattered = random.Random(2)
for listed in [[tuple(scattered.randbytes(3)) for _ in range(256)], [(v, v, v) for v in range(256)]]:
    for weight in [0, 50]:
        check(harbor, edges=weight, display=with_list(listed), max_seconds=10)

# In noise nearly every pixel has its own color. These tiles don't divide the picture evenly.
Path("noise.ppm").write_bytes(b"P6\n640 480\n255\n" + random.Random(1).randbytes(640 * 480 * 3))
check("noise.ppm", colors=8, tile=(7, 9))
