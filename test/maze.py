#!/usr/bin/env python3
"""Plans a leg through a maze of half a million cells, which takes thousands of rounds of sweeps.

The maze has one way through, so the time is known exactly. The picture is read back with another
zlib, to see that the route is drawn all along that way and never on a wall.
"""
import os
import random
import struct
import subprocess
import zlib

SIDE = 707
SCALE, MARGIN, RED = 2, 56, (225, 25, 30)


def dig_maze():
    """Returns each open cell, with the cell before it on the way from (0, 0)."""
    rng = random.Random(1)
    came_from, stack = {(0, 0): None}, [(0, 0)]
    while stack:
        x, y = stack[-1]
        nearby = [(x + 2, y), (x - 2, y), (x, y + 2), (x, y - 2)]
        fresh = [c for c in nearby if 0 <= min(c) and max(c) < SIDE and c not in came_from]
        if not fresh:
            stack.pop()
            continue
        cell = rng.choice(fresh)
        between = ((x + cell[0]) // 2, (y + cell[1]) // 2)
        came_from[between], came_from[cell] = (x, y), between
        stack.append(cell)
    return came_from


def red_cells(png):
    """Decodes an RGB picture whose rows all use the Sub filter."""
    at, chunks = 8, {}
    while at < len(png):
        size, kind = struct.unpack_from(">I4s", png, at)
        end = at + 8 + size
        assert struct.unpack_from(">I", png, end)[0] == zlib.crc32(png[at + 4 : end])
        chunks[kind] = chunks.get(kind, b"") + png[at + 8 : end]
        at = end + 4

    width, height = struct.unpack_from(">II", chunks[b"IHDR"])
    assert width == height == SIDE * SCALE + 2 * MARGIN
    data, stride, found = zlib.decompress(chunks[b"IDAT"]), 1 + 3 * width, set()
    assert len(data) == height * stride
    for y in range(height):
        row = data[y * stride : (y + 1) * stride]
        assert row[0] == 1
        color = (0, 0, 0)
        for x, (r, g, b) in enumerate(zip(row[1::3], row[2::3], row[3::3])):
            color = ((color[0] + r) % 256, (color[1] + g) % 256, (color[2] + b) % 256)
            if color == RED:
                found.add(((x - MARGIN) // SCALE, (y - MARGIN) // SCALE))
    return found


came_from = dig_maze()
way = [(SIDE - 1, SIDE - 1)]
while came_from[way[-1]] is not None:
    way.append(came_from[way[-1]])

# Forest takes a second for each cell of 3 m.
with open("map", "w") as file:
    print("cell 3\nground", file=file)
    for y in range(SIDE):
        print("".join("." if (x, y) in came_from else "#" for x in range(SIDE)), file=file)
with open("course", "w") as file:
    print(0, 0, file=file)
    print(SIDE - 1, SIDE - 1, file=file)

command = [os.environ["PROGRAM"], "plan", "map", "course"]
report = subprocess.run(command, check=True, capture_output=True, text=True, timeout=30).stdout
minutes, seconds = divmod(len(way) - 1, 60)
assert report.splitlines()[1].split()[5:] == [f"{minutes}:{seconds:02}", "none"], report

with open("routes.png", "rb") as file:
    drawn = red_cells(file.read())
assert drawn <= came_from.keys(), "the route is drawn on a wall"

# The pen is wider than a cell, so it inks the mouth of a side passage, but no more than that.
on_way = set(way)
assert all(cell in on_way or came_from[cell] in on_way for cell in drawn)

# The start's triangle and the finish's circles hide some of the route.
assert all(cell in drawn for cell in way if 15 < max(cell) and min(cell) < SIDE - 15)

# The listed points have to lead through the maze in order, and never over a wall.
output = subprocess.run(command + ["--points"], check=True, capture_output=True, text=True, timeout=30)
assert output.stdout.startswith(report + "\nS-F fastest: ")
listed = output.stdout.splitlines()[-1].split(": ")[1].split("  ")
points = [tuple(map(int, point.split())) for point in listed]
steps_left = {cell: steps for steps, cell in enumerate(way)}
assert points[0] == way[-1] and points[-1] == way[0]
for (ax, ay), (bx, by) in zip(points, points[1:]):
    assert steps_left[ax, ay] > steps_left[bx, by]

    # These places along the piece are under a hundredth of a cell apart, and none is on a side.
    count = 128 * (abs(bx - ax) + abs(by - ay))
    for share in (k / count + 1e-7 for k in range(count)):
        cell = (round(ax + share * (bx - ax)), round(ay + share * (by - ay)))
        assert cell in came_from, "a piece crosses a wall"
