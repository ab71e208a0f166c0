#!/usr/bin/env python3
"""Exports full-size rows in every direction, and compares each rock pixel with its tray's.
Then compares some plates with that picture, and saves the widest plate that there can be.
Last, it logs the rows narrower, and gets the same pictures back with a margin.

This is the only test of the vector instructions that turn pixels, and of full-size bands.
It reads the PNG with Python's zlib, which verifies both checksums.
"""
import os
import random
import struct
import subprocess
import zlib

LENGTH, BREADTH, LOSS = 10_003, 605, 1500  # a meter of core, at 10 pixels to the millimeter
DIRECTIONS = ["right", "left", "down", "up"]


def run(*arguments):
    subprocess.run([os.environ["PROGRAM"], *arguments], check=True)


def read_png(path):
    """Returns the width, and each line's pixels."""
    file, at, chunks = open(path, "rb").read(), 8, []
    assert file[:8] == b"\x89PNG\r\n\x1a\n"
    while at < len(file):
        end = at + 8 + int.from_bytes(file[at:at + 4], "big")
        assert zlib.crc32(file[at + 4:end]) == int.from_bytes(file[end:end + 4], "big")
        chunks.append((file[at + 4:at + 8], file[at + 8:end]))
        at = end + 4
    assert chunks[0][0] == b"IHDR" and chunks[-1][0] == b"IEND"
    width, height = struct.unpack(">II", chunks[0][1][:8])
    data = zlib.decompress(b"".join(body for name, body in chunks if name == b"IDAT"))
    stride = 1 + 3 * width
    assert len(data) == height * stride and not any(data[::stride])
    return width, [data[at + 1:at + stride] for at in range(0, len(data), stride)]


def expected_line(plane, width, direction, along):
    """Returns one color of a strip line. The row is the whole picture, but for a border of 1."""
    if direction in ("left", "up"):
        along = LENGTH - 1 - along
    if direction in ("right", "left"):
        line = plane[1 + along::width]
    else:
        line = plane[(1 + along) * width:(2 + along) * width]
    return line[1:-1][::-1] if direction in ("right", "up") else line[1:-1]


os.mkdir("hole")
log, trays = ["resolution 10000"], []
for direction in DIRECTIONS:
    width, height = (LENGTH, BREADTH) if direction in ("right", "left") else (BREADTH, LENGTH)
    pixels = random.Random(direction).randbytes(3 * (width + 2) * (height + 2))
    with open(f"hole/{direction}.ppm", "wb") as file:
        file.write(b"P6 %d %d 255\n" % (width + 2, height + 2) + pixels)
    log += [f"tray {direction}.ppm", f"row {direction} 1 1 {width} {height} {direction}"]
    log += ["depth 700"] * (direction == "right") + ["lost 0.15"]
    trays.append((width + 2, [pixels[color::3] for color in range(3)]))
with open("hole/log.txt", "w") as file:
    file.write("\n".join(log))

run("export", "hole", "-o", "all.png")
width, lines = read_png("all.png")
assert len(lines) == 4 * (LOSS + LENGTH)
for row, (tray_width, planes) in enumerate(trays):
    for along in range(LENGTH):
        line = lines[row * (LOSS + LENGTH) + LOSS + along][:3 * BREADTH]
        for color, plane in enumerate(planes):
            expected = expected_line(plane, tray_width, DIRECTIONS[row], along)
            assert line[color::3] == expected, (row, along)

run("export", "hole", "-o", "all.ppm")
assert open("all.ppm", "rb").read() == b"P6\n%d %d\n255\n" % (width, len(lines)) + b"".join(lines)

run("export", "hole", "-o", "part.png", "--from", "701", "--to", "703.6")
assert [line[:3 * BREADTH] for line in read_png("part.png")[1]] == [
    line[:3 * BREADTH] for line in lines[10_000:36_000]
]

# Columns of 1.234 m cut across rows and losses. Their labels all have the same length.
LOST = {bytes([219, 234, 254]), bytes([37, 99, 235])}
for shrink in (1, 2, 3, 20, 1000):
    run("export", "hole", "-o", "plate.png", "--shrink", str(shrink), "--column", "1.234")
    plate_width, plate = read_png("plate.png")
    kept = len(range(0, BREADTH, shrink))
    for column, top in enumerate(range(0, len(lines), 12_340)):
        left, bottom = column * (plate_width + 10) // 4, min(top + 12_340, len(lines))
        for y, start in enumerate(range(top, bottom, shrink)):
            drawn = plate[y][3 * left:3 * (left + kept)]
            if any(line % (LOSS + LENGTH) < LOSS for line in range(start, min(start + shrink, bottom))):
                assert {drawn[3 * x:3 * x + 3] for x in range(kept)} <= LOST, (shrink, start)
                continue
            for color in range(3):
                assert drawn[color::3] == lines[start][color:3 * BREADTH:3 * shrink], (shrink, start)

# With their gutters, 56 columns take 67 pixels each, and the 27,346 that end at 10 m or below take 73.
run("export", "hole", "-o", "widest.png", *"--from 9.943 --to 37.345 --shrink 1000 --column 0.001".split())
assert read_png("widest.png")[0] == 2_000_000

MARGIN = 300
for direction in DIRECTIONS:
    side, narrow = 1 + MARGIN, BREADTH - 2 * MARGIN
    rect = f"1 {side} {LENGTH} {narrow}" if direction in ("right", "left") else f"{side} 1 {narrow} {LENGTH}"
    log[log.index(f"tray {direction}.ppm") + 1] = f"row {direction} {rect} {direction}"
with open("hole/log.txt", "w") as file:
    file.write("\n".join(log))
for name, options in [("all.png", ""), ("all.ppm", ""), ("plate.png", "--shrink 1000 --column 1.234")]:
    run("export", "hole", "-o", f"margin-{name}", "--margin", str(MARGIN), *options.split())
    assert open(f"margin-{name}", "rb").read() == open(name, "rb").read(), name
