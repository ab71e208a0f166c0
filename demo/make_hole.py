"""Draws a made-up hole to try corestrip on: python3 make_hole.py FOLDER [TRAYS [PIXELS_PER_MM]]

Each tray has four rows of a meter, which run back and forth. The first tray has a recorded loss, a
row that was put back the wrong way round, and a marker that claims an overlap.
"""
import os
import random
import sys

folder = sys.argv[1]
trays = int(sys.argv[2]) if len(sys.argv) > 2 else 2
scale = int(sys.argv[3]) if len(sys.argv) > 3 else 2
length, breadth, wall = 1000 * scale, 60 * scale, 20 * scale
rng = random.Random(5)

# The beds down the whole hole, as a shade from 0 to 200 for each pixel of depth.
beds = bytearray()
while len(beds) < (4 * trays + 1) * length:
    shade = rng.randrange(20, 180)
    for _ in range(rng.randrange(3, 25)):
        beds += bytes([shade + rng.randrange(-20, 21)]) * rng.randrange(scale, 9 * scale)
GRAIN = bytes(n % 40 for n in range(256))


def rock_line(top, across, lamp):
    """Returns the color channels of one line along a row. The beds dip, and a lamp is to one side."""
    start = top + across // 3
    grain = rng.randbytes(length).translate(GRAIN)
    total = int.from_bytes(beds[start:start + length], "big") + int.from_bytes(grain, "big")
    shades = total.to_bytes(length, "big")
    light = (1 - 0.45 * (2 * across / breadth - 1) ** 4) * lamp
    return [shades.translate(bytes(int(light * (dark + n * slope)) for n in range(256)))
            for dark, slope in [(45, 0.78), (42, 0.66), (44, 0.48)]]


def row_picture(top, runs_left):
    wood = bytes([104, 72, 44]) * wall
    for y in range(breadth):
        line = bytearray(3 * length)
        channels = rock_line(top, y if runs_left else breadth - 1 - y, 1 - 0.15 * y / breadth)
        for channel, values in enumerate(channels):
            line[channel::3] = values[::-1] if runs_left else values
        yield wood + line + wood


os.makedirs(folder, exist_ok=True)
log = [f"resolution {1000 * scale}"]
for tray in range(trays):
    width, height = length + 2 * wall, 4 * (breadth + wall) + wall
    divider = bytes([104, 72, 44]) * (width * wall)
    log += ["", f"tray tray{tray + 1}.ppm"]
    with open(f"{folder}/tray{tray + 1}.ppm", "wb") as picture:
        picture.write(b"P6\n%d %d\n255\n" % (width, height) + divider)
        for row in range(4):
            name = f"{tray + 1}{'ABCD'[row]}"
            runs_left = row % 2 == 1
            picture.writelines(row_picture((4 * tray + row) * length, runs_left != (name == "1C")))
            picture.write(divider)
            y = wall + row * (breadth + wall)
            log.append(f"row {name} {wall} {y} {length} {breadth} {'left' if runs_left else 'right'}")
            if name == "1A":
                log += ["  depth 40.000", f"  lost 0.120 at {wall + 700 * scale}"]
            if name == "1D":
                log.append(f"  depth 43.600 at {wall + 500 * scale}")
with open(f"{folder}/log.txt", "w") as file:
    file.write("\n".join(log) + "\n")
