"""Draws the hole that corestrip is tuned on, which takes 3.1 GB: python3 make_hole.py FOLDER

It's 100 m at 10 pixels per millimeter, in 20 trays of five rows. Five trays are in 16-bit color, and
four were photographed upright. The rock is noise, since only its size affects the time.
"""
import os
import random
import sys

LENGTH, BREADTH, LONG_SIDE, SHORT_SIDE = 10_000, 700, 10_400, 4000
BLOCK, LOSS = 400, 600  # in pixels

folder = sys.argv[1]
os.makedirs(folder, exist_ok=True)
rng = random.Random(5)
log, depth = ["resolution 10000"], 500_000
for tray in range(20):
    is_upright, is_deep = tray % 5 == 2, tray % 4 == 3
    width, height = (SHORT_SIDE, LONG_SIDE) if is_upright else (LONG_SIDE, SHORT_SIDE)
    with open(f"{folder}/tray{tray + 1}.ppm", "wb") as picture:
        picture.write(b"P6\n%d %d\n%d\n" % (width, height, 65_535 if is_deep else 255))
        for _ in range(height // 100):
            picture.write(rng.randbytes(100 * width * (6 if is_deep else 3)))

    log += ["", f"tray tray{tray + 1}.ppm"]
    for row in range(5):
        number, side, is_backward = 5 * tray + row, 90 + 780 * row, row % 2 == 1
        rect = f"{side} 200 {BREADTH} {LENGTH}" if is_upright else f"200 {side} {LENGTH} {BREADTH}"
        ways = ["down", "up"] if is_upright else ["right", "left"]
        log.append(f"row R{number} {rect} {ways[is_backward]}")

        def place(along):
            return 200 + (LENGTH - along if is_backward else along)

        if number == 0:
            log.append(f"  depth {depth / 10_000:.3f}")
        if number % 10 == 4:
            log.append(f"  lost {LOSS / 10_000:.3f} at {place(2500)}")
            depth += LOSS
        if number % 3 == 2:
            depth -= 150 * (number % 24 == 11)  # an overlap
            log.append(f"  depth {(depth + 6000) / 10_000:.3f} at {place(6000)}..{place(6000 + BLOCK)}")
            depth -= BLOCK
        if number % 30 == 13:
            log.append(f"approve R{number} {ways[not is_backward]}")
        depth += LENGTH

with open(f"{folder}/log.txt", "w") as file:
    file.write("\n".join(log) + "\n")
