#!/usr/bin/env python3
"""Exports every sample of several depths, since Stet's tests don't run the vector instructions."""
import os
import subprocess

WIDTH = 257  # not a whole number of vectors

os.mkdir("hole")
for max_sample in [1, 100, 254, 256, 1023, 4095, 16_383, 65_534, 65_535]:
    height = max_sample // WIDTH + 1
    samples = [n % (max_sample + 1) for n in range(3 * WIDTH * height)]
    stored = b"".join(sample.to_bytes(2 if max_sample > 255 else 1, "big") for sample in samples)
    with open("hole/tray.ppm", "wb") as file:
        file.write(b"P6 %d %d %d\n" % (WIDTH, height, max_sample) + stored)
    with open("hole/log.txt", "w") as file:
        file.write(f"resolution 1000\ntray tray.ppm\nrow A 0 0 {WIDTH} {height} down\ndepth 0\n")

    command = [os.environ["PROGRAM"], "export", "hole", "-o", "out.ppm"]
    subprocess.run(command, check=True)
    pixels = open("out.ppm", "rb").read().split(b"\n", 3)[3]
    rock = [pixels[at:at + 3 * WIDTH] for at in range(0, len(pixels), len(pixels) // height)]
    assert b"".join(rock) == bytes((255 * n + max_sample // 2) // max_sample for n in samples)

    if max_sample < 65_535:
        with open("hole/tray.ppm", "r+b") as file:
            file.seek(-len(stored) // 4 * 2, os.SEEK_END)
            file.write(b"\xff\xff")
        refused = subprocess.run(command, capture_output=True)
        assert refused.returncode == 2 and b"above its own maximum" in refused.stderr
