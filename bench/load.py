"""Times builds on make_hole.py's hole: python3 load.py HOLE ROUNDS PROGRAM...

The builds take turns, and each part's median time is printed.
Exports go in a folder beside the hole. Removing them isn't timed.
"""
import os
import shutil
import statistics
import subprocess
import sys
import time

hole, rounds, programs = os.path.normpath(sys.argv[1]), int(sys.argv[2]), sys.argv[3:]
out = f"{hole}.out"
PARTS = {
    "100 checks": [["check", hole]] * 100,
    "whole PNG": [["export", hole, "-o", f"{out}/all.png"]],
    "whole PPM": [["export", hole, "-o", f"{out}/all.ppm"]],
    "plate": [["export", hole, "-o", f"{out}/plate.png", "--shrink", "20", "--column", "5"]],
    "3 m ranges": [
        ["export", hole, "-o", f"{out}/{top}.png", "--from", str(top), "--to", str(min(top + 3, 150))]
        for top in range(50, 150, 3)
    ],
}


def time_part(program, commands):
    """Returns the seconds that passed, and the seconds of processor time."""
    os.mkdir(out)
    os.sync()
    start, before = time.monotonic(), os.times()
    for command in commands:
        result = subprocess.run([program, *command], capture_output=True)
        assert result.returncode in (0, 1), result.stderr
    seconds, after = time.monotonic() - start, os.times()
    shutil.rmtree(out)
    return seconds, sum(after[2:4]) - sum(before[2:4])


for name, commands in PARTS.items():
    times = {program: [] for program in programs}
    for _ in range(rounds):
        for program in programs:
            times[program].append(time_part(program, commands))
    for program, runs in times.items():
        seconds, processor = (statistics.median(column) for column in zip(*runs))
        print(f"{name}  {seconds:.2f} s, from {min(runs)[0]:.2f} to {max(runs)[0]:.2f}",
              f" processor {processor:.2f} s  {program}")
