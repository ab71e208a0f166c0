#!/usr/bin/env python3
"""Exports over each kind of file, by each kind of name, on a real disk and within the real limits."""
import itertools
import os
import pathlib
import subprocess

top = os.getcwd()
for folder in ["h/sub", "h2", "far"]:
    os.makedirs(folder)
pathlib.Path("h/a.pgm").write_bytes(b"P5 10 2 255\n" + bytes(20))
pathlib.Path("h/log.txt").write_text("resolution 100\ntray a.pgm\nrow A 0 0 10 2 right\ndepth 1\n")
LINKS = {
    "alias": "h", "inner": "h/sub", "h/away": "../far",
    "in.ppm": "h/sub/x.ppm", "twice.ppm": "in.ppm", "far.ppm": "far/x.ppm",
    "h/near.ppm": "x.ppm", "h/out.ppm": "../far/x.ppm", "h/sub/out.ppm": "../../far/x.ppm",
}
for name, target in LINKS.items():
    os.symlink(target, name)

# The names that are in the hole or lead into it, and those that do neither.
INSIDE = ["h/x.ppm", "h/x.png", "./h//sub/x.ppm", f"{top}/h/x.ppm", "far/../h/x.ppm", "alias/x.ppm",
          "inner/x.ppm", "inner/../x.ppm", "in.ppm", "twice.ppm", "h/near.ppm", "h/out.ppm",
          "alias/out.ppm", "inner/out.ppm", f"{top}/h/away/x.ppm"]
OUTSIDE = ["x.ppm", "h.ppm", "h2/x.ppm", "h/../x.ppm", f"{top}/far/x.ppm", "far.ppm", "h/away/../x.ppm"]
PICTURES = [b"P6 1 1 255\nabc", b"P5 1 1 255\na", b"P6", b"P5x"]
OTHERS = [b"", b"P", b"P3 1 1 255\n0 0 0", b" P6", b"\x89PNG"]


def files():
    paths = (pathlib.Path(folder, name) for folder, _, names in os.walk(".") for name in names)
    return {path: path.read_bytes() for path in paths if path.is_file()}


def export(hole, out, folder="."):
    command = [os.environ["PROGRAM"], "export", hole, "-o", out]
    return subprocess.run(command, cwd=folder, capture_output=True, text=True, timeout=60)


def try_export(hole, out, old, is_kept, folder="."):
    file = pathlib.Path(folder, out).resolve()
    file.write_bytes(old)
    before = files()
    result = export(hole, out, folder)
    if is_kept:
        assert result.returncode == 2 and not result.stdout and files() == before, (old, result)
        assert result.stderr.count("\n") == 1 and f"{file.suffix} is a picture" in result.stderr, result
    else:
        assert result.returncode == 0 and not result.stderr and file.read_bytes() != old, (old, result)
    file.unlink()


for hole, out, old in itertools.product(["h", "alias/", f"{top}/h"], INSIDE + OUTSIDE, PICTURES + OTHERS):
    try_export(hole, out, old, out in INSIDE and old in PICTURES)

try_export("./h/", "h/away/x.ppm", PICTURES[0], True)
try_export("h", "h/x.pgm", PICTURES[1], True)
for out in ["x.ppm", "sub/x.ppm", "out.ppm", "away/x.ppm", "../h/x.ppm", "../x.ppm"]:
    try_export(".", out, PICTURES[0], out != "../x.ppm", "h")

# An earlier export is a picture too, unless it's a PNG.
assert [export("h", out).returncode for out in ["h/s.ppm", "h/s.ppm", "h/s.png", "h/s.png"]] == [0, 2, 0, 0]

# Asking what a pipe starts with would wait forever.
os.mkfifo("h/pipe.ppm")
assert export("h", "h/pipe.ppm").returncode == 3
