#!/usr/bin/env python3
"""Asks for the largest export that there is, which no real disk has room for, by each kind of name."""
import os
import re
import resource
import shutil
import subprocess
import tempfile

os.mkdir("hole")
with open("hole/tray.pgm", "wb") as file:
    file.write(b"P5 1000000 1 255\n" + bytes(1_000_000))
with open("hole/log.txt", "w") as file:
    file.write("resolution 1000000\ntray tray.pgm\nrow A 0 0 1000000 1 down\ndepth 0\n")


def expect_refusal(out, folder):
    """`folder` is where the file would go."""
    result = subprocess.run(
        [os.environ["PROGRAM"], "export", "hole", "-o", out, "--to", "2147.483"],
        capture_output=True, text=True, timeout=60,
        preexec_fn=lambda: resource.setrlimit(resource.RLIMIT_FSIZE, (0, 0)),  # No write can work.
    )
    sizes = re.fullmatch(
        r"corestrip: .* would take ([\d,]+) bytes, but its disk has only ([\d,]+) free\n", result.stderr
    )
    assert result.returncode == 3 and sizes and not result.stdout, (out, result)
    size, free = (int(number.replace(",", "")) for number in sizes.groups())

    # Other programs change what's free meanwhile, but not the disk's size.
    assert size > 3 * 1_000_000 * 2_147_483_000 and free <= shutil.disk_usage(folder).total
    assert os.listdir(folder) == ["old.png"] and open(f"{folder}/old.png").read() == "old"


# Shared memory is another disk, and usually a smaller one.
for parent in ["."] + ["/dev/shm"] * os.access("/dev/shm", os.W_OK):
    with tempfile.TemporaryDirectory(dir=parent) as folder:
        with open(f"{folder}/old.png", "w") as file:
            file.write("old")
        for name in ["old.png", "new.ppm"]:
            expect_refusal(f"{folder}/{name}", folder)
            os.symlink(f"{folder}/{name}", name)
            for link in [name, f"./{name}", f"hole/./../{name}", os.path.abspath(name)]:
                expect_refusal(link, folder)
            os.remove(name)
