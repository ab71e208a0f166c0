#!/usr/bin/env python3
"""Stops an export that would take seconds, and checks that it leaves its folder as it was."""
import os
import shutil
import signal
import subprocess
import time

os.mkdir("hole")
with open("hole/tray.ppm", "wb") as file:
    file.write(b"P6 2 1 255\nabcdef")
with open("hole/log.txt", "w") as file:
    file.write("resolution 20000\ntray tray.ppm\nrow A 0 0 2 1 left\ndepth 3\n")

os.mkdir("out")
with open("out/strip.ppm", "w") as file:
    file.write("old")
os.symlink("strip.ppm", "out/link.ppm")
NAMES = ["link.ppm", "strip.ppm"]

# It has to fit, or it would be refused at once, and it has to leave room for the other scripts.
BYTES_PER_METER = 4_000_000  # a little more than it takes
METERS = min(shutil.disk_usage("out").free // 4, 8 << 30) // BYTES_PER_METER

for name in NAMES:
    for stop in [signal.SIGINT, signal.SIGTERM, signal.SIGHUP]:
        export = subprocess.Popen(
            [os.environ["PROGRAM"], "export", "hole", "-o", f"out/{name}", "--to", str(METERS)],
            preexec_fn=lambda: signal.signal(stop, signal.SIG_DFL),  # Our own caller may ignore it.
        )
        try:
            while not any(entry.stat().st_size > 1 << 20 for entry in os.scandir("out")):
                assert export.poll() is None
                time.sleep(0.001)
            export.send_signal(stop)
            assert export.wait(60) == -stop
        finally:
            export.kill()

        assert sorted(os.listdir("out")) == NAMES, (name, stop, os.listdir("out"))
        assert open("out/strip.ppm").read() == "old"
