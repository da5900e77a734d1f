#!/usr/bin/env python3
# Times programs on a batch of 90 posters and one for printing, and checks that they write the same.
#
#     bench/load.py tmp/old tmp/main
import hashlib
import math
import pathlib
import random
import subprocess
import sys
import tempfile
import time

ROUNDS = 3
PRINT = ["--magnets", "5", "--width", "3508", "--height", "4961"]


def batch():
    rng = random.Random(1)
    for count in (3, 4, 5):
        ring = ["--magnets", str(count)]
        yield from [ring] * 10
        for i in range(10):
            center = f"{rng.uniform(-2.5, 2.5):.3f},{rng.uniform(-2.5, 2.5):.3f}"
            yield [*ring, "--center", center, "--zoom", f"{2 * 25 ** (i / 9):.2f}"]
        for _ in range(10):
            placed = []
            for i in range(count):
                angle, radius = math.tau * (i + rng.uniform(-0.3, 0.3)) / count, rng.uniform(0.7, 1.5)
                placed += ["--magnet", f"{radius * math.sin(angle):.3f},{radius * math.cos(angle):.3f}"]
            yield [*placed, "--friction", f"{rng.uniform(0.1, 0.2):.3f}"]


def run(program, options, folder):
    """Returns the seconds that a poster took, and a digest of it and its legend."""
    poster = pathlib.Path(folder, "poster.png")
    start = time.perf_counter()
    legend = subprocess.run([program, poster, *options], stderr=subprocess.PIPE, check=True).stderr
    seconds = time.perf_counter() - start
    digest = hashlib.sha256(poster.read_bytes() + legend).digest()
    poster.unlink()
    return seconds, digest


programs = sys.argv[1:]
best = {program: [] for program in programs}
with tempfile.TemporaryDirectory() as folder:
    for options in [*batch(), PRINT]:
        # The programs take turns, so that a busy spell slows them all.
        rounds = [[run(program, options, folder) for program in programs] for _ in range(ROUNDS)]
        assert len({digest for runs in rounds for _, digest in runs}) == 1, f"they differ on {options}"
        for program, runs in zip(programs, zip(*rounds)):
            best[program].append(min(seconds for seconds, _ in runs))

for program, times in best.items():
    print(f"{program}: {sum(times):.2f} s (batch {sum(times[:-1]):.2f} s, print {times[-1]:.2f} s)")
