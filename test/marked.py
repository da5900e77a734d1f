#!/usr/bin/env python3
# Runs the built program, $PROGRAM, with --key and --trace.
import itertools
import os
import subprocess
import sys

sys.dont_write_bytecode = True
from poster import GRAY, WHITE, read_png, run

BLACK = (0, 0, 0)
CREAM = (255, 248, 220)
HUES = {"red": (255, 92, 70), "yellow": (255, 214, 92), "teal": (46, 208, 190)}


def poster_and_legend(*arguments):
    done = subprocess.run([os.environ["PROGRAM"], "-", *arguments], capture_output=True, check=True)
    return read_png(done.stdout), done.stderr.decode()


def check_marks(options, marks, size, swings, other_colors=()):
    bare, bare_legend = poster_and_legend(*options.split())
    rows, legend = poster_and_legend(*options.split(), "--key", *marks)
    assert (len(rows[0]), len(rows)) == size and legend == bare_legend + swings
    covered = [new for pair in zip(bare, rows) for old, new in zip(*pair) if old != new]
    assert set(covered) == {BLACK, CREAM} and 0.005 < len(covered) / (size[0] * len(bare)) < 0.025
    assert set(itertools.chain.from_iterable(rows[len(bare) :])) == {BLACK, CREAM, *HUES.values(), *other_colors}


def test_marks_hide_little_and_the_strip_has_the_legends_colors():
    marks = ["--title", "Chaos: 3 magnets & 1 bob!", "--trace", "1,1", "--trace", "1.01,1"]
    check_marks("", marks, (512, 682), "swing A: yellow after 514 steps\nswing B: teal after 489 steps\n")

    marks = ["--trace", "0.5,-0.5", "--trace", "3e38,3e38"]
    swings = "swing A: gray, stopped away from every magnet\nswing B: white, not settled after 2,000 steps\n"
    check_marks("--magnet 2,0 --magnet -2,0 --magnet 0,2", marks, (512, 682), swings, [GRAY])


def test_a_title_changes_only_the_strip():
    usual, titled = read_png(run("-", "--key")), read_png(run("-", "--key", "--title", "Chaos"))
    assert usual[:512] == titled[:512] and usual != titled


def test_a_marked_poster_is_the_same_however_it_is_made():
    options = "- --key --trace 1,1 --trace 8,1 --friction 0.5 --steps 300".split()
    assert run(*options) == run(*options, "--plain") == run(*options, STET_CORES="1")


def test_a_trace_from_a_pixel_has_its_ending_and_steps():
    # The pixel gets its color at the very step that the trace names.
    size = ["--width", "4", "--height", "4"]
    for row, column in itertools.product(range(4), repeat=2):
        _, legend = poster_and_legend(*size, f"--trace={1.5 * column - 2.25},{2.25 - 1.5 * row}")
        name, _, steps, _ = legend.replace(",", "").split()[-4:]
        before, after = (read_png(run("-", *size, f"--steps={int(steps) - n}"))[row][column] for n in [1, 0])
        shades = [
            tuple((part * (100 - fade) + shadow * fade) // 100 for part, shadow in zip(HUES[name], (16, 12, 44)))
            for fade in range(67)
        ]
        assert before == WHITE and after in shades, (row, column)


def test_the_longest_traces():
    options = "--key --magnet 0,0 --zoom 1000 --friction 0 --steps 1000000 --trace 2,0 --trace 0,2"
    rows, legend = poster_and_legend(*options.split())
    assert legend.endswith("swing B: white, not settled after 1,000,000 steps\n")
    assert set(rows[256][:240]) == {BLACK} and {row[256] for row in rows[:240]} == {CREAM}


if __name__ == "__main__":
    test_marks_hide_little_and_the_strip_has_the_legends_colors()
    test_a_title_changes_only_the_strip()
    test_a_marked_poster_is_the_same_however_it_is_made()
    test_a_trace_from_a_pixel_has_its_ending_and_steps()
    test_the_longest_traces()
