#!/usr/bin/env python3
# Runs the built program, $PROGRAM, with --key and --trace.
import itertools
import sys

sys.dont_write_bytecode = True
from harness import BLACK, CREAM, GRAY, USUAL, WHITE, check_marks, png_of, rows_and_legend, rows_of, shades


def test_marks_hide_little_and_the_strip_has_the_legends_colors():
    marks = ["--title", "Chaos: 3 magnets & 1 bob!", "--trace", "1,1", "--trace", "1.01,1"]
    check_marks("", marks, (512, 682), "swing A: yellow after 514 steps\nswing B: teal after 489 steps\n")

    marks = ["--trace", "0.5,-0.5", "--trace", "3e38,3e38"]
    swings = "swing A: gray, stopped away from every magnet\nswing B: white, not settled after 2,000 steps\n"
    check_marks("--magnet 2,0 --magnet -2,0 --magnet 0,2", marks, (512, 682), swings, [GRAY])


def test_a_title_changes_only_the_strip():
    usual, titled = rows_of("--key"), rows_of("--key", "--title", "Chaos")
    assert usual[:512] == titled[:512] and usual != titled


def test_a_marked_poster_is_the_same_however_it_is_made():
    options = "--key --trace 1,1 --trace 8,1 --friction 0.5 --steps 300".split()
    assert png_of(*options) == png_of(*options, "--plain") == png_of(*options, STET_CORES="1")


def test_a_trace_from_a_pixel_has_its_ending_and_steps():
    # The pixel gets its color at the very step that the trace names.
    size = ["--width", "4", "--height", "4"]
    for row, column in itertools.product(range(4), repeat=2):
        _, legend = rows_and_legend(*size, f"--trace={1.5 * column - 2.25},{2.25 - 1.5 * row}")
        name, _, steps, _ = legend.replace(",", "").split()[-4:]
        before, after = (rows_of(*size, f"--steps={int(steps) - n}")[row][column] for n in [1, 0])
        assert before == WHITE and after in shades(USUAL[name]), (row, column)


def test_the_longest_traces():
    options = "--key --magnet 0,0 --zoom 1000 --friction 0 --steps 1000000 --trace 2,0 --trace 0,2"
    rows, legend = rows_and_legend(*options.split())
    assert legend.endswith("swing B: white, not settled after 1,000,000 steps\n")
    assert set(rows[256][:240]) == {BLACK} and {row[256] for row in rows[:240]} == {CREAM}


if __name__ == "__main__":
    test_marks_hide_little_and_the_strip_has_the_legends_colors()
    test_a_title_changes_only_the_strip()
    test_a_marked_poster_is_the_same_however_it_is_made()
    test_a_trace_from_a_pixel_has_its_ending_and_steps()
    test_the_longest_traces()
