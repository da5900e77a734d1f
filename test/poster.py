#!/usr/bin/env python3
# Runs the built program, $PROGRAM, on posters with no marks and the usual colors.
import hashlib
import itertools
import resource
import sys

sys.dont_write_bytecode = True
from harness import GRAY, USUAL, WHITE, png_of, read_png, rows_and_legend, rows_of, run

RED, YELLOW, TEAL = USUAL["red"], USUAL["yellow"], USUAL["teal"]


def test_the_usual_poster():
    done = run("poster.png")
    assert done.stdout == b"" and done.stderr.startswith(b"red     34.16%")
    with open("poster.png", "rb") as saved:
        file = saved.read()
    assert png_of() == file

    # The digest pins every byte of the file: its pixels, its compression, and a palette with no black
    # or cream.
    assert hashlib.sha256(file).hexdigest() == "a7e2f9b96c6789283064bbe75892ce5408f4dcccc8c013224b22227ff97e09b7"
    rows = read_png(file)
    assert (len(rows[0]), len(rows)) == (512, 512)

    # Red, yellow and teal go clockwise from the top, and nearly every swing settles.
    assert [rows[170][256], rows[298][329], rows[298][182]] == [RED, YELLOW, TEAL]
    assert sum(row.count(WHITE) for row in rows) < 100


def test_rings_keep_their_colors_and_shades():
    # The digest pins each pixel's magnet and shade on every ring, where a bob wins as soon as it's slow
    # and close. It counts gray as white, so it doesn't pin how the other swings end.
    digest = hashlib.sha256()
    for count, friction in itertools.product(range(1, 9), ["0", "0.05", "0.2", "2"]):
        rows = rows_of("--magnets", str(count), "--friction", friction, "--width", "64", "--height", "64")
        for color in itertools.chain.from_iterable(rows):
            digest.update(bytes(WHITE if color == GRAY else color))
    assert digest.hexdigest() == "9c20c27bb25a34a68b364534bc19df87f2f506b4293cdaeb38939366d4d1a2f2"


def test_real_vector_instructions_match_the_plain_version():
    for options in [
        "--magnets 3",
        "--magnets 5 --friction 0.05 --width 301 --height 199",
        "--magnets 8 --steps 333 --width 127 --height 255",
        "--magnet 1,0 --magnet -0.7,0.9 --magnet 0,-1.2 --center 2,1 --zoom 40 --width 200",
        # Bobs that pause over magnets without settling, of which some have stopped by the last step
        "--magnet 0.4,0 --magnet 0,0.4 --magnet -0.4,0 --magnet 0,-0.4 --steps 1300 --width 60 --height 60",
        # Swings of over a million steps, and swings that start over a million away
        "--magnets 4 --friction 0.00008 --steps 1500000 --width 12 --height 12",
        "--magnets 5 --friction 1.4 --zoom 0.000002 --width 90 --height 90",
    ]:
        assert png_of(*options.split()) == png_of("--plain", *options.split()), options


def test_every_copy_of_the_vector_loop_matches_the_plain_version():
    # There's one for each number of magnets, for those that are level in pairs and those that aren't.
    for count, is_level in itertools.product(range(1, 9), [True, False]):
        options = ["--width", "64", "--height", "48", "--friction", "0.3", "--steps", "800"]
        for m in range(count):
            height = min(m, count - m) if is_level else 3 * m % 8
            options += ["--magnet", f"{0.3 * m * (-1) ** m:.1f},{0.2 * height - 0.3:.1f}"]
        assert png_of(*options) == png_of("--plain", *options), options


def test_cores_make_no_difference():
    assert png_of(STET_CORES="1") == png_of(STET_CORES="3") == png_of()


def test_a_large_poster_holds_a_small_one():
    # The middle of each 3 by 3 block is released from the same point as a pixel of the small poster,
    # but in another batch, job and lane.
    small = rows_of("--width", "384", "--height", "256")
    large = rows_of("--width", "1152", "--height", "768")
    assert [row[1::3] for row in large[1::3]] == small


def test_a_row_or_a_column_that_is_longer_than_a_batch():
    # Pixels are 0.000006 apart, so with no steps each magnet wins the 33,333 or so that are nearest.
    size = 600_000
    for shape in [
        f"--width {size} --height 1 --magnet -1,0 --magnet 1.35,0",
        f"--width 1 --height {size} --magnet 0,1 --magnet 0,-1.35",
    ]:
        rows, legend = rows_and_legend("--steps", "0", "--zoom", "1000000", *shape.split())
        pixels = itertools.chain.from_iterable(rows)
        runs = [(color, len(list(same))) for color, same in itertools.groupby(pixels)]

        # The gray ones are on the ridge between, and the yellow ones cross from the first batch into the second.
        between = [(WHITE, 197_614), (GRAY, 9_636), (WHITE, 151_083)]
        assert runs == [(WHITE, 116_667), (RED, 33_333), *between, (YELLOW, 33_334), (WHITE, 58_333)], runs
        assert [line.split()[1] for line in legend.splitlines()] == ["5.56%", "5.56%", "1.61%", "87.28%"]


def test_the_longest_sides():
    for width, height in [(1_000_000, 1), (1, 1_000_000)]:
        rows = rows_of(f"--width={width}", f"--height={height}", "--steps=0")
        assert (len(rows[0]), len(rows)) == (width, height)


def processor_seconds(options):
    before = resource.getrusage(resource.RUSAGE_CHILDREN).ru_utime
    png_of(*options.split())
    return resource.getrusage(resource.RUSAGE_CHILDREN).ru_utime - before


def test_magnets_in_a_row_take_no_longer_than_others():
    # On both desks most bobs stop in the middle, away from any magnet, and use up all their steps.
    options = "--width 64 --height 64 --friction 1 --steps 20000 --magnet -2,0"
    in_a_row = processor_seconds(f"{options} --magnet 2,0")
    askew = processor_seconds(f"{options} --magnet 2,0.1")
    assert in_a_row < 4 * askew + 0.1, (in_a_row, askew)


if __name__ == "__main__":
    test_the_usual_poster()
    test_rings_keep_their_colors_and_shades()
    test_real_vector_instructions_match_the_plain_version()
    test_every_copy_of_the_vector_loop_matches_the_plain_version()
    test_cores_make_no_difference()
    test_a_large_poster_holds_a_small_one()
    test_a_row_or_a_column_that_is_longer_than_a_batch()
    test_the_longest_sides()
    test_magnets_in_a_row_take_no_longer_than_others()
