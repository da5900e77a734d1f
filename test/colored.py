#!/usr/bin/env python3
# Runs the built program, $PROGRAM, with --color, against a model of the fade and of what's refused.
import itertools
import random
import sys

sys.dont_write_bytecode = True
from harness import BLACK, CREAM, GRAY, USUAL, WHITE, png_of, rows_and_legend, run, shades

RESERVED = [WHITE, GRAY, BLACK, CREAM]
PAINTED = ["0072b2", "e69f00", "cc79a7"]


def flags(chosen):
    return [f"--color={digits}" for digits in chosen]


def check_recolored(options, chosen):
    """The poster and legend are the usual ones, with each shade and name swapped for the chosen one."""
    usual, expected_legend = rows_and_legend(*options.split())
    swapped = {}
    for (name, old), new in zip(USUAL.items(), chosen):
        swapped |= zip(shades(old), shades(bytes.fromhex(new)))
        expected_legend = expected_legend.replace(f"{name:6} ", f"{new} ").replace(f": {name} ", f": {new} ")
    rows, legend = rows_and_legend(*options.split(), *flags(chosen))
    assert legend == expected_legend, options
    assert rows == [[swapped.get(color, color) for color in row] for row in usual], options
    return rows, legend


def test_a_poster_that_matches_the_toy():
    rows, legend = check_recolored("--key --trace 1,1 --trace 1.01,1", PAINTED)
    assert legend.splitlines() == [
        "0072b2  34.16%  magnet at 0.00, 1.00",
        "e69f00  32.92%  magnet at 0.87, -0.50",
        "cc79a7  32.92%  magnet at -0.87, -0.50",
        "gray     0.00%  stopped away from every magnet",
        "white    0.00%  not settled after 2,000 steps",
        "swing A: e69f00 after 514 steps",
        "swing B: cc79a7 after 489 steps",
    ]
    swatches = [color for color in dict.fromkeys(itertools.chain(*rows[512:])) if color not in RESERVED]
    assert swatches == [(0, 114, 178), (230, 159, 0), (204, 121, 167)]


def test_only_colors_and_names_change():
    size = "--width 64 --height 48"
    check_recolored(f"{size} --steps 500", PAINTED[:1])
    check_recolored(f"{size} --magnet 2,0 --magnet -2,0 --magnet 0,2 --trace 4,2.5", ["ffd65c", "ff5c46"])
    check_recolored(f"{size} --magnets 8", PAINTED + ["56b4e9", "009e73", "f0e442", "d55e00", "000001"])


def test_swing_a_is_edged_with_cream_over_a_black_magnet():
    options = ["--key", "--trace", "0.3,2", "--trace", "1,1"]
    usual, _ = rows_and_legend(*options)
    rows, legend = rows_and_legend(*options, "--color", "000001")
    assert legend.splitlines() == [
        "000001  34.16%  magnet at 0.00, 1.00",
        "yellow  32.92%  magnet at 0.87, -0.50",
        "teal    32.92%  magnet at -0.87, -0.50",
        "gray     0.00%  stopped away from every magnet",
        "white    0.00%  not settled after 2,000 steps",
        "swing A: yellow after 394 steps",
        "swing B: yellow after 514 steps",
    ]

    # Cream is all that's new. It covers only swings' colors, and doesn't reach the strip.
    swapped = dict(zip(shades(USUAL["red"]), shades((0, 0, 1))))
    unedged = [[swapped.get(color, color) for color in row] for row in usual]
    edge = [(old, new) for pair in zip(unedged, rows) for old, new in zip(*pair) if old != new]
    assert len(edge) > 1000 and all(old != BLACK and new == CREAM for old, new in edge), len(edge)
    assert rows[512:] == unedged[512:]


def test_the_usual_red_makes_the_usual_file():
    assert png_of("--color", "ff5c46") == png_of()
    assert png_of("--key", "--color", "FF5C46") == png_of("--key")


def test_plain_makes_the_same_file():
    options = ["--width", "64", "--height", "48", "--trace", "1,1", *flags(PAINTED)]
    assert png_of(*options) == png_of(*options, "--plain")


def test_colors_are_refused_just_when_they_clash():
    rng, outcomes = random.Random(1), []
    for _ in range(300):
        count, chosen = rng.randint(1, 8), []
        for _ in range(rng.randint(1, min(count, 3))):
            # Colors that are picked at random hardly ever clash, so these are near ones that would.
            near = rng.choice(RESERVED + [rng.choice(shades(hue)) for hue in [*USUAL.values(), *chosen]])
            chosen.append(bytes(min(max(part + rng.randint(-1, 1), 0), 255) for part in near))
        hues = chosen + list(USUAL.values())[len(chosen) : count]
        colors = RESERVED + [color for hue in hues for color in set(shades(hue))]
        clashes = len(set(colors)) < len(colors)
        options = ["--width=1", "--height=1", f"--magnets={count}", *flags(hue.hex() for hue in chosen)]
        done = run("-", *options, check=False)
        assert done.returncode == (2 if clashes else 0), options
        assert (done.stdout == b"") == (b"--color" in done.stderr) == clashes, options
        outcomes.append(clashes)
    assert 50 < sum(outcomes) < 250, sum(outcomes)


if __name__ == "__main__":
    test_a_poster_that_matches_the_toy()
    test_only_colors_and_names_change()
    test_swing_a_is_edged_with_cream_over_a_black_magnet()
    test_the_usual_red_makes_the_usual_file()
    test_plain_makes_the_same_file()
    test_colors_are_refused_just_when_they_clash()
