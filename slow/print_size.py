#!/usr/bin/env python3
# Checks a poster of print size. Without --thorough, `stet test --scripts` would take minutes on it.
#
#     stet build && PROGRAM=tmp/main slow/print_size.py
import pathlib
import sys

sys.dont_write_bytecode = True
sys.path.append(str(pathlib.Path(__file__).parent / "../test"))
from harness import check_marks

swings = "swing A: yellow after 514 steps\nswing B: teal after 489 steps\n"
check_marks("--width 3508 --height 3792", ["--trace", "1,1", "--trace", "1.01,1"], (3508, 4961), swings)
