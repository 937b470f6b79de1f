#!/usr/bin/env python3
# Checks that b answers within five seconds, and the same each time, for the sizes that take longest.
# It needs an optimized build: stet build && slow/build_time.py tmp/main
import os
import sys
import tempfile

sys.path.insert(0, os.path.join(os.path.dirname(os.path.abspath(__file__)), "..", "test"))
from build import build

os.environ["PROGRAM"] = os.path.abspath(sys.argv[1])

# The first have the most fills and the largest stacks, and the last are searched in full.
cartons = [(51, 50), (60, 50), (62, 50), (70, 50), (75, 50), (125, 50), (1250, 83), (2100, 50)]

# These have the longest closed paths.
cartons += [(80, 50), (99, 50), (100, 50), (120, 50)]

# With a load limit and little support, many pairs tie but few can be ruled out by their size.
choices = [{}, {"min_support_percent": 1}, {"min_support_percent": 1, "load_limit_grams": 400_000}]

# The heaviest cartons have the largest loads to pass down.
choices.append({"grams": 1_000_000, "load_limit_grams": 49_000_000})

with tempfile.TemporaryDirectory() as folder:
    os.chdir(folder)
    for length, width in cartons:
        for settings in choices:
            layers, seconds = build(length, width, **settings)
            print(f"{length} × {width} {settings}: {sum(map(len, layers))} cartons, {seconds:.1f} s")
            assert seconds < 5 and build(length, width, **settings)[0] == layers
