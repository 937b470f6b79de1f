#!/usr/bin/env python3
# Presses b on the largest pallet, and reads back what it built. Without --thorough, scripts get a
# build that isn't optimized, so slow/build_time.py checks the five seconds.
import json
import os
import re
import subprocess
import time

from terminal import drive


# Returns the plan's layers, and how many seconds the program ran.
def build(length, width, grams=8500, **settings):
    plan = {
        "pallet": {"length_mm": 2500, "width_mm": 2500, "height_mm": 150, "grams": 25_000},
        "carton": {"length_mm": length, "width_mm": width, "height_mm": 20, "grams": grams},
        "min_support_percent": 75,
        "height_limit_mm": 10_000,
        "layers": [[]],
        **settings,
    }
    with open("built.json", "w") as file:
        json.dump(plan, file)

    start = time.monotonic()
    shown = drive(["built.json"], ("b", ["Built", "Found"]))
    seconds = time.monotonic() - start

    with open("built.json") as file:
        layers = json.load(file)["layers"]
    if "Built" in shown:
        command = [os.environ["PROGRAM"], "built.json", "--print"]
        sheet = subprocess.run(command, capture_output=True, check=True, timeout=60).stdout
        assert b"Tied into one stack" in sheet and b"WARNING" not in sheet and 2 <= len(layers) <= 50
    else:
        assert layers == [[]]
    return layers, seconds


if __name__ == "__main__":
    build(70, 50)
    assert len(build(90, 60)[0]) == 50

    # The longest closed path, through 2,500 squares.
    assert [len(layer) for layer in build(100, 50)[0]] == [1250] * 50

    # These are searched in full, and each carton rests on 50 others.
    assert len(build(2500, 50, load_limit_grams=300_000)[0]) == 36

    # The heaviest cartons, with loads close to the limit. Cursor moves may stand for spaces.
    count = sum(map(len, build(75, 50, grams=1_000_000, load_limit_grams=49_000_000)[0]))
    screen = re.sub(r"\x1b\[[0-9;?]*[A-Za-z]| ", "", drive(["built.json"]))
    assert count > 0 and f"{count * 1000:,}kgreaches" in screen
