#!/usr/bin/env python3
# Prints both sheets for the smallest cartons on the largest pallet, stacked 50 layers high.
import json
import os
import subprocess

from terminal import drive


def layer(offset):
    places = range(offset, 2500 - 49, 50)
    return [{"x": x, "y": y, "turned": False} for y in places for x in places]


def sheet(layers, **settings):
    plan = {
        "pallet": {"length_mm": 2500, "width_mm": 2500, "height_mm": 150, "grams": 1_000_000},
        "carton": {"length_mm": 50, "width_mm": 50, "height_mm": 50, "grams": 1_000_000},
        "min_support_percent": 75,
        "layers": layers,
        **settings,
    }
    with open("plan.json", "w") as file:
        json.dump(plan, file)
    command = [os.environ["PROGRAM"], "plan.json", "--print"]
    return subprocess.run(command, capture_output=True, check=True, timeout=60).stdout.decode()


# Opens the last plan, presses p, and returns what was drawn.
def press_p(sheet_path):
    return drive(["plan.json", "--sheet", sheet_path], ("p", ["Wrote", "written:"]))


columns = sheet([layer(0)] * 50)
assert "2,650 mm high with pallet, 125,001,000 kg with pallet" in columns
assert "2,500 unconnected towers" in columns and "98 unbridged splits" in columns

# The pictures can't number cartons this small, so every one is listed, but not again for a repeat.
repeats = [f"Layer {number}: 2,500 cartons, same as layer 1" for number in range(2, 51)]
assert columns.count(" loose at ") == 2500
assert columns.splitlines()[-51:] == ["2500 loose at 2450, 2450, 50 × 50", "", *repeats]

# Nor is it listed again to say that all of it is overloaded.
crushed = sheet([layer(0)] * 50, load_limit_grams=1)
assert crushed.count(" at 2450, 2450, ") == 1 and crushed.count(" is marked #.") == 48
assert crushed.endswith("  No carton of layer 50 is marked.\n")

# Each layer lacks one more carton than the one below, so none is a repeat.
tapering = sheet([layer(0)[level:] for level in range(50)])
assert tapering.count(" loose at ") == 123_775
assert tapering.count(" loose at 2450, 2450, 50 × 50\n") == 50

# So they are on the HTML sheet, which p knows again. It doesn't wait for a pipe's writer.
assert "Wrote" in press_p("sheet.html") and "Wrote" in press_p("sheet.html")
assert open("sheet.html", encoding="utf-8").read().count(" loose at ") == 123_775
os.mkfifo("pipe")
assert "isn't" in press_p("pipe")

# Above the bottom layer, each full layer's outer ring of 196 cartons hangs over the one below.
staggered = sheet([layer(0), layer(25)] * 25)
assert "4,704 under 75% support" in staggered and staggered.count(", ! ") == 4704
assert "towers" not in staggered and "split" not in staggered
assert staggered.count("same as layer") == 48
assert "Wrote" in press_p("sheet.html")
page = open("sheet.html", encoding="utf-8").read()
assert page.count("<svg ") == 2 and page.count("<h2>") == 48 and page.count(", ! ") == 4704

# Only the bottom layer joins these columns.
joined = sheet([layer(25)] + [layer(0)] * 49)
assert joined.split("WARNING: ")[1] == "2,500 towers from layer 2 up\n"

# Strips of 10 mm tie nothing. Above the bottom layer, the 99 cartons on each full layer's right and
# front edges rest on no more than that, so each is a tower too.
uneven = sheet([layer(0), layer(10)] * 25)
assert f"{2500 + 24 * 99:,} unconnected towers" in uneven and "98 unbridged splits" in uneven
