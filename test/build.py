#!/usr/bin/env python3
# Presses b on the largest pallet, and reads back what it built. Without --thorough, scripts get a
# build that isn't optimized, so slow/build_time.py checks the five seconds.
import json
import os
import pty
import subprocess
import termios
import time


# Returns the plan's layers, and how many seconds the program ran.
def build(length, width, **settings):
    plan = {
        "pallet": {"length_mm": 2500, "width_mm": 2500, "height_mm": 150, "grams": 25_000},
        "carton": {"length_mm": length, "width_mm": width, "height_mm": 20, "grams": 8500},
        "min_support_percent": 75,
        "height_limit_mm": 10_000,
        "layers": [[]],
        **settings,
    }
    with open("built.json", "w") as file:
        json.dump(plan, file)

    ours, theirs = pty.openpty()
    termios.tcsetwinsize(theirs, (24, 80))
    command = [os.environ["PROGRAM"], "built.json"]
    start = time.monotonic()
    program = subprocess.Popen(["timeout", "--foreground", "60"] + command, stdin=theirs, stdout=theirs)
    os.close(theirs)
    shown = b""
    for key, answers in [(b"", [b"Layer 1"]), (b"b", [b"Built", b"Found"]), (b"q", [b"?1049l"])]:
        os.write(ours, key)
        while not any(answer in shown for answer in answers):
            shown += os.read(ours, 65536)
    assert program.wait() == 0
    seconds = time.monotonic() - start

    with open("built.json") as file:
        layers = json.load(file)["layers"]
    if b"Built" in shown:
        sheet = subprocess.run(command + ["--print"], capture_output=True, check=True, timeout=60).stdout
        assert b"Tied into one stack" in sheet and b"WARNING" not in sheet and 2 <= len(layers) <= 50
    else:
        assert layers == [[]]
    return layers, seconds


if __name__ == "__main__":
    build(70, 50)
    assert len(build(90, 60)[0]) == 50

    # These are searched in full, and each carton rests on 50 others.
    assert len(build(2500, 50, load_limit_grams=300_000)[0]) == 36
