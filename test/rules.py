#!/usr/bin/env python3
"""Runs the built program on random desktops, small and large, and checks the rules in its JSON."""
import json
import os
import random
import subprocess


def rect(x, y, width, height):
    return {"x": x, "y": y, "width": width, "height": height}


SCREENS = [
    {"name": "laptop", "usable": rect(0, 31, 1365, 737)},
    {"name": "desk", "usable": rect(1365, -200, 2560, 1440)},
]


def random_window(rng, number, largest_minimum):
    return {
        "name": f"window {number}",
        "frame": rect(rng.randint(-2000, 4000), rng.randint(-200, 900),
                      rng.randint(300, 1900), rng.randint(200, 1000)),
        "screen": rng.choice(["laptop", "desk", "unplugged"]),
        "min_width": rng.randint(1, largest_minimum),
        "min_height": rng.randint(1, largest_minimum),
        "priority": rng.randrange(4),
    }


def is_left_of(a, b):
    return a["x"] + a["width"] <= b["x"]


def check_cover(area, frames):
    """Keeps each row of pixels as the bits of a number."""
    rows = [0] * area["height"]
    for frame in frames:
        left, top = frame["x"] - area["x"], frame["y"] - area["y"]
        assert left >= 0 and top >= 0, frame
        bits = ((1 << frame["width"]) - 1) << left
        for y in range(top, top + frame["height"]):
            assert rows[y] & bits == 0, f"{frame} overlaps another"
            rows[y] |= bits
    assert not frames or set(rows) == {(1 << area["width"]) - 1}, "a row isn't covered exactly"


def check_screen(screen, report, windows):
    area, splits, grid = screen["usable"], report["splits"], report["grid"]
    shown = [(windows[each["name"]], each["frame"]) for each in splits["shown"]]
    minimized = [windows[each["name"]] for each in splits["minimized"]]
    check_cover(area, [frame for _, frame in shown])
    check_cover(area, [each["frame"] for each in grid["shown"]])

    for window, frame in shown:
        assert frame["width"] >= window["min_width"] and frame["height"] >= window["min_height"]
        for other, other_frame in shown:
            assert is_left_of(frame, other_frame) or not is_left_of(window["frame"], other["frame"])
    for window in minimized:
        if window["min_width"] <= area["width"] and window["min_height"] <= area["height"]:
            assert shown and window["priority"] <= min(other["priority"] for other, _ in shown)

    names = sorted(each["name"] for each in splits["shown"] + splits["minimized"])
    assert names == sorted(each["name"] for each in grid["shown"])
    assert all(windows[name]["screen"] in (screen["name"], "unplugged") for name in names)
    return names


def check(seed, screens, count, largest_minimum):
    print(f"seed {seed}: {count} windows on {len(screens)} screens", flush=True)
    rng = random.Random(seed)
    windows = [random_window(rng, number, largest_minimum) for number in range(count)]
    desktop = json.dumps({"screens": screens, "windows": windows}).encode()
    output = subprocess.check_output([os.environ["PROGRAM"], "--json"], input=desktop)

    attached = [screen["name"] for screen in screens]
    by_name = {
        each["name"]: each if each["screen"] in attached else {**each, "screen": "unplugged"}
        for each in windows
    }
    names = []
    for screen, report in zip(screens, json.loads(output)["screens"], strict=True):
        names += check_screen(screen, report, by_name)
    assert sorted(names) == sorted(by_name)


for count in range(24):
    check(count, SCREENS[: 1 + count % 2], count, 800)
check(100, SCREENS[:1], 100, 400)
check(101, SCREENS, 3000, 20)
