#!/usr/bin/env python3
"""Runs the built program on random desktops, small and large, and checks what it prints."""
import itertools
import json
import math
import os
import random
import re
import subprocess
from concurrent.futures import ThreadPoolExecutor
from fractions import Fraction


def rect(x, y, width, height):
    return {"x": x, "y": y, "width": width, "height": height}


SCREENS = [
    {"name": "laptop", "usable": rect(0, 31, 1365, 737)},
    {"name": "desk", "usable": rect(1365, -200, 2560, 1440)},
    {"name": "projector", "usable": rect(-1500, 600, 800, 600)},
]
AXES = [("x", "width"), ("y", "height")]
EXPLANATIONS = {
    "too_large": "its minimum size is larger than the screen",
    "no_room": "no splits fit it in with the windows kept before it",
    "not_found": "the search gave up before it found room",
    "outranked": "a window of higher priority was left out",
}


def is_left_of(a, b):
    return a["x"] + a["width"] <= b["x"]


def shared_lengths(a, b):
    """The columns and the rows that two rectangles share. A gap is negative."""
    return [min(a[at] + a[size], b[at] + b[size]) - max(a[at], b[at]) for at, size in AXES]


def slightly_overlap(a, b):
    columns, rows = shared_lengths(a, b)
    return rows > 0 and 0 < columns <= 32 and columns < a["width"] / 2 and columns < b["width"] / 2


def counted_end(frame, frames):
    starts = [other["x"] for other in frames
              if frame["x"] < other["x"] < frame["x"] + frame["width"]
              and slightly_overlap(frame, other)]
    return min(starts, default=frame["x"] + frame["width"])


def was_left_of(window, other):
    return window["counted_end"] <= other["frame"]["x"]


def fits(window, frame):
    return window["min_width"] <= frame["width"] and window["min_height"] <= frame["height"]


def home(window, screens):
    """Its own screen, or else the one that it overlaps most, or else the nearest."""
    def rank(screen):
        shared = shared_lengths(window["frame"], screen["usable"])
        overlap = math.prod(max(length, 0) for length in shared)
        distance = sum(max(-length, 0) for length in shared)
        return screen["name"] != window["screen"], -overlap, distance

    return min(screens, key=rank)


def equal_grid(area, count):
    columns = math.ceil(math.sqrt(count))
    rows = [min(columns, count - first) for first in range(0, count, columns or 1)]
    for row, cells in enumerate(rows):
        top, bottom = (area["height"] * edge // len(rows) for edge in (row, row + 1))
        for column in range(cells):
            left, right = (area["width"] * edge // cells for edge in (column, column + 1))
            yield rect(area["x"] + left, area["y"] + top, right - left, bottom - top)


def moved_and_resized(area, shown):
    """Works out README.md's measure, summed over the windows."""
    moved = resized = 0
    for at, size in AXES if shown else []:
        low = min(window["frame"][at] for window, _ in shown)
        high = max(window["frame"][at] + window["frame"][size] for window, _ in shown)
        for window, frame in shown:
            edges = window["frame"][at], window["frame"][at] + window["frame"][size]
            start, end = (round(Fraction(area[size] * (edge - low), high - low)) for edge in edges)
            moved += abs(area[at] + (start + end) / 2 - frame[at] - frame[size] / 2) / area[size]
            shorter, longer = sorted([max(end - start, 1), max(frame[size], 1)])
            resized += longer / shorter - 1
    return moved, resized


def check_disturbance(area, shown, reported):
    """A reported percent is the nearest whole one."""
    moved, resized = moved_and_resized(area, shown)
    sums = {"percent": moved + resized, "moved_percent": moved, "resized_percent": resized}
    for field, total in sums.items():
        assert abs(reported[field] - 100 * total / max(len(shown), 1)) < 0.500001, field
    assert reported["below_minimum"] == sum(not fits(window, frame) for window, frame in shown)
    assert reported["pairs_out_of_order"] == sum(
        was_left_of(window, other) and not is_left_of(frame, other_frame)
        for window, frame in shown for other, other_frame in shown)


def check_cover(area, frames):
    """Keeps each row of pixels as the bits of a number."""
    rows = [0] * area["height"]
    for frame in frames:
        left, top = frame["x"] - area["x"], frame["y"] - area["y"]
        assert left >= 0 and top >= 0, frame
        bits = ((1 << frame["width"]) - 1) << left
        for y in range(top, top + frame["height"]):
            assert rows[y] & bits == 0, f"{frame} overlaps another"
            rows[y] |= bits
    assert not frames or set(rows) == {(1 << area["width"]) - 1}, "a row isn't covered exactly"


def check_reasons(area, shown, minimized):
    missed = [window["priority"] for window, _ in minimized if fits(window, area)]
    for window, reason in minimized:
        if not fits(window, area):
            assert reason == "too_large"
            continue
        assert shown and window["priority"] <= min(other["priority"] for other, _ in shown)
        is_outranked = window["priority"] < max(missed)
        assert reason in (["outranked"] if is_outranked else ["no_room", "not_found"])


def parts_in_reading_order(shown):
    """Finds a split with no window after it that was left of one before it."""
    for at, size in AXES:
        for line in {frame[at] for _, frame in shown}:
            first = [pair for pair in shown if pair[1][at] + pair[1][size] <= line]
            second = [pair for pair in shown if pair[1][at] >= line]
            if first and len(first + second) == len(shown) and not any(
                    was_left_of(later, earlier) for earlier, _ in first for later, _ in second):
                return first, second
    return None


def is_in_reading_order(shown):
    if len(shown) == 1:
        return True
    parts = parts_in_reading_order(shown)
    return parts is not None and all(map(is_in_reading_order, parts))


def is_in_order(shown):
    return all(is_left_of(frame, other_frame) or not was_left_of(window, other)
               for window, frame in shown for other, other_frame in shown)


def cuts_for(window, shown):
    """Yields each layout that has the window in a part of a shown one, with both minimum sizes. A
    cut is tried at either end of its range, and wherever it lines up with another window."""
    for host, whole in shown:
        others = [pair for pair in shown if pair[0] is not host]
        for (at, size), (a, b) in itertools.product(AXES, [(window, host), (host, window)]):
            start, end = whole[at], whole[at] + whole[size]
            lines = {start + a[f"min_{size}"], end - b[f"min_{size}"]}
            for line in lines | {frame[at] for _, frame in others}:
                first, second = {**whole, size: line - start}, {**whole, at: line, size: end - line}
                if fits(a, first) and fits(b, second):
                    yield [(a, first), (b, second)] + others


def check_not_found(splits, windows):
    """For a layout that isn't aligned."""
    shown = [(windows[each["name"]], each["frame"]) for each in splits["shown"]]
    for each in splits["minimized"]:
        for more in cuts_for(windows[each["name"]], shown) if each["reason"] == "not_found" else []:
            assert not is_in_order(more), f"a cut would hold {each['name']}"
            assert "wrapped_for" not in splits or not is_in_reading_order(more), each["name"]


def check_gains(plain, wrapped, names):
    """Compares one screen's splits without --wrap and with it."""
    before, after = ({each["name"] for each in splits["shown"]} for splits in (plain, wrapped))
    assert list(plain) == ["shown", "minimized", "disturbance"]
    assert list(wrapped) == ["shown", "minimized", "wrapped_for", "disturbance"]
    assert before < after or wrapped["shown"] == plain["shown"]
    gained = after - before
    assert wrapped["wrapped_for"] == [name for name in names if name in gained]
    for each in plain["minimized"]:
        if each["reason"] == "not_found":
            assert each["name"] in gained or each in wrapped["minimized"]


def check_edges(area, sides, step, keeps_rules):
    """`sides` has a pair for each side of each window along one axis: where it was, and where it is.
    `keeps_rules` says whether other places for those sides would do."""
    def nearest(side):
        return side if side in area else math.ceil(Fraction(side, step) - Fraction(1, 2)) * step

    rounded = [nearest(old) for old, _ in sides]
    if keeps_rules(rounded):
        assert [new for _, new in sides] == rounded

    # An edge only misses its nearest multiple, or both of them, if a rule holds it back.
    for old, new in set(sides):
        if new == nearest(old):
            continue
        beside = [old - old % step, old + -old % step]
        assert old not in area and (new == old or new in beside)
        for better in beside if new == old else [nearest(old)]:
            assert not keeps_rules([better if pair == (old, new) else pair[1] for pair in sides])


def check_aligned(before, after, windows, step):
    """Compares one screen's JSON without --align and with it."""
    area, old, new = before["usable"], before["splits"], after["splits"]
    assert list(new) == list(old) and new["minimized"] == old["minimized"]
    assert new.get("wrapped_for") == old.get("wrapped_for") and after["grid"] == before["grid"]
    assert [each["name"] for each in new["shown"]] == [each["name"] for each in old["shown"]]

    shown = [windows[each["name"]] for each in old["shown"]]
    for at, size in AXES:
        def ends(frame):
            return frame[at], frame[at] + frame[size]

        def keeps_rules(sides):
            spans = list(zip(shown, sides[::2], sides[1::2]))
            if any(end - start < window[f"min_{size}"] for window, start, end in spans):
                return False
            return at == "y" or old.get("wrapped_for") or all(
                end <= start or not was_left_of(window, other)
                for window, _, end in spans for other, start, _ in spans)

        sides = [pair for a, b in zip(old["shown"], new["shown"])
                 for pair in zip(ends(a["frame"]), ends(b["frame"]))]
        check_edges(ends(area), sides, step, keeps_rules)


def check_screen(screen, report, windows):
    """`windows` has those that belong on this screen, by name, in the order of the input."""
    area, splits, grid = screen["usable"], report["splits"], report["grid"]
    assert (report["name"], report["usable"]) == (screen["name"], area)
    assert sorted(each["name"] for each in splits["shown"] + splits["minimized"]) == sorted(windows)

    shown = [(windows[each["name"]], each["frame"]) for each in splits["shown"]]
    minimized = [(windows[each["name"]], each["reason"]) for each in splits["minimized"]]
    check_cover(area, [frame for _, frame in shown])
    check_reasons(area, shown, minimized)
    check_disturbance(area, shown, splits["disturbance"])
    assert splits["disturbance"]["minimized"] == len(minimized)
    assert all(fits(window, frame) for window, frame in shown)
    assert is_in_reading_order(shown) if splits.get("wrapped_for") else is_in_order(shown)

    cells = list(zip(windows.values(), equal_grid(area, len(windows)), strict=True))
    assert grid["shown"] == [{"name": window["name"], "frame": cell} for window, cell in cells]
    assert not grid["minimized"] and grid["disturbance"]["minimized"] == 0
    check_cover(area, [each["frame"] for each in grid["shown"]])
    check_disturbance(area, cells, grid["disturbance"])


def check_against_grid(report, windows):
    """For a layout that isn't aligned. The margin is for sums that are added up in another order."""
    if any(report["grid"]["disturbance"][count] for count in ("pairs_out_of_order", "below_minimum")):
        return
    splits, grid = ([(windows[each["name"]], each["frame"]) for each in report[layout]["shown"]]
                    for layout in ("splits", "grid"))
    assert len(splits) == len(grid)
    ours, theirs = (sum(moved_and_resized(report["usable"], shown)) for shown in (splits, grid))
    assert ours <= theirs + 1e-9, "the old grid disturbs less"


def table_rows(report):
    """Yields the cells of each line that the table should have for one screen of the JSON."""
    text = "{width}x{height} at {x},{y}".format_map
    splits, grid = report["splits"], report["grid"]
    heading = f"Screen {report['name']}, {text(report['usable'])}"
    if not grid["shown"]:
        yield [f"{heading}: no windows"]
        return

    yield [heading]
    yield ["window", "splits", "old grid"]
    places = {each["name"]: text(each["frame"]) for each in splits["shown"]}
    for each in grid["shown"]:
        yield [each["name"], places.get(each["name"], "minimized"), text(each["frame"])]
    for label, value in [
        ("disturbance", "{percent}%"),
        ("from moving", "{moved_percent}%"),
        ("from resizing", "{resized_percent}%"),
        ("pairs out of order", "{pairs_out_of_order}"),
        ("below minimum size", "{below_minimum}"),
        ("minimized", "{minimized}"),
    ]:
        yield [label] + [value.format_map(layout["disturbance"]) for layout in (splits, grid)]
    for name in splits.get("wrapped_for", []):
        yield [f"Wrapped to show {name}."]
    for each in splits["minimized"]:
        yield [f"Minimized {each['name']}: {EXPLANATIONS[each['reason']]}."]


def run(options, desktop):
    """Returns each screen's JSON, once it has checked that the table says the same."""
    command = [os.environ["PROGRAM"], *options]
    reports = json.loads(subprocess.check_output(command + ["--json"], input=desktop))["screens"]

    # This is a second run, so it also shows that the same input gives the same layout.
    table = subprocess.check_output(command, input=desktop).decode()
    rows = [re.split("  +", line.strip()) for line in table.splitlines() if line]
    assert rows == [row for report in reports for row in table_rows(report)]
    return reports


def reasons_in(reports):
    return [each["reason"] for report in reports for each in report["splits"]["minimized"]]


def check_desktop(title, screens, windows, step):
    """Runs every check, with and without --wrap and `--align step`. Returns the reasons that were
    given without --wrap, and those with it."""
    print(f"{title}: {len(windows)} windows on {len(screens)} screens, --align {step}", flush=True)
    desktop = json.dumps({"screens": screens, "windows": windows}).encode()
    align = ["--align", str(step)]
    with ThreadPoolExecutor() as pool:
        plain, wrapped, *aligned = pool.map(lambda options: run(options, desktop),
                                            [[], ["--wrap"], align, ["--wrap", *align]])
    frames = [each["frame"] for each in windows]
    windows = [{**each, "counted_end": counted_end(each["frame"], frames)} for each in windows]
    for screen, before, after, *moved in zip(screens, plain, wrapped, *aligned, strict=True):
        own = {each["name"]: each for each in windows if home(each, screens) is screen}
        for report in [before, after, *moved]:
            check_screen(screen, report, own)
        for report in [before, after]:
            check_against_grid(report, own)
            check_not_found(report["splits"], own)
        check_gains(before["splits"], after["splits"], own)
        check_gains(moved[0]["splits"], moved[1]["splits"], own)
        check_aligned(before, moved[0], own, step)
        check_aligned(after, moved[1], own, step)
    return reasons_in(plain), reasons_in(wrapped)


# These draw the windows of a desktop.

def random_window(rng, number, largest_minimum):
    return {
        "name": f"window {number}",
        "frame": rect(rng.randint(-2000, 4000), rng.randint(-200, 900),
                      rng.randint(300, 1900), rng.randint(200, 1000)),
        "screen": rng.choice(["laptop", "desk", "unplugged"]),
        "min_width": rng.randint(1, largest_minimum),
        "min_height": rng.randint(1, largest_minimum),
        "priority": rng.randrange(4),
    }


def scattered_windows(seed, count, largest_minimum):
    rng = random.Random(seed)
    return [random_window(rng, number, largest_minimum) for number in range(count)]


def snapped_windows(seed):
    """Three monitors have columns of snapped windows, whose frames take in invisible borders."""
    rng = random.Random(seed)
    border, windows = rng.choice([1, 7, 8, 16, 17]), []
    for left in (-1920, 0, 1920):
        width = 1920 // rng.randint(1, 3)
        for x in range(left, left + 1920, width):
            height = rng.choice([540, 1080])
            for y in range(0, 1080, height):
                frame = rect(x - border, y, width + 2 * border, height + border)
                windows.append({**random_window(rng, len(windows), 400), "frame": frame})
    rng.shuffle(windows)
    return windows


def heaped_windows(count):
    """No window was left of another, and none has a minimum, so the old grid breaks no rule."""
    rng = random.Random(count)
    return [{**random_window(rng, number, 1),
             "frame": rect(rng.randint(0, 200), 0, rng.randint(300, 1300), rng.randint(300, 700))}
            for number in range(count)]


def crowded_windows(seed, count):
    """With equal priorities, the search gives up on many windows, and some of those are small."""
    rng = random.Random(seed)
    return [{**random_window(rng, number, rng.choice([100, 500])), "priority": 0}
            for number in range(count)]


def equal_windows(frames, min_width, min_height):
    return [{"name": f"window {number}", "frame": frame, "screen": "laptop",
             "min_width": min_width, "min_height": min_height, "priority": 0}
            for number, frame in enumerate(frames)]


def step_for(seed):
    steps = [4, 64, 5, 8, 50, 2, 16]
    return steps[seed % len(steps)]


def main():
    laptop = SCREENS[:1]
    check_desktop("crowded", laptop, crowded_windows(402, 80), step=4)

    for count, step in [(2, 64), (3, 5), (4, 8), (5, 50), (7, 2), (12, 16), (30, 4), (100, 64),
                        (1000, 5)]:
        check_desktop("a heap", laptop, heaped_windows(count), step)

    for seed in range(300, 324):
        screens = SCREENS[: 1 + seed % 3]
        check_desktop(f"snapped, seed {seed}", screens, snapped_windows(seed), step_for(seed))

    # Each is a seed, the screens and the count of windows.
    scattered = [(count, SCREENS[: 1 + count % 2], count) for count in range(24)]
    scattered += [(200 + count, SCREENS, count) for count in range(24)]
    outcomes = [check_desktop(f"scattered, seed {seed}", screens,
                              scattered_windows(seed, count, 800), step_for(seed))
                for seed, screens, count in scattered]
    outcomes += [check_desktop("scattered", laptop, scattered_windows(100, 100, 400), step=2),
                 check_desktop("scattered", SCREENS[:2], scattered_windows(101, 3000, 20), step=16)]

    # Between them, those give every reason, both without --wrap and with it.
    for runs in zip(*outcomes):
        assert {reason for reasons in runs for reason in reasons} == set(EXPLANATIONS)

    # Only 14 of these fit, in one row. To be sure of that takes more than the search can do.
    heap = equal_windows([laptop[0]["usable"]] * 15, 97, 400)
    assert check_desktop("one too many", laptop, heap, step=4) == (["not_found"], ["not_found"])

    # Plain rows hold these with no pixel to spare, but only 39 of them can stay columns.
    row = equal_windows([rect(300 * number, 0, 300, 700) for number in range(39 * 11)], 35, 67)
    random.Random(0).shuffle(row)
    assert check_desktop("plain rows", laptop, row, step=64) == (["no_room"] * 390, [])


if __name__ == "__main__":
    main()
