#!/usr/bin/env python3
"""Checks that the scene doesn't show through a button, and that its sign stands out.

A page test can only read the canvas's own pixels, so this compares two screenshots: one with the
scene drawn, and one with it left black. Run it from the project's top.
"""
import re
import struct
import subprocess
import sys
import zlib

WINDOWS = [(1280, 800), (390, 800), (800, 390)]
BUTTONS = "button"

# Out of 255. The panels let 7% of the scene through.
MOST_SHOWING_THROUGH = 20
LEAST_CONTRAST = 100


def take_pictures(width, height):
    """Returns the box of each button that shows, as x, y, width and height."""
    steps = f"""
        tab = tabs.open_window({width}, {height})
        tab.screenshot("buttons-alone")
        tab.set_gpu_drawing(true)
        wait(34ms)
        tab.screenshot("buttons-over-scene")
        boxes = tab.bounding_boxes(css("{BUTTONS}"))
        boxes.map(b => "<{{b.x.round()}} {{b.y.round()}} {{b.width.floor()}} {{b.height.floor()}}>").join("")
    """
    line = "; ".join(step.strip() for step in steps.strip().splitlines())
    command = ["stet", "eval", "-v", "--for", "20m", "site/src/app.stet", line]
    printed = subprocess.run(command, capture_output=True, text=True, check=True).stdout
    boxes = [[int(float(n)) for n in box.split()] for box in re.findall(r"<([\d. ]+)>", printed)]
    assert len(boxes) >= 3, printed
    return boxes


def read_png(name):
    """Returns a function that gives the red, green and blue at a pixel."""
    data = open(f"tmp/screenshots/{name}.png", "rb").read()
    width, height, depth, kind = struct.unpack(">IIBB", data[16:26])
    assert depth == 8
    step = {2: 3, 6: 4}[kind]
    at, packed = 8, b""
    while at < len(data):
        size, tag = struct.unpack(">I4s", data[at : at + 8])
        if tag == b"IDAT":
            packed += data[at + 8 : at + 8 + size]
        at += size + 12

    raw, stride = zlib.decompress(packed), width * step + 1
    rows = [bytearray(stride - 1 + step)]
    for y in range(height):
        method, above = raw[y * stride], rows[-1]
        row = bytearray(step) + raw[y * stride + 1 : (y + 1) * stride]
        for i in range(step, len(row)):
            left, up, corner = row[i - step], above[i], above[i - step]
            if method == 4:
                guess = min(left, up, corner, key=lambda n: abs(left + up - corner - n))
            else:
                guess = (0, left, up, (left + up) // 2)[method]
            row[i] = (row[i] + guess) % 256
        rows.append(row)

    return lambda x, y: rows[y + 1][(x + 1) * step :][:3]


failures = []
for window in WINDOWS:
    boxes = take_pictures(*window)
    alone, over_scene = read_png("buttons-alone"), read_png("buttons-over-scene")
    for left, top, width, height in boxes:
        # This leaves out the rounded corners.
        pixels = [(left + x, top + y) for x in range(6, width - 6) for y in range(6, height - 6)]
        through = max(abs(a - b) for at in pixels for a, b in zip(alone(*at), over_scene(*at)))
        greens = [over_scene(*at)[1] for at in pixels]
        contrast = max(greens) - min(greens)
        if through > MOST_SHOWING_THROUGH or contrast < LEAST_CONTRAST:
            failures.append(
                f"In {window}, the button at {left, top} lets {through} of the scene through,"
                f" and has a contrast of {contrast}."
            )

sys.exit("\n".join(failures) or 0)
