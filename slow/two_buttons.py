#!/usr/bin/env python3
"""Checks that a stroke ends when the mouse's main button is let go while another is held.

The browser sends no pointerup until the last button is up. A page test can't hold two buttons, so
this drives Chromium itself. Run it from the project's top.
"""
import json
import os
import signal
import subprocess
import sys
import tempfile
import time
import urllib.request

ADDRESS = "http://127.0.0.1:8080"
JARS = "document.querySelector('.jars p')?.innerText.replace(/\\s+/g, ' ')"
LEFT, RIGHT = 1, 2


def wait_for(is_ready):
    for _ in range(600):
        try:
            if is_ready():
                return
        except OSError:
            pass
        time.sleep(0.2)
    sys.exit("The page didn't start.")


def call(method, session=None, **params):
    message = {"id": 1, "method": method, "params": params}
    chromium.stdin.write(json.dumps(message | (session or {})).encode() + b"\0")
    chromium.stdin.flush()
    while True:
        reply = json.loads(b"".join(iter(lambda: chromium.stdout.read(1) or b"\0", b"\0")))
        if "id" in reply:
            return reply["result"]


def evaluate(script):
    return call("Runtime.evaluate", tab, expression=script)["result"].get("value")


def mouse(kind, x, y, button, held):
    call("Input.dispatchMouseEvent", tab, type=kind, x=x, y=y, button=button, buttons=held)


def jars_after_dragging_from_the_nursery(lets_go):
    mouse("mousePressed", 640, 330, "left", LEFT)
    mouse("mousePressed", 640, 330, "right", LEFT | RIGHT)
    if lets_go:
        mouse("mouseReleased", 640, 330, "left", RIGHT)
    mouse("mouseMoved", 950, 200, "right", RIGHT if lets_go else LEFT | RIGHT)
    mouse("mouseReleased", 950, 200, "right", 0)
    time.sleep(5)
    return evaluate(JARS)


with tempfile.TemporaryDirectory(ignore_cleanup_errors=True) as profile:
    server = subprocess.Popen(["stet", "run"], stdout=subprocess.DEVNULL, start_new_session=True)
    flags = "--headless --remote-debugging-pipe --enable-unsafe-webgpu --use-webgpu-adapter=swiftshader"
    if os.environ.get("STET_NO_BROWSER_SANDBOX"):
        flags += " --no-sandbox"
    chromium = subprocess.Popen(
        f"exec {os.environ.get('CHROME_PATH', 'chromium')} {flags} --user-data-dir={profile}"
        " 3<&0 4>&1 >/dev/null 2>&1",
        shell=True, stdin=subprocess.PIPE, stdout=subprocess.PIPE, start_new_session=True,
    )
    try:
        wait_for(lambda: urllib.request.urlopen(ADDRESS))
        target = call("Target.createTarget", url="about:blank")["targetId"]
        tab = call("Target.attachToTarget", targetId=target, flatten=True)
        window = {"width": 1280, "height": 800, "deviceScaleFactor": 0.25, "mobile": False}
        call("Emulation.setDeviceMetricsOverride", tab, **window)
        call("Page.navigate", tab, url=ADDRESS)
        wait_for(lambda: evaluate(JARS))
        evaluate("document.querySelector('[aria-label=Pace] button').click()")
        evaluate("document.querySelector('.tool-harvest').click()")
        empty = evaluate(JARS)
        let_go = jars_after_dragging_from_the_nursery(lets_go=True)
        still_held = jars_after_dragging_from_the_nursery(lets_go=False)
    finally:
        for process in (chromium, server):
            os.killpg(process.pid, signal.SIGTERM)

if let_go != empty:
    sys.exit(f"After the main button was let go, Harvest took {let_go}.")
if still_held == empty:
    sys.exit("Harvest took nothing, though the main button was held.")
