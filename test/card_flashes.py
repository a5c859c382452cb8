#!/usr/bin/env python3
"""Presses each reply on both cards of the built site, and looks for the two flashes that
card_pixels.sh can't photograph: a brief animation, and the highlight that a tablet gives a tap."""

import functools
import http.server
import json
import os
import signal
import subprocess
import sys
import tempfile
import threading
import time


class Browser:
    """One tab of Chromium, driven by the DevTools protocol over a pipe."""

    def __init__(self, profile):
        program = os.environ.get("CHROME") or os.environ.get("CHROME_PATH") or "chromium"
        flags = ["--headless", "--remote-debugging-pipe", "--disable-background-networking",
                 "--window-size=1024,900", f"--user-data-dir={profile}"]
        if os.environ.get("STET_NO_BROWSER_SANDBOX"):
            flags.append("--no-sandbox")

        # Chromium reads from descriptor 3 and writes to 4.
        self.process = subprocess.Popen(
            ["sh", "-c", 'exec "$@" 3<&0 4>&1 </dev/null >&2', "sh", program, *flags],
            stdin=subprocess.PIPE, stdout=subprocess.PIPE)
        self.session = {}
        target = self.call("Target.createTarget", url="about:blank")
        self.session = self.call("Target.attachToTarget", flatten=True, **target)

    def call(self, method, **params):
        request = {"id": 1, "method": method, "params": params, **self.session}
        self.process.stdin.write(json.dumps(request).encode() + b"\0")
        self.process.stdin.flush()
        while True:
            reply = json.loads(b"".join(iter(lambda: self.process.stdout.read(1) or b"\0", b"\0")))
            if "id" in reply:
                assert "error" not in reply and "exceptionDetails" not in reply["result"], reply
                return reply["result"]

    def evaluate(self, script):
        reply = self.call("Runtime.evaluate", expression=script, returnByValue=True, awaitPromise=True)
        return reply["result"].get("value")

    def wait_until(self, condition):
        while not self.evaluate(f"Boolean({condition})"):
            time.sleep(0.05)

    def close(self):
        self.process.stdin.close()
        self.process.wait()


def tap(browser, *labels):
    for label in labels:
        button = f"[...document.querySelectorAll('button')].find(b => b.innerText.startsWith({label!r}))"
        browser.wait_until(button)
        # The page's own clock times the wait, so it always outlasts the guard against double taps.
        browser.evaluate(f"{button}.click(); new Promise(done => setTimeout(() => setTimeout(done, 400)))")


def flashes_on_card(browser, reply_count):
    replies = "document.querySelectorAll('.reply')"
    assert browser.evaluate(f"{replies}.length") == reply_count
    for position in range(reply_count):
        reply = f"{replies}[{position}]"
        label = browser.evaluate(f"{reply}.innerText")
        browser.wait_until("document.getAnimations().length == 0")
        box = browser.evaluate(f"animated = false; {reply}.getBoundingClientRect().toJSON()")

        # It lets go beside the reply, so the card stays up.
        for kind, x in [("mouseMoved", 20), ("mousePressed", 20), ("mouseMoved", -5), ("mouseReleased", -5)]:
            browser.call("Input.dispatchMouseEvent", type=kind, x=box["x"] + x, y=box["y"] + 20,
                         button="none" if kind == "mouseMoved" else "left", clickCount=1)
            browser.evaluate("new Promise(done => requestAnimationFrame(() => requestAnimationFrame(done)))")
            if kind == "mousePressed":
                assert browser.evaluate(f"{reply}.matches(':active')"), f"the press missed {label}"
                highlight = browser.evaluate(f"getComputedStyle({reply}).webkitTapHighlightColor")

        if highlight != "rgba(0, 0, 0, 0)":
            yield f"FAILED: a tap highlights “{label}” in {highlight}"
        if browser.evaluate("animated"):
            yield f"FAILED: pressing “{label}” starts an animation"


def flashes(browser, address):
    browser.call("Page.navigate", url=address)
    tap(browser, "No, new here", "Elsewhere", "Not with me", "Not with me", "Show the card")
    browser.evaluate("onanimationstart = ontransitionrun = () => { animated = true }")
    yield from flashes_on_card(browser, 4)
    tap(browser, "In a long-term home", "Continue")
    yield from flashes_on_card(browser, 5)


def main():
    signal.signal(signal.SIGALRM, lambda *_: sys.exit("FAILED: the page didn't answer in time"))
    signal.alarm(240)
    files = functools.partial(http.server.SimpleHTTPRequestHandler, directory=os.environ["SITE"])
    server = http.server.ThreadingHTTPServer(("127.0.0.1", 0), files)
    threading.Thread(target=server.serve_forever, daemon=True).start()
    with tempfile.TemporaryDirectory(ignore_cleanup_errors=True) as profile:
        browser = Browser(profile)
        try:
            found = list(flashes(browser, f"http://127.0.0.1:{server.server_port}/"))
        finally:
            browser.close()
    sys.exit("\n".join(found) or None)


main()
