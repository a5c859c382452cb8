#!/usr/bin/env python3
"""Presses each reply on both cards of the built site, and looks for the two flashes that
card_pixels.sh can't photograph: a brief animation, and the highlight that a tablet gives a tap."""

import sys

sys.dont_write_bytecode = True
from devtools import report, tap


def flashes_on_card(browser, reply_count):
    replies = "document.querySelectorAll('.reply')"
    assert browser.evaluate(f"{replies}.length") == reply_count
    for position in range(reply_count):
        reply = f"{replies}[{position}]"
        label = browser.evaluate(f"{reply}.innerText")
        browser.wait_until("document.getAnimations().length == 0")
        box = browser.evaluate(f"animated = false; {reply}.getBoundingClientRect().toJSON()")

        # It lets go beside the reply, so the card stays up.
        for kind, x in [("mouseMoved", 20), ("mousePressed", 20), ("mouseMoved", -5), ("mouseReleased", -5)]:
            browser.call("Input.dispatchMouseEvent", type=kind, x=box["x"] + x, y=box["y"] + 20,
                         button="none" if kind == "mouseMoved" else "left", clickCount=1)
            browser.evaluate("new Promise(done => requestAnimationFrame(() => requestAnimationFrame(done)))")
            if kind == "mousePressed":
                assert browser.evaluate(f"{reply}.matches(':active')"), f"the press missed {label}"
                highlight = browser.evaluate(f"getComputedStyle({reply}).webkitTapHighlightColor")

        if highlight != "rgba(0, 0, 0, 0)":
            yield f"FAILED: a tap highlights “{label}” in {highlight}"
        if browser.evaluate("animated"):
            yield f"FAILED: pressing “{label}” starts an animation"


def flashes(browser, address):
    browser.call("Page.navigate", url=address)
    tap(browser, "No, new here", "Elsewhere", "Not with me", "Not with me", "Show the card")
    browser.evaluate("onanimationstart = ontransitionrun = () => { animated = true }")
    yield from flashes_on_card(browser, 4)
    tap(browser, "In a long-term home", "Continue")
    yield from flashes_on_card(browser, 5)


report(flashes)
