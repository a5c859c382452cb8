#!/usr/bin/env python3
"""Touches the built site just after something closes, by the browser's real clock. The page only
hears of that touch much later, as it would on a busy tablet."""

import sys
import time

sys.dont_write_bytecode = True
from devtools import report, tap

NOTE = "Birth certificate"


def middle_of(browser, label):
    return browser.evaluate(f"""(box => ({{ x: box.x + box.width / 2, y: box.y + box.height / 2 }}))(
      [...document.querySelectorAll('button')].findLast(b => b.innerText.startsWith({label!r}))
        .getBoundingClientRect())""")


def touch(browser, point, when):
    """Returns what the screen says once the 0.3 seconds, and Stet's own half second, are over."""
    browser.call("Input.dispatchTouchEvent", type="touchStart", touchPoints=[point], timestamp=when)
    browser.call("Input.dispatchTouchEvent", type="touchEnd", touchPoints=[], timestamp=when + 0.05)
    browser.evaluate("new Promise(done => setTimeout(() => setTimeout(done, 600)))")
    return browser.evaluate("document.body.innerText")


def faults(browser, address):
    browser.resize(768, 1024, mobile=True)
    browser.call("Emulation.setTouchEmulationEnabled", enabled=True)
    browser.call("Page.navigate", url=address)
    tap(browser, "No, new here", "Elsewhere", "Yes", "Not with me", "Show the card", "I do", "Continue")
    before = browser.evaluate("document.body.innerText")
    for opener, closer in [("Family pass", "Close"), ("Quiet questions", "Erase nothing")]:
        for label in [NOTE, "Next family"]:
            second = middle_of(browser, label)
            tap(browser, opener)
            first = middle_of(browser, closer)
            start = time.time()
            assert touch(browser, first, start) == before, f"the touch missed {closer}"
            if touch(browser, second, start + 0.2) != before:
                yield f"FAILED: a touch on “{label}” counted, 0.2 seconds after “{closer}”"
                return

    if "Did you bring" not in touch(browser, middle_of(browser, NOTE), time.time()):
        yield "FAILED: a later touch didn't reopen the note"


report(faults)
