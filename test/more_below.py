#!/usr/bin/env python3
"""Shortens an upright screen by a pixel under a pass for six, in the built site. A page test's own
measuring differs from the page's at this width."""

import math
import sys

sys.dont_write_bytecode = True
from devtools import report, tap

SIX_TRANSFERS = "HAYM-YMYM-YMYM-YMZV-26E"

LOWEST_LINE = """Math.max(...[...document.querySelectorAll('.stops li, .checklist li')]
  .map(line => line.getBoundingClientRect().bottom))"""


def text_at(browser, height):
    browser.resize(768, height)
    for _ in range(5):
        browser.evaluate("new Promise(done => requestAnimationFrame(() => setTimeout(done)))")
    return browser.evaluate("document.body.innerText")


def faults(browser, address):
    browser.call("Page.navigate", url=address)
    tap(browser, "Enter a code")
    browser.call("Input.insertText", text=SIX_TRANSFERS)
    tap(browser, "Use this code", "Family pass")
    for switch, warning in [("Español", "Hay más abajo"), ("English", "More below")]:
        tap(browser, switch)
        if warning in text_at(browser, 1024):
            yield f"FAILED: “{warning}” shows at 768 by 1024"
        just_enough = math.ceil(browser.evaluate(LOWEST_LINE))
        if warning in text_at(browser, just_enough):
            yield f"FAILED: “{warning}” shows though every line does"
        if warning not in text_at(browser, just_enough - 1):
            yield f"FAILED: a line is cut, with no “{warning}”"


report(faults)
