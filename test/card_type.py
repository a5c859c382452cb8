#!/usr/bin/env python3
"""Measures the type of the line that says which sibling a card is about. A page test can't."""

import sys

sys.dont_write_bytecode = True
from devtools import report, tap

LINE = "document.querySelector('dialog .eyebrow')"


def faults(browser, address):
    browser.call("Page.navigate", url=address)
    tap(browser, "Yes, returning", "Add a sibling", "No, new here", "The Linden zone", "Grades")
    tap(browser, "At home", "Yes, it’s here", "Not with me", "Show the card")
    for switch, start in [("Español", "Sobre Menor 2, "), ("English", "About Child 2, ")]:
        tap(browser, switch)
        assert browser.evaluate(f"{LINE}.textContent").startswith(start)
        for width, height in [(1024, 768), (768, 1024), (360, 740)]:
            browser.resize(width, height)
            size = browser.evaluate(f"parseFloat(getComputedStyle({LINE}).fontSize)")
            if size < 16:
                yield f"FAILED: “{start}…” has type of {size} pixels at {width} by {height}"


report(faults)
