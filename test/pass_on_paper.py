#!/usr/bin/env python3
"""Prints the longest pass of the built site, and measures its type. A page test can do neither."""

import base64
import re
import sys

sys.dont_write_bytecode = True
from devtools import report, tap

PAPERS = {"Letter": (8.5, 11), "A4": (8.27, 11.69)}

SMALLEST_TYPE = """Math.min(...[...document.querySelectorAll('body *')]
  .filter(element => [...element.childNodes].some(node => node.nodeType == 3 && node.data.trim()))
  .filter(element => element.checkVisibility())
  .map(element => parseFloat(getComputedStyle(element).fontSize)))"""


def enter_longest_family(browser):
    for child in range(4):
        if child == 0:
            tap(browser, "No, new here", "The Linden zone", "Grades", "At school, in another")
            tap(browser, "Don’t know", "Don’t know", "Show the card", "In a long-term", "Continue")
        else:
            tap(browser, "Add a sibling", "No, new here", "Grades", "At school, in another")
            tap(browser, "Don’t know", "Show the card")
        tap(browser, "I do", "Continue")
        browser.evaluate("document.querySelector('.name input').focus()")
        browser.call("Input.insertText", text="W" * 24)


def faults_on_screen(browser):
    for width, height in [(1024, 768), (768, 1024)]:
        browser.resize(width, height)
        smallest = browser.evaluate(SMALLEST_TYPE)
        if smallest < 16:
            yield f"has type of {smallest} pixels at {width} by {height}"


def faults_on_paper(browser, buttons):
    on_screen = browser.evaluate("document.body.innerText").split()
    browser.call("Emulation.setEmulatedMedia", media="print")
    printed = browser.evaluate("document.body.innerText").split()
    smallest = browser.evaluate(SMALLEST_TYPE)
    browser.call("Emulation.setEmulatedMedia", media="")
    if printed + buttons != on_screen:
        yield f"prints {printed}, and not the pass without its buttons"
    if smallest < 16:
        yield f"prints type of {smallest} pixels"

    for paper, (width, height) in PAPERS.items():
        pdf = browser.call("Page.printToPDF", paperWidth=width, paperHeight=height)["data"]
        pages = len(re.findall(rb"/Type /Page\b", base64.b64decode(pdf)))
        if pages != 1:
            yield f"takes {pages} pages of {paper}"


def faults(browser, address):
    browser.call("Page.navigate", url=address)
    enter_longest_family(browser)
    tap(browser, "Family pass")
    assert browser.evaluate("document.querySelectorAll('[type=checkbox]').length") == 14
    for buttons in [["Español", "Print", "Close"], ["English", "Imprimir", "Cerrar"]]:
        switch, print_button, _ = buttons
        browser.evaluate("prints = 0; window.print = () => { prints += 1 }")
        tap(browser, print_button)
        assert browser.evaluate("prints") == 1, f"{print_button} didn't print"
        for fault in [*faults_on_screen(browser), *faults_on_paper(browser, buttons)]:
            yield f"FAILED: the pass with “{print_button}” {fault}"
        tap(browser, switch)


report(faults)
