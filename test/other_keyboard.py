#!/usr/bin/env python3
"""Presses the keys of a keyboard that isn't QWERTY, which a page test can't do."""
import sys

sys.dont_write_bytecode = True  # The import would otherwise leave a cache in test/.
from harness.browser import open_page


def press(browser, printed, position):
    for kind in ["keyDown", "keyUp"]:
        browser.call("Input.dispatchKeyEvent", type=kind, key=printed, code=position)


def each_match(browser, selector, reading):
    return browser.evaluate(f"[...document.querySelectorAll('{selector}')].map(part => part.{reading})")


def letters_go_by_their_position(browser):
    press(browser, "q", "KeyA")

    # A is the lowest note on a banner, which is drawn 20 below its middle.
    heights = each_match(browser, ".banner[data-head=strongman] .note", "transform.baseVal[0].matrix.f")
    assert heights == [20], "Osgood doesn't learn A"
    assert each_match(browser, "[aria-label^=Hush]", "ariaPressed") == ["false"] * 6, "somebody is hushed"


def minus_and_equals_go_by_their_print_or_else_their_position(browser):
    for printed, position, pace in [
        ("-", "Slash", "Slow"), ("´", "Equal", "Steady"), ("ß", "Minus", "Slow"), ("=", "Digit0", "Steady"),
    ]:
        press(browser, printed, position)
        assert each_match(browser, ".pace [aria-pressed=true]", "textContent") == [pace], printed


if __name__ == "__main__":
    with open_page() as browser:
        browser.evaluate("untilReady()")
        letters_go_by_their_position(browser)
        minus_and_equals_go_by_their_print_or_else_their_position(browser)
