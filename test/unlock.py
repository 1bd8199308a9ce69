#!/usr/bin/env python3
"""Checks that the first gesture turns the sound on, in a browser that holds it back until then."""
import sys

sys.dont_write_bytecode = True  # The import would otherwise leave a cache in test/.
from harness.browser import open_page


def the_first_key_click_or_touch_turns_the_sound_on():
    def key(_):
        return [("Key", dict(type=kind, code="KeyG", key="g")) for kind in ["keyDown", "keyUp"]]

    def click(point):
        return [("Mouse", dict(type=kind, button="left", clickCount=1, **point))
                for kind in ["mousePressed", "mouseReleased"]]

    def touch(point):
        return [("Touch", dict(type="touchStart", touchPoints=[point])),
                ("Touch", dict(type="touchEnd", touchPoints=[]))]

    for gesture in [key, click, touch]:
        with open_page("unlock.js") as browser:
            point, state = browser.evaluate("getReady()")
            assert state == "suspended", "this browser doesn't hold the sound back"
            for device, event in gesture(point):
                browser.call(f"Input.dispatch{device}Event", **event)
            assert browser.evaluate("hearsSomething()"), f"a {gesture.__name__} makes no sound"


if __name__ == "__main__":
    the_first_key_click_or_touch_turns_the_sound_on()
