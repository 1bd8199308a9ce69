#!/usr/bin/env python3
"""Checks what's heard at the moment when a browser first allows the page to make a sound."""
import sys

sys.dont_write_bytecode = True  # The import would otherwise leave a cache in test/.
from harness.browser import open_page
from harness.listening import listen


def only_the_key_that_is_down_sounds_as_the_first_touch_ends():
    tap = listen("firstTouchTapping", seconds=1)
    assert tap > 0.03, "the first tap is silent"
    for scene in ["firstTouchOnOneKey", "firstTouchSliding", "firstTouchWhilePimSings"]:
        assert abs(listen(scene, seconds=1) / tap - 1) < 0.01, "old sounds pile up"


def the_first_key_waits_for_a_device_that_is_slow_to_start():
    assert listen("firstKeyOnASleepyDevice", seconds=1) > 0.08, "it's skipped for being late"


def the_first_key_click_or_touch_turns_the_sound_on():
    def key(_):
        return [("Key", dict(type=kind, code="KeyG", key="g")) for kind in ["keyDown", "keyUp"]]

    def click(point):
        return [("Mouse", dict(type=kind, button="left", clickCount=1, **point))
                for kind in ["mousePressed", "mouseReleased"]]

    def touch(point):
        return [("Touch", dict(type="touchStart", touchPoints=[point])),
                ("Touch", dict(type="touchEnd", touchPoints=[]))]

    for gesture in [key, click, touch]:
        with open_page("sound/unlock.js") as browser:
            point, state = browser.evaluate("getReady()")
            assert state == "suspended", "this browser doesn't hold the sound back"
            for device, event in gesture(point):
                browser.call(f"Input.dispatch{device}Event", **event)
            assert browser.evaluate("hearsSomething()"), f"a {gesture.__name__} makes no sound"


if __name__ == "__main__":
    only_the_key_that_is_down_sounds_as_the_first_touch_ends()
    the_first_key_waits_for_a_device_that_is_slow_to_start()
    the_first_key_click_or_touch_turns_the_sound_on()
