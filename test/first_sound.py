#!/usr/bin/env python3
"""Checks what's heard at the moment when a browser first allows the page to make a sound."""
import sys

sys.dont_write_bytecode = True  # The import would otherwise leave a cache in test/.
from harness.listening import listener

listen = listener("first_sound.js")


def only_the_key_that_is_down_sounds_as_the_first_touch_ends():
    tap = listen("firstTouchTapping", seconds=1)
    assert tap > 0.03, "the first tap is silent"
    for scene in ["firstTouchOnOneKey", "firstTouchSliding", "firstTouchWhilePimSings"]:
        assert abs(listen(scene, seconds=1) / tap - 1) < 0.01, "old sounds pile up"


def the_first_key_waits_for_a_device_that_is_slow_to_start():
    assert listen("firstKeyOnASleepyDevice", seconds=1) > 0.08, "it's skipped for being late"


if __name__ == "__main__":
    only_the_key_that_is_down_sounds_as_the_first_touch_ends()
    the_first_key_waits_for_a_device_that_is_slow_to_start()
