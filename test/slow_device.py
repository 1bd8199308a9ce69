#!/usr/bin/env python3
"""Plays the busiest table on devices of several speeds, and counts the notes that each is given.

A device that's given more work for being behind can never catch up.
"""
import sys

sys.dont_write_bytecode = True  # The import would otherwise leave a cache in test/.
from harness.browser import open_page

if __name__ == "__main__":
    with open_page("harness/fake_clock.js", "harness/busy.js", "slow_device.js", recordedSeconds=45) as browser:
        quick, *slow = browser.evaluate("busyAtEach([1, 0.7, 0.3, 0])")

    print(quick, *slow, sep="\n")

    # Five guests sing 11 notes a second each, the band and the spoon play 23 a bar, and there are 4 keys.
    assert abs(quick["notes"] - 8 * (11 * (5 + 23 / 16) + 4)) < 8, "notes are missing"
    assert quick["cut"] == 0, "a device that keeps up loses part of a note"
    for counts in slow:
        assert counts["worked"] <= quick["worked"], "the work piles up"
    for counts in [quick, *slow]:
        assert counts["paused"] == 0, "a pause leaves work to do"
        assert counts["keyWait"] == 0, "a key is late after a pause"
