#!/usr/bin/env python3
"""Plays the busiest table in real time. It needs four cores that are doing nothing else.

    stet build && SITE=site/tmp/site slow/busy_table.py
"""
import pathlib, sys

sys.dont_write_bytecode = True  # The import would otherwise leave a cache in test/.
sys.path.insert(0, str(pathlib.Path(__file__).parent.parent / "test"))
from harness.browser import open_page

# In 30 seconds, five guests sing 11 notes a second each, and the band and the spoon play 23 a bar.
TABLE_NOTES = 30 * 11 * (5 + 23 / 16)


def play(letters, sample_rate=48_000):
    with open_page("harness/busy.js", "../slow/busy_table.js", sampleRate=sample_rate) as browser:
        browser.call("Runtime.evaluate", expression="", userGesture=True)
        browser.evaluate("getReady()")
        heard = browser.evaluate(f"keepBusy('{letters}')")
        heard["key"] = browser.evaluate("playAfterPause()")

    print(letters, sample_rate, heard)
    return heard


def the_sound_keeps_up(letters):
    heard = play(letters)
    assert max(heard["lags"]) < 100, "it falls behind"
    assert heard["notes"] > TABLE_NOTES + 120 * len(letters) - 15, "notes are missing"
    assert heard["key"] < 100, "a key is late after a pause"


def a_slower_device_gets_no_worse():
    """Four times the samples make this one four times as slow."""
    heard = play("G", sample_rate=192_000)
    lags = heard["lags"]
    assert lags[29] - lags[19] < 1.2 * lags[9] + 100, "it falls behind faster and faster"
    assert heard["key"] < 100, "a key is late after a pause"


if __name__ == "__main__":
    the_sound_keeps_up("G")
    a_slower_device_gets_no_worse()
