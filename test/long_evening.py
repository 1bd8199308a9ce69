#!/usr/bin/env python3
"""Kills Chromium after 20,000 moves, and checks that the evening comes back and is light to keep."""
import sys, tempfile

sys.dont_write_bytecode = True  # The import would otherwise leave a cache in test/.
from harness.browser import open_page


def work_of_playing(browser):
    """The processor time that the page's script takes, which a busy machine hardly changes."""
    browser.call("Performance.enable", timeDomain="threadTicks")
    longest_text = browser.evaluate("playFor(5)")
    metrics = browser.call("Performance.getMetrics")["metrics"]
    assert 0 < longest_text < 5000, "more than the new moves are written out"
    return next(metric["value"] for metric in metrics if metric["name"] == "ScriptDuration")


def a_long_evening_outlasts_a_crash_and_does_not_slow_the_page():
    with tempfile.TemporaryDirectory(ignore_cleanup_errors=True) as profile:
        with open_page("long_evening.js", profile=profile) as browser:
            assert browser.evaluate("teachOsgood()") == 4
            at_first = work_of_playing(browser)
            assert browser.evaluate("makeMoves(20000)") == 2
            browser.process.kill()

        with open_page("long_evening.js", profile=profile) as browser:
            table = browser.evaluate("comeBack()")
            assert table["strayKeys"] == 1 and table["notes"] == [4, 1, 2], table
            at_last = work_of_playing(browser)

    print(table, at_first, at_last)
    assert at_last < 2 * at_first, "a long evening slows the page"


if __name__ == "__main__":
    a_long_evening_outlasts_a_crash_and_does_not_slow_the_page()
