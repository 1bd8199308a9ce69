#!/usr/bin/env python3
"""Measures notes that are held through a change of pace, and kills Chromium just after a choice."""
import sys, tempfile

sys.dont_write_bytecode = True  # The import would otherwise leave a cache in test/.
from harness.browser import open_page
from harness.listening import is_near, listener

listen = listener("pace.js")

SLOW, BRISK = 0.75, 1.25


def a_held_note_ends_on_its_step_or_keeps_its_length():
    step = 15_000 / 92
    for first, second, length in [(SLOW, BRISK, 4 / SLOW + 3.7 / BRISK), (BRISK, SLOW, 7.7 / BRISK)]:
        _, sung = listen("holdAcrossPaces", first, second, seconds=26)

        # A note takes a moment to die away.
        assert is_near([sung["length"]], [length * step + 17], 20), "it has the wrong length"


def a_held_note_fades_at_the_new_pace(first, second):
    shares = listen("changePaceOnTheRoad", first, second, seconds=157)

    # One note ends and the next begins around step 12. One that's held into a slow bar ends sooner.
    road = [step for step in range(32) if step % 16 not in [11, 12, 13]]
    road = [step for step in road if not ([first, second][step // 16] == SLOW and 5 < step % 16 < 12)]
    percents = [100 - 100 * step // 32 for step in road]

    # His vibrato and his echo move the level by 3 or so. A fade at the wrong pace is 8 or more out.
    assert is_near([100 * shares[step] for step in road], percents, 4), "it doesn't fade with him"
    assert max(shares[33:]) < 0.01, "it goes on after he has gone"


def the_pace_outlasts_a_crash():
    shown = "document.querySelector('.pace [aria-pressed=true]')?.textContent"
    with tempfile.TemporaryDirectory(ignore_cleanup_errors=True) as profile:
        with open_page(profile=profile) as browser:
            browser.evaluate("untilReady().then(() => tap('Minus')).then(() => sleep(3000)).then(() => true)")
            browser.process.kill()

        with open_page(profile=profile) as browser:
            assert browser.evaluate(f"waitFor(() => {shown} === 'Slow')")


if __name__ == "__main__":
    a_held_note_ends_on_its_step_or_keeps_its_length()
    a_held_note_fades_at_the_new_pace(SLOW, BRISK)
    a_held_note_fades_at_the_new_pace(BRISK, SLOW)
    the_pace_outlasts_a_crash()
