#!/usr/bin/env python3
"""Measures a note that's held while its guest walks down the road."""
import sys

sys.dont_write_bytecode = True  # The import would otherwise leave a cache in test/.
from harness.listening import is_near, listener

listen = listener("held_note.js")


def a_whole_note_fades_at_each_step_and_goes_with_its_guest(digit, turn, beats):
    shares = listen("holdOnTheRoad", digit, turn, beats, seconds=95 + 12 * turn)

    # The others sing their keepsakes as each bar begins, so those steps are left out.
    road = [step for step in range(32) if step % 16 > 5]
    percents = [100 - 100 * step // 32 for step in road]
    assert is_near([100 * shares[step] for step in road], percents, 3), "it doesn't fade"
    assert max(shares[40:]) < 0.01, "it goes on after its guest has gone"


if __name__ == "__main__":
    # Vesper is the first to leave, and Hélas the last.
    for digit, turn, beats in [(3, 1, 0), (3, 1, 3), (4, 5, 2)]:
        a_whole_note_fades_at_each_step_and_goes_with_its_guest(digit, turn, beats)
