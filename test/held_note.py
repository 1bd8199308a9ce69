#!/usr/bin/env python3
"""Measures a note that's held while its guest walks down the road."""
import sys

sys.dont_write_bytecode = True  # The import would otherwise leave a cache in test/.
from sound import is_near, listen


def vespers_whole_note_fades_and_goes_with_her():
    for beats in [0, 3]:
        shares = listen("holdOnTheRoad", 3, 1, beats, seconds=107)

        # These steps are in the middle of a bar, where the others aren't singing their keepsakes.
        assert is_near([shares[8], shares[24]], [0.75, 0.25], 0.03), "it doesn't fade"
        assert shares[40] < 0.01, "it goes on after she has gone"


if __name__ == "__main__":
    vespers_whole_note_fades_and_goes_with_her()
