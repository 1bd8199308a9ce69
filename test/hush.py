#!/usr/bin/env python3
"""Measures what's left of a held note once its singer, or the band, has been hushed."""
import sys

sys.dont_write_bytecode = True  # The import would otherwise leave a cache in test/.
from harness.listening import listener

listen = listener("hush.js")


def only_the_echo_is_left(levels):
    assert levels["before"] > 0.01, "it stops before the beat"
    assert levels["soon"] < levels["before"] / 4, "it goes on after the beat"
    assert levels["later"] < levels["before"] / 50, "it's more than an echo, or it resumes"


if __name__ == "__main__":
    voice = listen("hushWholeNote", seconds=19)
    only_the_echo_is_left(voice)
    assert voice["next"] > voice["before"] / 2, "she doesn't come back"
    only_the_echo_is_left(listen("hushInTheFish", seconds=31))
    only_the_echo_is_left(listen("hushBand", seconds=18))
