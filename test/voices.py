#!/usr/bin/env python3
"""Measures one note from each guest."""
import sys

sys.dont_write_bytecode = True  # The import would otherwise leave a cache in test/.
from harness.browser import open_page


def each_voice_is_in_tune_and_prompt():
    with open_page("voices.js") as browser:
        voices = browser.evaluate("measure()")

    for voice, hertz in zip(voices, [220, 880, 440, 440, 880], strict=True):
        print(voice)
        assert abs(voice["hertz"] / hertz - 1) < 0.02, "the A is out of tune"
        assert 0.03 < voice["held"] and voice["peak"] < 1, "it's too quiet, or it clips"
        assert voice["after25ms"] > voice["held"] / 10, "it doesn't sound at once"
        assert voice["released"] < voice["held"] / 100, "it goes on after the key is up"


if __name__ == "__main__":
    each_voice_is_in_tune_and_prompt()
