"""Plays a scene on a fake clock, with the page's real audio graph rendered to memory.

The page tests stop at the Speakers port, so only scripts can check what the synth does.
"""
from .browser import open_page

STUDIO = ["harness/fake_clock.js", "harness/recording.js", "harness/courses.js"]


def listener(scenes):
    """Gives a function that runs one of this file's scenes, with room to record so many seconds."""

    def listen(scene, *arguments, seconds):
        with open_page(*STUDIO, scenes, recordedSeconds=seconds) as browser:
            heard = browser.evaluate(f"{scene}(...{list(arguments)})")

        print(scene, heard)
        return heard

    return listen


def is_near(measured, expected, tolerance):
    return all(abs(a - b) <= tolerance for a, b in zip(measured, expected, strict=True))
