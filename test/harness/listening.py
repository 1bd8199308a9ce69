"""Plays a scene on a fake clock, with the page's real audio graph rendered to memory."""
from .browser import open_page


def listen(scene, *arguments, seconds):
    """Runs one of evening.js's scenes, with room to record this much."""
    with open_page("sound/evening.js", recordedSeconds=seconds) as browser:
        heard = browser.evaluate(f"{scene}(...{list(arguments)})")

    print(scene, heard)
    return heard


def is_near(measured, expected, tolerance):
    return all(abs(a - b) <= tolerance for a, b in zip(measured, expected, strict=True))
