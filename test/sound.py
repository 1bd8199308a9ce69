#!/usr/bin/env python3
"""Measures when notes begin and end, and how loud they are, in an evening of plain playing."""
import sys

sys.dont_write_bytecode = True  # The import would otherwise leave a cache in test/.
from harness.listening import is_near, listener

listen = listener("sound.js")


def notes_fall_on_their_steps():
    key, *sung = listen("singBack", seconds=33)
    bar = 4 * 60_000 / 92
    assert key["at"] < 10, "the key doesn't sound at once"

    # The audio clock moves in jumps of 4 ms.
    times = [note["at"] - key["at"] for note in sung]
    assert is_near(times, [bar, 2 * bar, 3 * bar - 500, 4 * bar - 500], 4.5), "a note is off its step"

    # Four steps, less a breath, take 603 ms, and then a note takes a moment to die away.
    assert is_near([note["length"] for note in sung], [620] * 4, 20), "a note has the wrong length"


def the_music_does_not_rush_after_a_stall():
    key, sung = listen("stall", seconds=21)

    # Step 7 is heard as the stall ends, and the note is on step 16.
    assert abs(sung["at"] - key["at"] - (3000 + 9 * 15_000 / 92)) < 1, "it doesn't go on from where it was"


def a_key_that_is_struck_twice_stops():
    levels = listen("strikeTwice", seconds=13)
    assert levels["held"] > 0.1, "it stops while the key is still down"
    assert levels["released"] < levels["held"] / 1000, "it drones on"


def a_replayed_key_begins_and_ends_on_time():
    key, replayed = listen("replay", seconds=25)

    # A replay begins 180 ms after it's asked for.
    assert abs(replayed["at"] - key["at"] - 4180) < 1, "it begins at the wrong time"
    assert is_near([key["length"], replayed["length"]], [420, 420], 20), "it ends at the wrong time"


def a_voice_fades_down_the_road():
    levels = listen("walkAway", seconds=141)
    assert levels[0] > 0.03, "it's too quiet to begin with"
    shares = [level / levels[0] for level in levels]
    assert is_near(shares, [1 - beat / 8 for beat in range(9)], 0.03), "it doesn't fade evenly"


def a_pause_is_silent():
    levels = listen("pause", seconds=5)
    assert levels["during"] < levels["before"] / 1000, "something goes on sounding"
    assert levels["after"] > 0.01, "the band doesn't come back"


def a_whole_evening_never_clips():
    assert 0.3 < listen("lastNight", seconds=160) < 1, "it's too quiet, or it clips"


if __name__ == "__main__":
    notes_fall_on_their_steps()
    the_music_does_not_rush_after_a_stall()
    a_key_that_is_struck_twice_stops()
    a_replayed_key_begins_and_ends_on_time()
    a_pause_is_silent()
    a_voice_fades_down_the_road()
    a_whole_evening_never_clips()
