#!/usr/bin/env python3
"""Plays the built page in Chromium, renders its real audio graph, and measures the samples.

The page tests stop at the Speakers port, so this is the only check of what the synth does.
"""
import contextlib, functools, http.server, json, os, pathlib, shutil, subprocess, tempfile, threading


class QuietHandler(http.server.SimpleHTTPRequestHandler):
    def log_message(self, *_):
        pass


class Browser:
    """Talks to Chromium over its debugging pipe, which is on descriptors 3 and 4."""

    def __init__(self, profile):
        program = os.environ.get("CHROME_PATH") or shutil.which("chromium")
        flags = ["--headless", "--remote-debugging-pipe", f"--user-data-dir={profile}"]
        if os.geteuid() == 0:
            flags.append("--no-sandbox")  # Chromium won't start as root without this.
        self.process = subprocess.Popen(
            ["sh", "-c", 'exec "$@" 3<&0 4>&1 >/dev/null 2>&1', "sh", program, *flags],
            stdin=subprocess.PIPE, stdout=subprocess.PIPE)
        self.session = {}
        target = self.call("Target.createTarget", url="about:blank")
        self.session = self.call("Target.attachToTarget", flatten=True, **target)
        self.call("Page.enable")

    def call(self, method, **params):
        message = {"id": 1, "method": method, "params": params, **self.session}
        self.process.stdin.write(json.dumps(message).encode() + b"\0")
        self.process.stdin.flush()
        return self.wait_for("id", 1)["result"]

    def wait_for(self, field, value):
        while True:
            message = json.loads(b"".join(iter(lambda: self.process.stdout.read(1) or b"\0", b"\0")))
            if message.get(field) == value:
                return message

    def evaluate(self, expression):
        reply = self.call("Runtime.evaluate", expression=expression, awaitPromise=True, returnByValue=True)
        assert "exceptionDetails" not in reply, reply
        return reply["result"]["value"]

    def close(self):
        self.process.stdin.close()
        self.process.wait(30)


@functools.cache
def site_address():
    handler = functools.partial(QuietHandler, directory=os.environ["SITE"])
    server = http.server.ThreadingHTTPServer(("127.0.0.1", 0), handler)
    threading.Thread(target=server.serve_forever, daemon=True).start()
    return f"http://127.0.0.1:{server.server_port}/"


@contextlib.contextmanager
def open_page(script, profile=None):
    with tempfile.TemporaryDirectory(ignore_cleanup_errors=True) as new_profile:
        browser = Browser(profile or new_profile)
        try:
            browser.call("Page.addScriptToEvaluateOnNewDocument", source=script)
            browser.call("Page.navigate", url=site_address())
            browser.wait_for("method", "Page.loadEventFired")
            yield browser
        finally:
            browser.close()


def measure(script, expression):
    with open_page(script) as browser:
        return browser.evaluate(expression)


def source(name):
    return (pathlib.Path(__file__).parent / "sound" / name).read_text()


def listen(scene, *arguments, seconds):
    """Runs one of evening.js's scenes, with room to record this much."""
    heard = measure(f"const recordedSeconds = {seconds};\n{source('evening.js')}", f"{scene}(...{list(arguments)})")
    print(scene, heard)
    return heard


def is_near(measured, expected, tolerance):
    return all(abs(a - b) <= tolerance for a, b in zip(measured, expected, strict=True))


def each_voice_is_in_tune_and_prompt():
    voices = measure(source("measure.js"), "measure()")
    for voice, hertz in zip(voices, [220, 880, 440, 440, 880], strict=True):
        print(voice)
        assert abs(voice["hertz"] / hertz - 1) < 0.02, "the A is out of tune"
        assert 0.03 < voice["held"] and voice["peak"] < 1, "it's too quiet, or it clips"
        assert voice["after25ms"] > voice["held"] / 10, "it doesn't sound at once"
        assert voice["released"] < voice["held"] / 100, "it goes on after the key is up"


def notes_fall_on_their_steps():
    key, *sung = listen("singBack", seconds=33)
    bar = 4 * 60_000 / 92
    assert key["at"] < 10, "the key doesn't sound at once"

    # The audio clock moves in jumps of 4 ms.
    times = [note["at"] - key["at"] for note in sung]
    assert is_near(times, [bar, 2 * bar, 3 * bar - 500, 4 * bar - 500], 4.5), "a note is off its step"

    # Four steps, less a breath, take 603 ms, and then a note takes a moment to die away.
    assert is_near([note["length"] for note in sung], [620] * 4, 20), "a note has the wrong length"


def the_music_does_not_rush_after_a_stall():
    key, sung = listen("stall", seconds=21)

    # Step 7 is heard as the stall ends, and the note is on step 16.
    assert abs(sung["at"] - key["at"] - (3000 + 9 * 15_000 / 92)) < 1, "it doesn't go on from where it was"


def a_key_that_is_struck_twice_stops():
    levels = listen("strikeTwice", seconds=13)
    assert levels["held"] > 0.1, "it stops while the key is still down"
    assert levels["released"] < levels["held"] / 1000, "it drones on"


def a_replayed_key_begins_and_ends_on_time():
    key, replayed = listen("replay", seconds=25)

    # A replay begins 180 ms after it's asked for.
    assert abs(replayed["at"] - key["at"] - 4180) < 1, "it begins at the wrong time"
    assert is_near([key["length"], replayed["length"]], [420, 420], 20), "it ends at the wrong time"


def a_voice_fades_down_the_road():
    levels = listen("walkAway", seconds=141)
    assert levels[0] > 0.03, "it's too quiet to begin with"
    shares = [level / levels[0] for level in levels]
    assert is_near(shares, [1 - beat / 8 for beat in range(9)], 0.03), "it doesn't fade evenly"


def a_pause_is_silent():
    levels = listen("pause", seconds=5)
    assert levels["during"] < levels["before"] / 1000, "something goes on sounding"
    assert levels["after"] > 0.01, "the band doesn't come back"


def a_whole_evening_never_clips():
    assert 0.3 < listen("lastNight", seconds=160) < 1, "it's too quiet, or it clips"


if __name__ == "__main__":
    each_voice_is_in_tune_and_prompt()
    notes_fall_on_their_steps()
    the_music_does_not_rush_after_a_stall()
    a_key_that_is_struck_twice_stops()
    a_replayed_key_begins_and_ends_on_time()
    a_pause_is_silent()
    a_voice_fades_down_the_road()
    a_whole_evening_never_clips()
