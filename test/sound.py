#!/usr/bin/env python3
"""Plays the built page in Chromium, renders its real audio graph, and measures the samples.

The page tests stop at the Speakers port, so this is the only check of what the synth does.
"""
import functools, http.server, json, os, pathlib, shutil, subprocess, tempfile, threading


class QuietHandler(http.server.SimpleHTTPRequestHandler):
    def log_message(self, *_):
        pass


class Browser:
    """Talks to Chromium over its debugging pipe, which is on descriptors 3 and 4."""

    def __init__(self, profile):
        program = os.environ.get("CHROME_PATH") or shutil.which("chromium")
        flags = ["--headless", "--remote-debugging-pipe", f"--user-data-dir={profile}"]
        if os.geteuid() == 0:
            flags.append("--no-sandbox")  # Chromium won't start as root without this.
        self.process = subprocess.Popen(
            ["sh", "-c", 'exec "$@" 3<&0 4>&1 >/dev/null 2>&1', "sh", program, *flags],
            stdin=subprocess.PIPE, stdout=subprocess.PIPE)
        self.session = {}
        target = self.call("Target.createTarget", url="about:blank")
        self.session = self.call("Target.attachToTarget", flatten=True, **target)
        self.call("Page.enable")

    def call(self, method, **params):
        message = {"id": 1, "method": method, "params": params, **self.session}
        self.process.stdin.write(json.dumps(message).encode() + b"\0")
        self.process.stdin.flush()
        return self.wait_for("id", 1)["result"]

    def wait_for(self, field, value):
        while True:
            message = json.loads(b"".join(iter(lambda: self.process.stdout.read(1) or b"\0", b"\0")))
            if message.get(field) == value:
                return message

    def close(self):
        self.process.stdin.close()
        self.process.wait(30)


def measure(script):
    handler = functools.partial(QuietHandler, directory=os.environ["SITE"])
    server = http.server.ThreadingHTTPServer(("127.0.0.1", 0), handler)
    threading.Thread(target=server.serve_forever, daemon=True).start()
    with tempfile.TemporaryDirectory(ignore_cleanup_errors=True) as profile:
        browser = Browser(profile)
        try:
            browser.call("Page.addScriptToEvaluateOnNewDocument", source=script)
            browser.call("Page.navigate", url=f"http://127.0.0.1:{server.server_port}/")
            browser.wait_for("method", "Page.loadEventFired")
            reply = browser.call(
                "Runtime.evaluate", expression="measure()", awaitPromise=True, returnByValue=True)
        finally:
            browser.close()
    assert "exceptionDetails" not in reply, reply
    return reply["result"]["value"]


if __name__ == "__main__":
    voices = measure((pathlib.Path(__file__).parent / "sound" / "measure.js").read_text())
    for voice, hertz in zip(voices, [220, 880, 440, 440, 880], strict=True):
        print(voice)
        assert abs(voice["hertz"] / hertz - 1) < 0.02, "the A is out of tune"
        assert 0.03 < voice["held"] and voice["peak"] < 1, "it's too quiet, or it clips"
        assert voice["after25ms"] > voice["held"] / 10, "it doesn't sound at once"
        assert voice["released"] < voice["held"] / 100, "it goes on after the key is up"
