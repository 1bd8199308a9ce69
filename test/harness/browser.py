"""Opens the built page in Chromium, with some JavaScript that runs before the page's own."""
import contextlib, functools, http.server, json, os, pathlib, shutil, subprocess, tempfile, threading

TEST_FOLDER = pathlib.Path(__file__).parent.parent


class QuietHandler(http.server.SimpleHTTPRequestHandler):
    def log_message(self, *_):
        pass


class Browser:
    """Talks to Chromium over its debugging pipe, which is on descriptors 3 and 4."""

    def __init__(self, profile):
        program = os.environ.get("CHROME_PATH") or shutil.which("chromium")
        flags = ["--headless", "--remote-debugging-pipe", f"--user-data-dir={profile}"]
        if os.geteuid() == 0:
            flags.append("--no-sandbox")  # Chromium won't start as root without this.
        self.process = subprocess.Popen(
            ["sh", "-c", 'exec "$@" 3<&0 4>&1 >/dev/null 2>&1', "sh", program, *flags],
            stdin=subprocess.PIPE, stdout=subprocess.PIPE)
        self.session = {}
        target = self.call("Target.createTarget", url="about:blank")
        self.session = self.call("Target.attachToTarget", flatten=True, **target)
        self.call("Page.enable")

    def call(self, method, **params):
        message = {"id": 1, "method": method, "params": params, **self.session}
        self.process.stdin.write(json.dumps(message).encode() + b"\0")
        self.process.stdin.flush()
        return self.wait_for("id", 1)["result"]

    def wait_for(self, field, value):
        while True:
            message = json.loads(b"".join(iter(lambda: self.process.stdout.read(1) or b"\0", b"\0")))
            if message.get(field) == value:
                return message

    def evaluate(self, expression):
        reply = self.call("Runtime.evaluate", expression=expression, awaitPromise=True, returnByValue=True)
        assert "exceptionDetails" not in reply, reply
        return reply["result"]["value"]

    def close(self):
        self.process.stdin.close()
        self.process.wait(30)


@functools.cache
def site_address():
    handler = functools.partial(QuietHandler, directory=os.environ["SITE"])
    server = http.server.ThreadingHTTPServer(("127.0.0.1", 0), handler)
    threading.Thread(target=server.serve_forever, daemon=True).start()
    return f"http://127.0.0.1:{server.server_port}/"


@contextlib.contextmanager
def open_page(*scripts, profile=None, **constants):
    """The scripts are paths from test/. They run in order, after the constants and page.js."""
    source = [f"const {name} = {json.dumps(value)};" for name, value in constants.items()]
    source += [(TEST_FOLDER / script).read_text() for script in ["harness/page.js", *scripts]]
    with tempfile.TemporaryDirectory(ignore_cleanup_errors=True) as new_profile:
        browser = Browser(profile or new_profile)
        try:
            browser.call("Page.addScriptToEvaluateOnNewDocument", source="\n".join(source))
            browser.call("Page.navigate", url=site_address())
            browser.wait_for("method", "Page.loadEventFired")
            yield browser
        finally:
            browser.close()
