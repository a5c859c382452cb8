"""What the Python scripts share, to drive the built site in Chromium."""

import functools
import http.server
import json
import os
import signal
import subprocess
import sys
import tempfile
import threading
import time


class Browser:
    """One tab of Chromium, driven by the DevTools protocol over a pipe."""

    def __init__(self, profile):
        program = os.environ.get("CHROME") or os.environ.get("CHROME_PATH") or "chromium"
        flags = ["--headless", "--remote-debugging-pipe", "--disable-background-networking",
                 "--window-size=1024,900", f"--user-data-dir={profile}"]
        if os.environ.get("STET_NO_BROWSER_SANDBOX"):
            flags.append("--no-sandbox")

        # Chromium reads from descriptor 3 and writes to 4.
        self.process = subprocess.Popen(
            ["sh", "-c", 'exec "$@" 3<&0 4>&1 </dev/null >&2', "sh", program, *flags],
            stdin=subprocess.PIPE, stdout=subprocess.PIPE)
        self.session = {}
        target = self.call("Target.createTarget", url="about:blank")
        self.session = self.call("Target.attachToTarget", flatten=True, **target)

    def call(self, method, **params):
        request = {"id": 1, "method": method, "params": params, **self.session}
        self.process.stdin.write(json.dumps(request).encode() + b"\0")
        self.process.stdin.flush()
        while True:
            reply = json.loads(b"".join(iter(lambda: self.process.stdout.read(1) or b"\0", b"\0")))
            if "id" in reply:
                assert "error" not in reply and "exceptionDetails" not in reply["result"], reply
                return reply["result"]

    def evaluate(self, script):
        reply = self.call("Runtime.evaluate", expression=script, returnByValue=True, awaitPromise=True)
        return reply["result"].get("value")

    def resize(self, width, height, mobile=False):
        self.call("Emulation.setDeviceMetricsOverride", width=width, height=height,
                  deviceScaleFactor=1, mobile=mobile)

    def wait_until(self, condition):
        while not self.evaluate(f"Boolean({condition})"):
            time.sleep(0.05)

    def close(self):
        self.process.stdin.close()
        self.process.wait()


def tap(browser, *labels):
    for label in labels:
        button = f"[...document.querySelectorAll('button')].find(b => b.innerText.startsWith({label!r}))"
        browser.wait_until(button)
        # The page's own clock times the wait, so it always outlasts the guard against double taps.
        browser.evaluate(f"{button}.click(); new Promise(done => setTimeout(() => setTimeout(done, 400)))")


def report(faults):
    """Serves the built site, and fails with whatever `faults(browser, address)` yields."""
    signal.signal(signal.SIGALRM, lambda *_: sys.exit("FAILED: the page didn't answer in time"))
    signal.alarm(240)
    files = functools.partial(http.server.SimpleHTTPRequestHandler, directory=os.environ["SITE"])
    server = http.server.ThreadingHTTPServer(("127.0.0.1", 0), files)
    threading.Thread(target=server.serve_forever, daemon=True).start()
    with tempfile.TemporaryDirectory(ignore_cleanup_errors=True) as profile:
        browser = Browser(profile)
        try:
            found = list(faults(browser, f"http://127.0.0.1:{server.server_port}/"))
        finally:
            browser.close()
    sys.exit("\n".join(found) or None)
