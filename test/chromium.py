"""Drives the built site in Chromium, for the scripts that do what a page test can't."""
import contextlib
import functools
import http.server
import json
import os
import shutil
import subprocess
import sys
import tempfile
import threading


class Page:
    """One tab, driven by the DevTools protocol."""

    def __init__(self, chromium, address):
        self.chromium, self.address = chromium, address
        self.unread, self.last_id, self.session = b"", 0, {}
        target = self.call("Target.createTarget", url="about:blank")
        self.session = self.call("Target.attachToTarget", flatten=True, **target)
        self.call("Page.enable")

    def receive(self, is_wanted):
        while True:
            while b"\0" not in self.unread:
                self.unread += self.chromium.stdout.read1() or sys.exit("Chromium has stopped.")
            line, self.unread = self.unread.split(b"\0", 1)
            if is_wanted(message := json.loads(line)):
                return message

    def send(self, method, **params):
        self.last_id += 1
        message = {"id": self.last_id, "method": method, "params": params, **self.session}
        self.chromium.stdin.write(json.dumps(message).encode() + b"\0")
        self.chromium.stdin.flush()

    def call(self, method, **params):
        self.send(method, **params)
        return self.receive(lambda message: message.get("id") == self.last_id)["result"]

    def read(self, expression):
        """The value of some JavaScript, once the page has been drawn."""
        drawn = f"new Promise(requestAnimationFrame).then(() => {expression})"
        answer = self.call(
            "Runtime.evaluate", expression=drawn, awaitPromise=True, returnByValue=True
        )
        assert "exceptionDetails" not in answer, answer
        return answer["result"].get("value")

    def visit(self, query=""):
        self.send("Page.navigate", url=f"{self.address}/{query}")
        self.receive(lambda message: message.get("method") == "Page.loadEventFired")
        while not self.read("/^\\?level=[^&]*$/.test(location.search)"):
            pass

    def start_afresh(self, query=""):
        """Opens the page with nothing saved, and the focus on cluster 1."""
        self.call("Storage.clearDataForOrigin", origin=self.address, storageTypes="local_storage")
        self.visit(query)
        self.read("document.querySelector('#cluster-1').focus()")

    def press(self, typed, position, shift=False):
        """Presses the key that's where `position` is on a US keyboard."""
        for kind in ["keyDown", "keyUp"]:
            self.call(
                "Input.dispatchKeyEvent",
                type=kind, key=typed, code=f"Key{position}", modifiers=8 if shift else 0,
            )

    def resize(self, width, height):
        """An upright window is a phone's, which has no scroll bars to take up room."""
        self.call(
            "Emulation.setDeviceMetricsOverride",
            width=width, height=height, deviceScaleFactor=1, mobile=width < height,
        )

    def emulate(self, media):
        features = [{"name": name, "value": value} for name, value in media.items()]
        self.call("Emulation.setEmulatedMedia", features=features)

    def activate(self, selector):
        """Presses a button with no pointer, as a screen reader can."""
        self.read(f"document.querySelector({json.dumps(selector)}).click()")

    def each(self, selector, expression):
        """The value of some JavaScript for each element that matches, which it calls `it`."""
        matches = f"[...document.querySelectorAll({json.dumps(selector)})]"
        return self.read(f"{matches}.map(it => ({expression}))")

    def boxes(self, selector):
        return self.each(selector, "it.getBoundingClientRect().toJSON()")

    def first_cluster(self):
        return self.read("document.querySelector('#cluster-1')?.ariaLabel")

    def message(self):
        return self.read("document.querySelector('.message').textContent")


class QuietFiles(http.server.SimpleHTTPRequestHandler):
    def log_message(self, *_):
        pass


@contextlib.contextmanager
def open_page():
    names = [os.environ.get("CHROME_PATH", "chromium"), "chromium-browser", "google-chrome"]
    program = next(filter(shutil.which, names), None) or sys.exit("Chromium is needed.")
    files = functools.partial(QuietFiles, directory=os.environ["SITE"])
    server = http.server.ThreadingHTTPServer(("127.0.0.1", 0), files)
    threading.Thread(target=server.serve_forever, daemon=True).start()
    with tempfile.TemporaryDirectory(ignore_cleanup_errors=True) as profile:
        flags = ["--headless", "--remote-debugging-pipe", f"--user-data-dir={profile}"]
        if os.geteuid() == 0:
            flags.append("--no-sandbox")  # Chromium won't start as root without it.

        # Chromium reads descriptor 3 and writes to 4, and quits when the first is closed.
        command = ["sh", "-c", 'exec "$@" 3<&0 4>&1 </dev/null >/dev/null 2>&1', "sh", program]
        with subprocess.Popen(command + flags, stdin=subprocess.PIPE, stdout=subprocess.PIPE) as run:
            yield Page(run, f"http://127.0.0.1:{server.server_port}")


def expect(found, wanted, step):
    if found != wanted:
        sys.exit(f"After {step}, the page has {found!r} and not {wanted!r}.")
