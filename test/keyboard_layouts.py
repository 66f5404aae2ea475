#!/usr/bin/env python3
"""Plays the built site in Chromium with other keyboard layouts.

A page test can't do this, since its keys always sit where they do on a US keyboard.
"""
import contextlib
import functools
import http.server
import json
import os
import shutil
import subprocess
import sys
import tempfile
import threading


class Page:
    """One tab, driven by the DevTools protocol."""

    def __init__(self, chromium, address):
        self.chromium, self.address = chromium, address
        self.unread, self.last_id, self.session = b"", 0, {}
        target = self.call("Target.createTarget", url="about:blank")
        self.session = self.call("Target.attachToTarget", flatten=True, **target)
        self.call("Page.enable")

    def receive(self, is_wanted):
        while True:
            while b"\0" not in self.unread:
                self.unread += self.chromium.stdout.read1() or sys.exit("Chromium has stopped.")
            line, self.unread = self.unread.split(b"\0", 1)
            if is_wanted(message := json.loads(line)):
                return message

    def send(self, method, **params):
        self.last_id += 1
        message = {"id": self.last_id, "method": method, "params": params, **self.session}
        self.chromium.stdin.write(json.dumps(message).encode() + b"\0")
        self.chromium.stdin.flush()

    def call(self, method, **params):
        self.send(method, **params)
        return self.receive(lambda message: message.get("id") == self.last_id)["result"]

    def read(self, expression):
        """The value of some JavaScript, once the page has been drawn."""
        drawn = f"new Promise(requestAnimationFrame).then(() => {expression})"
        answer = self.call("Runtime.evaluate", expression=drawn, awaitPromise=True)
        assert "exceptionDetails" not in answer, answer
        return answer["result"].get("value")

    def start_afresh(self):
        """Opens the first level with nothing saved, and the focus on cluster 1."""
        self.call("Storage.clearDataForOrigin", origin=self.address, storageTypes="local_storage")
        self.send("Page.navigate", url=self.address)
        self.receive(lambda message: message.get("method") == "Page.loadEventFired")
        while not self.read("location.search"):
            pass
        self.read("document.querySelector('#cluster-1').focus()")

    def press(self, typed, position, shift=False):
        """Presses the key that's where `position` is on a US keyboard."""
        for kind in ["keyDown", "keyUp"]:
            self.call(
                "Input.dispatchKeyEvent",
                type=kind, key=typed, code=f"Key{position}", modifiers=8 if shift else 0,
            )

    def first_cluster(self):
        return self.read("document.querySelector('#cluster-1')?.ariaLabel")

    def message(self):
        return self.read("document.querySelector('.message').textContent")


class QuietFiles(http.server.SimpleHTTPRequestHandler):
    def log_message(self, *_):
        pass


@contextlib.contextmanager
def open_page(program):
    files = functools.partial(QuietFiles, directory=os.environ["SITE"])
    server = http.server.ThreadingHTTPServer(("127.0.0.1", 0), files)
    threading.Thread(target=server.serve_forever, daemon=True).start()
    with tempfile.TemporaryDirectory(ignore_cleanup_errors=True) as profile:
        flags = ["--headless", "--remote-debugging-pipe", f"--user-data-dir={profile}"]
        if os.geteuid() == 0:
            flags.append("--no-sandbox")  # Chromium won't start as root without it.

        # Chromium reads descriptor 3 and writes to 4, and quits when the first is closed.
        command = ["sh", "-c", 'exec "$@" 3<&0 4>&1 </dev/null >/dev/null 2>&1', "sh", program]
        with subprocess.Popen(command + flags, stdin=subprocess.PIPE, stdout=subprocess.PIPE) as run:
            yield Page(run, f"http://127.0.0.1:{server.server_port}")


def expect(found, wanted, step):
    if found != wanted:
        sys.exit(f"After {step}, the page has {found!r} and not {wanted!r}.")


UNTOUCHED = "Drag a cluster into the frame. Tap or click one to turn it."
HINTED = "This one can go here, and everything else in the frame can stay."


def russian_goes_by_position_and_dvorak_by_letter(page):
    page.start_afresh()
    page.press("к", "R")
    expect(page.first_cluster(), "Cluster 1, columns of 1, 2, 2, in the tray", "Russian R")
    page.press("К", "R", shift=True)
    expect(page.first_cluster(), "Cluster 1, columns of 3, 2, in the tray", "Russian Shift+R")
    page.press("р", "H")
    expect(page.message(), HINTED, "Russian H")

    page.start_afresh()
    for typed, position in [("р", "H")] * 4 + [("п", "G")] * 2 + [("а", "F")]:
        page.press(typed, position)
    expect(page.message(), UNTOUCHED, "a win and Russian F")

    page.start_afresh()
    page.press("d", "H")
    expect(page.message(), UNTOUCHED, "Dvorak's d")
    page.press("h", "J")
    expect(page.message(), HINTED, "Dvorak's h")


# What the keys in the positions of R, Shift+R, H, E and G type. Some type vowel signs or tone marks.
POSITIONS = [("R", False), ("R", True), ("H", False), ("E", False), ("G", False)]
NOT_LATIN = {
    "Russian": "кКруп",
    "Russian with Caps Lock": "КкРУП",
    "Greek": "ρΡηεγ",
    "Hebrew": "רRיקע",
    "Arabic": "ق\u064cاثل",
    "Hindi": "\u0940ईप\u093e\u0941",
    "Thai": "พฑ\u0e49\u0e33เ",
    "Korean": "ㄱㄲㅗㄷㅎ",
}
LATIN = {
    "Dvorak": "pPd.i",
    "Turkish F": "ıIkğü",
    "Bépo": "oOcp,",
    "AltGr": "¶®ħ€ŋ",
    "dead keys": ["Dead"] * 5,
}


def play(page, typed, positions):
    """What's on show after each of some keys."""
    page.start_afresh()
    shown = []
    for letter, (position, shift) in zip(typed, positions):
        page.press("h", "H")  # E and G need something in the frame.
        page.press(letter, position, shift)
        shown.append((page.first_cluster(), page.message()))
    return shown


def every_layout_plays_as_a_us_one_does(page):
    played = play(page, "rRheg", POSITIONS)
    ignored = play(page, "qQqqq", [("Q", shift) for _, shift in POSITIONS])
    for layout, typed in NOT_LATIN.items():
        expect(play(page, typed, POSITIONS), played, f"the keys on {layout}")
    for layout, typed in LATIN.items():
        expect(play(page, typed, POSITIONS), ignored, f"the keys in those positions on {layout}")
    moved = [("O", False), ("O", True), ("J", False), ("D", False), ("U", False)]
    expect(play(page, "rRheg", moved), played, "the same letters on Dvorak")


names = [os.environ.get("CHROME_PATH", "chromium"), "chromium-browser", "google-chrome"]
with open_page(next(filter(shutil.which, names), None) or sys.exit("Chromium is needed.")) as page:
    every_layout_plays_as_a_us_one_does(page)
    russian_goes_by_position_and_dvorak_by_letter(page)
