#!/usr/bin/env python3
"""Double-clicks and double-taps the built site's dialogs in Chromium.

A page test can't do this, since it keeps its taps too far apart to make a double one.
"""
import time

from chromium import expect, open_page


class Finger:
    """Its taps are given their own times, so that a slow machine can't pull two of them apart."""

    def __init__(self, page):
        self.page, self.clock = page, 0

    def press(self, x, y, count):
        self.clock = self.clock + 0.15 if count > 1 else max(self.clock + 1, time.time())
        for kind, points in [("touchStart", [{"x": x, "y": y}]), ("touchEnd", [])]:
            self.page.call(
                "Input.dispatchTouchEvent", type=kind, touchPoints=points, timestamp=self.clock
            )
            self.clock += 0.03


def middle(box):
    return box["x"] + box["width"] / 2, box["y"] + box["height"] / 2


def counts(page):
    return " ".join(page.each(".tally", "it.textContent.split('/')[0]"))


def find_every_way(page):
    page.start_afresh()
    for letter in "hhhhhhgf" * 6:
        page.press(letter, letter.upper())


def a_double_tap_on_a_way_puts_just_that_way_in_the_frame(page):
    page.resize(360, 640)
    find_every_way(page)
    page.activate(".ways")
    finger, way = Finger(page), middle(page.boxes(".way")[1])
    for count in [1, 2]:
        finger.press(*way, count)
    expect(counts(page), "1 2 4 5 4 2 1", "two taps on Way 2")


with open_page() as page:
    page.emulate({"prefers-reduced-motion": "reduce"})
    a_double_tap_on_a_way_puts_just_that_way_in_the_frame(page)
