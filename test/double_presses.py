#!/usr/bin/env python3
"""Double-clicks and double-taps the built site's dialogs in Chromium.

A page test can't do this, since it keeps its taps too far apart to make a double one.
"""
import time

from chromium import expect, open_page


class Mouse:
    def __init__(self, page):
        self.page = page

    def press(self, x, y, count):
        for kind in ["mousePressed", "mouseReleased"]:
            self.page.call(
                "Input.dispatchMouseEvent", type=kind, x=x, y=y, button="left", clickCount=count
            )


class Finger:
    """Its taps are given their own times, so that a slow machine can't pull two of them apart."""

    def __init__(self, page):
        self.page, self.clock = page, 0

    def press(self, x, y, count):
        self.clock = self.clock + 0.15 if count > 1 else max(self.clock + 1, time.time())
        for kind, points in [("touchStart", [{"x": x, "y": y}]), ("touchEnd", [])]:
            self.page.call(
                "Input.dispatchTouchEvent", type=kind, touchPoints=points, timestamp=self.clock
            )
            self.clock += 0.03


def middle(box):
    return box["x"] + box["width"] / 2, box["y"] + box["height"] / 2


def counts(page):
    return " ".join(page.each(".tally", "it.textContent.split('/')[0]"))


def find_every_way(page):
    page.start_afresh()
    for letter in "hhhhhhgf" * 6:
        page.press(letter, letter.upper())


def a_double_tap_on_a_way_puts_just_that_way_in_the_frame(page):
    page.resize(360, 640)
    find_every_way(page)
    page.activate(".ways")
    finger, way = Finger(page), middle(page.boxes(".way")[1])
    for count in [1, 2]:
        finger.press(*way, count)
    expect(counts(page), "1 2 4 5 4 2 1", "two taps on Way 2")


def all_that_shows(page):
    return page.read("""[
        location.search, localStorage["bell-curve"], document.querySelector("dialog")?.ariaLabel,
        document.querySelector(".report").textContent, document.querySelectorAll(".loose").length,
        document.activeElement.ariaLabel, `${getSelection()}`,
    ]""")


def arrangement(page):
    return page.read("JSON.parse(localStorage['bell-curve']).arrangements.bell")


def has_dialog(page):
    return bool(page.boxes("dialog"))


def set_the_scene(page):
    """Leaves the first level with clusters in the frame and the tray, and every button enabled."""
    page.visit("?level=bell&a=125100000045")
    for letter in "hh":
        page.press(letter, "H")
    page.activate("[aria-label=Undo]")


OPENERS = ["[aria-label=Levels]", "[aria-label=Workshop]", "[aria-label='How to play']", ".ways"]


def no_second_press_reaches_what_a_dialog_covered(page, pointer, width, height):
    """Presses each dialog over each cluster and button, and twice if the first press closes it."""
    page.resize(width, height)
    set_the_scene(page)
    covered = page.boxes(".cluster .turned .turned:nth-child(3) .marble, button")
    for opener in OPENERS:
        closings = 0
        set_the_scene(page)
        page.activate(opener)
        for spot in map(middle, covered + page.boxes("[aria-label=Close], dialog .primary")):
            set_the_scene(page)
            page.activate(opener)
            before = arrangement(page)
            is_on_a_way = page.read(f"!!document.elementFromPoint{spot}.closest('.way')")
            pointer.press(*spot, 1)
            if not is_on_a_way:
                expect(arrangement(page), before, f"a press at {spot}, with {opener} open")
            if has_dialog(page):
                continue
            closings += 1
            single = all_that_shows(page)
            pointer.press(spot[0] + 2, spot[1] + 1, 2)
            expect(all_that_shows(page), single, f"a second press at {spot}, with {opener} open")
        expect(closings > 0, True, f"looking for what closes {opener}")


def no_second_press_reaches_a_dialog_that_the_first_opened(page, pointer):
    """At this size, the button that lists the ways is just where the first of them will be."""
    page.resize(820, 640)
    for opener in OPENERS:
        set_the_scene(page)
        spot = middle(page.boxes(opener)[0])
        pointer.press(*spot, 1)
        expect(has_dialog(page), True, f"a press on {opener}")
        single = all_that_shows(page)
        pointer.press(*spot, 2)
        expect(all_that_shows(page), single, f"a second press on {opener}")


with open_page() as page:
    page.emulate({"prefers-reduced-motion": "reduce"})
    a_double_tap_on_a_way_puts_just_that_way_in_the_frame(page)
    no_second_press_reaches_what_a_dialog_covered(page, Mouse(page), 1280, 800)
    no_second_press_reaches_what_a_dialog_covered(page, Finger(page), 360, 640)
    for pointer in [Mouse(page), Finger(page)]:
        no_second_press_reaches_a_dialog_that_the_first_opened(page, pointer)
